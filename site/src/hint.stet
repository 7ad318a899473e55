import ./game { Game }
import ./skeleton { first_crack_is_nearer }
import ./solver { shortest_route }

// A search of this many cracks takes a browser well under a second. The bound is on cracks and not
// on work, so that a picture that's in sight stays in sight as the player follows the hints.
const horizon = 14

// `cracks_left` counts this crack, and is none if the picture was too far off to search for.
pub data Hint { joint: Int, cracks_left: Int? }

// The hint's crack is allowed. It's the next of a shortest way, whose length the hint gives, unless
// the picture is more than `sight` cracks off. Then it takes back the last crack.
pub spec fn Hint.is_sound(self, game: Game, sight: Int) -> Bool {
  if not (0 <= @joint < game.pose.size) { return false }
  (skeleton, picture) = (game.puzzle.skeleton, game.puzzle.picture)
  next = skeleton.after_crack(game.pose, @joint)
  skeleton.allows(next)
    and if @cracks_left is some(left) {
      skeleton.takes_exactly(game.pose, picture, left)
        and skeleton.takes_exactly(next, picture, left - 1)
    } else {
      skeleton.takes_at_least(game.pose, picture, sight + 1) and game.cracks.last() == @joint
    }
}

pub fn Hint.for_game(game: Game) -> Hint? {
  claim if result is some(hint) { hint.is_sound(game, 14) }
  claim (result is none) == game.is_solved()

  Hint.within(game, horizon)
}

// A player who has wandered too far is led back the way they came, which is never refused. The
// search always goes as far as par, so the picture is in sight again by the time they reach the
// start.
fn Hint.within(game: Game, max_cracks: Size) -> Hint? {
  claim if result is some(hint) { hint.is_sound(game, max_cracks) }
  claim (result is none) == game.is_solved()

  if game.is_solved() { return none }
  puzzle = game.puzzle
  reach = max(max_cracks, puzzle.par())
  if shortest_route(puzzle.skeleton, puzzle.picture, game.pose, reach) is some(route) {
    proof first_crack_is_nearer(puzzle.skeleton, game.pose, route, puzzle.picture)
    return Hint { joint: route[route.size - 1], cracks_left: route.size }
  }

  Hint { joint: try game.cracks.last(), cracks_left: none }
}
