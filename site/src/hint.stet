import ./game { Game }
import ./solver { shortest_route }

// A search of this many cracks takes a browser well under a second. The bound is on cracks and not
// on work, so that a stretch that's in sight stays in sight as the player follows the hints.
const horizon = 14

// `cracks_left` counts this crack, and is none if the stretch was too far off to search for.
pub data Hint { joint: Int, cracks_left: Int? }

// A player who has wandered too far is led back the way they came, which is never refused. The
// search always goes as far as par, so the stretch is in sight again by the time they reach the
// start.
pub fn Hint.for_game(game: Game, max_cracks: Int = horizon) -> Hint? {
  if game.is_solved() { return none }
  puzzle = game.puzzle
  reach = max(max_cracks, puzzle.par())
  if shortest_route(puzzle.skeleton, game.pose, puzzle.stretch, reach) is some(route) {
    return Hint { joint: route[0], cracks_left: route.size }
  }

  Hint { joint: try game.cracks.last(), cracks_left: none }
}
