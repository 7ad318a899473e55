import random
import ./animation { Animation }
import ./game { Game }
import ./position { Position }
import ./series

// The least that shows of any bone, in pixels, if each button is as wide as it may be and that's
// 34 px. A tag is taken as a circle that holds it.
fn least_bone(spots: [Spot], bones: [(Int, Int)], room: F64) -> F64 {
  pixel = room / 34.0
  lengths = bones.map(((a, b)) => {
    var longest = 0.0, run = 0.0
    line = spots[b].at - spots[a].at
    for step in 0..(line.length() / pixel * 2.0).to_int_clamped(0, 1000) {
      point = spots[a].at + line.with_length(F64(step) * pixel / 2.0)
      is_clear = spots.all(spot => {
        (point - spot.at).length() > 0.5 * room and (point - spot.tag(room)).length() > 0.36 * room
      })

      run = if is_clear { run + 0.5 } else { 0.0 }
      longest = max(longest, run)
    }

    longest
  })

  lengths.min_by(length => length) else panic("there are no bones")
}

test "on a phone, each bone shows and each tag is by its button, wherever these games wander" {
  set_time_limit(120s)
  stretch = series.all[each(0..series.all.size)]
  anatomy = stretch.creature.anatomy
  var game = Game(stretch.puzzle), rng = random.new(1)
  for _ in 0..40 {
    for _ in 0..9 { _ = game.crack(rng.below(game.pose.size)) }
    shown = Animation.resting(Position.of_game(stretch, game), :phone)
    (figure, frame) = (anatomy.posed(game.pose), shown.camera)
    (spots, room) = (shown.spots(figure.joints), frame.button_room())
    expect least_bone(spots, stretch.puzzle.skeleton.bones, room) >= 8.0
    for a, spot in spots {
      for b, other in spots {
        expect a == b or (spot.tag(room) - other.at).length() >= room
      }

      expect (frame.keep_inside(spot.at, 0.48 * room) - spot.at).length() == 0.0
      expect (frame.keep_inside(spot.tag(room), 0.36 * room) - spot.tag(room)).length() == 0.0
    }

    for limb in figure.limbs {
      expect limb.part != :neck or frame.keep_inside(limb.tip(), 90.0) == limb.tip()
    }
  }
}
