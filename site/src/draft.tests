import ./creatures/dragon
import ./creatures/hatchling
import ./model

fn pars_after(edit draft: Draft, joints: [Int]) -> List<Int?> {
  var pars = List<Int?>()
  for joint in joints {
    draft.crack(joint)
    pars.push(draft.par())
  }

  pars
}

test "par may fall as the cracks go on, and coming back to the picture ends nothing" {
  var draft = Draft.resumed(hatchling.pip, [1, 1, 1], []) else panic("it was refused")
  expect pars_after(edit draft, [0, 1, 0, 1, 0, 1]) == [1, 2, 3, 2, 1, 0]
  expect draft.level() is none and draft.kinks.cracks.size == 6
  expect pars_after(edit draft, [2]) == [1] and draft.level()?.title == "Untitled"
}

test "a draft can be saved at par 14, and not at 15" {
  level = levels.with_id("dragon-4") else panic("there's no such stretch")
  var draft = Draft.resumed(dragon.aurelia, level.puzzle.stretch, level.puzzle.tangle)
    else panic("it was refused")
  expect draft.par() == 12 and pars_after(edit draft, [7, 8, 10]) == [13, 14, none]
  expect draft.level() is none
  expect pars_after(edit draft, [10]) == [14] and draft.level() is not none
}

type Change = nudge(u8, Nudge) | crack(u8)

test "after any posing and cracking, a draft is where a plain model is" (
  is_fox: Bool,
  steps: List<Change>,
) {
  creature = levels.creatures[if is_fox { 2 } else { 0 }]
  skeleton = creature.anatomy.skeleton()
  var draft = Draft(creature), picture = copy creature.stretches[0].pose, pose = copy picture
  for step in steps {
    match step {
      :nudge(pick, way) => {
        joint = Int(pick) % pose.size
        draft.nudge(joint, way)
        bend = picture[joint] + (if way == :raise { 1 } else { -1 })
        if bend.abs() > skeleton.limits[joint] { continue }
        picture[joint] = bend
        pose = picture
      }
      :crack(pick) => {
        draft.crack(Int(pick) % pose.size)
        pose = model.crack(skeleton, pose, Int(pick) % pose.size) else continue
      }
    }
  }

  fewest = model.fewest_cracks(skeleton, pose, picture) else panic("there's no way back")
  expect draft.picture() == picture and draft.kinks.pose == pose
  expect draft.par() == if fewest <= 14 { some(fewest) } else { none }
  expect Draft.resumed(creature, picture, draft.kinks.cracks)?.kinks == draft.kinks
}
