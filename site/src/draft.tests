import ./creatures/dragon
import ./creatures/hatchling
import ./model
import ./saving/drafts

fn pars_after(edit draft: Draft, joints: [Int]) -> List<Int?> {
  var pars = List<Int?>()
  for joint in joints {
    draft.crack(joint)
    pars.push(draft.par())
  }

  pars
}

test "par may fall as the cracks go on, and coming back to the picture ends nothing" {
  var draft = Draft.resumed(hatchling.pip, [1, 1, 1], []) else panic("it was refused")
  expect pars_after(edit draft, [0, 1, 0, 1, 0, 1]) == [1, 2, 3, 2, 1, 0]
  expect draft.stretch() is none and draft.kinks.cracks.size == 6
  expect pars_after(edit draft, [2]) == [1] and draft.stretch()?.title == "Untitled"
}

test "a draft can be saved at par 14, and not at 15" {
  stretch = series.with_id("dragon-4") else panic("there's no such stretch")
  var draft = Draft.resumed(dragon.aurelia, stretch.puzzle.picture, stretch.puzzle.tangle)
    else panic("it was refused")
  expect draft.par() == 12 and pars_after(edit draft, [7, 8, 10]) == [13, 14, none]
  expect draft.stretch() is none
  expect pars_after(edit draft, [10]) == [14] and draft.stretch() is not none
}

test "a limit may shut off the way that the kinks were made, and par is then by another" {
  // The belly goes through −3 and +3 to 0.
  var draft = Draft.resumed(hatchling.pip, [-2, -1, 0], [1, 0, 2]) else panic("it was refused")
  expect draft.change_limit(0, :stiffen) is none and draft.par() == 3 and not draft.is_shut_off()
  expect draft.change_limit(0, :stiffen) is none and draft.par() == 5 and draft.is_shut_off()
  expect draft.stretch()?.puzzle.skeleton.limits == [2, 3, 3]
  expect pars_after(edit draft, [2]) == [5] and draft.marked() == [0]
  expect draft.kinks.pose == [0, -2, 3] and draft.kinks.cracks == [1, 0, 2]

  // The other way needs the neck.
  expect draft.change_limit(1, :stiffen) is none and draft.marked() == []
  expect draft.par() is none and draft.stretch() is none
}

test "the dragon's kinks have a par of 3, but of 5 with a stiff chest and nape" {
  (picture, cracks) = (dragon.aurelia.recipes[0].picture, [0, 2, 1, 0, 1])
  expect Draft.resumed(dragon.aurelia, picture, cracks)?.par() == 3
  limits: List<Int> = [5, 1, 4, 2, 4, 3, 4, 3, 4, 5, 3, 3]
  expect Draft.resumed(dragon.aurelia, picture, cracks, limits)?.par() == 5
}

test "a limit stops at 1, at the picture's bend, at the start's and at the usual one" {
  var draft = Draft.resumed(hatchling.pip, [0, -2, 0], [1]) else panic("it was refused")
  (joint, change, obstacle, limits) = each(
    (0, LimitChange.stiffen, Obstacle.start, [2, 3, 3]),
    (1, LimitChange.stiffen, Obstacle.picture, [4, 2, 3]),
    (2, LimitChange.stiffen, Obstacle.lowest, [4, 3, 1]),
    (0, LimitChange.loosen, Obstacle.usual, [4, 3, 3]),
  )
  for _ in 0..2 { _ = draft.change_limit(joint, change) }
  expect draft.change_limit(joint, change) == obstacle and draft.skeleton.limits == limits
}

test "under any of Pip's limits, kinks come back with a plain search's par" {
  cracks: List<Int> = each([1, 0, 2], [0, 1, 0, 2, 1], [1, 0, 1])
  picture: List<Int> = each([-2, -1, 0], [1, 1, 1])
  usual = hatchling.pip.anatomy.skeleton()
  start = model.play(usual, picture, cracks) else panic("a crack was refused")
  for i in 0..36 {
    limits: List<Int> = [i / 9 + 1, i / 3 % 3 + 1, i % 3 + 1]
    draft = Draft.resumed(hatchling.pip, picture, cracks, limits)
    is_within = [0, 1, 2].all(j => max(picture[j].abs(), start[j].abs()) <= limits[j])
    expect (draft is not none) == is_within
    if draft is some(found) {
      expect found.par() == model.fewest_cracks(Skeleton { ..usual, limits }, start, picture)
    }
  }
}

type Change = nudge(u8, Nudge) | crack(u8) | limit(u8, LimitChange)

test "after any posing, stiffening and cracking, a draft is where a plain model is" (
  is_fox: Bool,
  steps: List<Change>,
) {
  creature = series.creatures[if is_fox { 2 } else { 0 }]
  usual = creature.anatomy.skeleton()
  var skeleton = copy usual
  var draft = Draft(creature), picture = copy creature.recipes[0].picture, pose = copy picture
  for step in steps {
    match step {
      :nudge(pick, way) => {
        joint = Int(pick) % pose.size
        draft.nudge(joint, way)
        bend = picture[joint] + (if way == :raise { 1 } else { -1 })
        if bend.abs() > skeleton.limits[joint] { continue }
        picture[joint] = bend
        pose = picture
      }
      :crack(pick) => {
        draft.crack(Int(pick) % pose.size)
        pose = model.crack(skeleton, pose, Int(pick) % pose.size) else continue
      }
      :limit(pick, change) => {
        joint = Int(pick) % pose.size
        limit = skeleton.limits[joint] + (if change == :loosen { 1 } else { -1 })
        is_allowed =
          max(1, max(picture[joint].abs(), pose[joint].abs())) <= limit <= usual.limits[joint]
        expect (draft.change_limit(joint, change) is none) == is_allowed
        if is_allowed { skeleton.limits[joint] = limit }
      }
    }
  }

  fewest = model.fewest_cracks(skeleton, pose, picture)
  expect fewest is not none or draft.is_shut_off()
  expect draft.is_shut_off() == (model.play(skeleton, picture, draft.kinks.cracks) is none)
  expect draft.skeleton == skeleton and draft.picture() == picture and draft.kinks.pose == pose
  expect draft.par() == if fewest is some(cracks) and cracks <= 14 { fewest } else { none }
  back = drafts.read(drafts.text_for(draft)) else panic("it was dropped")
  expect back.kinks == draft.kinks and back.skeleton == skeleton and back.par() == draft.par()
}
