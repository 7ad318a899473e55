// The sentences that the page says about a round.
import ./anatomy { Anatomy }
import ./game { Game }

pub fn signed(bend: Int) -> Text {
  if bend > 0 { "+{bend}" } else if bend < 0 { "−{-bend}" } else { "0" }
}

pub fn joint_name(anatomy: Anatomy, joint: Int) -> Text { anatomy.joints[joint].name.lower_ascii() }

pub fn joint_label(anatomy: Anatomy, game: Game, joint: Int) -> Text {
  wanted = game.puzzle.stretch[joint]
  goal = if game.pose[joint] == wanted { "as pictured" } else { "wants {signed(wanted)}" }
  "{anatomy.joints[joint].name}: {signed(game.pose[joint])}, {goal}, limit {anatomy.joints[joint].limit}"
}

pub fn refusal(anatomy: Anatomy, game: Game, joint: Int, marked: [Int]) -> Text {
  wanted = game.puzzle.skeleton.cracked(game.pose, joint)
  harms = marked.map(other => {
    limit = anatomy.joints[other].limit
    "the {joint_name(anatomy, other)} to {signed(wanted[other])}, past its limit of {limit}"
  })

  "Ouch! That would bend {harms.join(", and ")}."
}

pub fn praise(name: Str, game: Game) -> Text {
  (cracks, par) = (game.cracks.size, game.puzzle.par())
  verdict = if cracks <= par { "It can’t be done in fewer." } else { "It can be done in {par}." }
  "{name} is up in {cracks.with_noun("crack", "cracks")}! {verdict}"
}
