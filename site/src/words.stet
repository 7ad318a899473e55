// The sentences that the page says about a round or a draft.
import ./anatomy { Anatomy }
import ./draft { Draft, Obstacle }
import ./game { Game }
import ./hint { Hint }
import ./own
import ./position { Position }
import ./stretch { Stretch }

pub fn signed(bend: Int) -> Text {
  if bend > 0 { "+{bend}" } else if bend < 0 { "−{-bend}" } else { "0" }
}

pub fn joint_name(anatomy: Anatomy, joint: Int) -> Text { anatomy.joints[joint].name.lower_ascii() }

pub fn joint_label(position: Position, joint: Int) -> Text {
  (bend, wanted) = (position.pose[joint], position.picture[joint])
  var parts: List<Text> = [signed(bend)]
  if position.phase != :posing {
    parts.push(if bend == wanted { "as pictured" } else { "wants {signed(wanted)}" })
  }

  if position.is_stiff(joint) { parts.push("stiff") }
  "{position.creature.anatomy.joints[joint].name}: {parts.join(", ")}, limit {position.limit(joint)}"
}

// Why the last move did nothing. Returns none if it did something.
pub fn objection(position: Position) -> Text? {
  move = try position.last_move
  match move.outcome {
    :refused(marked) => refusal(position, move.joint, marked)
    :straight => "The {joint_name(position.creature.anatomy, move.joint)} is straight, so there’s nothing to crack."
    :cracked | :taken_back => none
  }
}

fn refusal(position: Position, joint: Int, marked: [Int]) -> Text {
  names = marked.map(other => joint_name(position.creature.anatomy, other))
  last = names[names.size - 1]
  if names.size > 1 {
    return "Ouch! That would bend the {names[..names.size - 1].join(", ")} and {last} past their limits."
  }

  bend = position.cracked(joint)[marked[0]]
  "Ouch! That would bend the {last} to {signed(bend)}, past its limit of {position.limit(marked[0])}."
}

pub fn praise(name: Str, game: Game, was_hinted: Bool) -> Text {
  (cracks, par) = (game.cracks.size, game.puzzle.par())
  verdict = if cracks > par {
    "It can be done in {par}."
  } else if was_hinted {
    "Do it with no hint for the third star."
  } else {
    "It can’t be done in fewer."
  }

  "{name} is up in {cracks.with_noun("crack", "cracks")}! {verdict}"
}

pub fn suggestion(anatomy: Anatomy, tip: Hint) -> Text {
  name = joint_name(anatomy, tip.joint)
  left = tip.cracks_left
    else return "The stretch is a long way off. Crack the {name} to head back, or restart."
  "Crack the {name}. The stretch is {left.with_noun("crack", "cracks")} away."
}

pub fn place_in_series(stretch: Stretch) -> Text {
  match stretch.kind {
    :set(number) => "{number} of {stretch.creature.recipes.size}"
    :deal(_) => "random"
    :own => "your own"
  }
}

// The search can't tell a way that's too long from none at all, unless the kinks' own is open.
pub fn draft_par(draft: Draft) -> Text {
  par = draft.par() else return if draft.is_shut_off() { "none" } else { "over {own.max_par}" }
  "{par}"
}

pub fn posing_advice(draft: Draft, joint: Int) -> Text {
  (bend, limit) = (draft.picture()[joint], draft.skeleton.limits[joint])
  if bend.abs() == limit {
    "The {joint_name(draft.creature.anatomy, joint)} is at its limit of {limit}, and can’t go past {signed(bend)}."
  } else if not draft.cracks().is_empty() {
    "Changing the picture will clear your kinks."
  } else {
    "How should {draft.creature.name} stretch? Press a joint, and raise or lower its bend."
  }
}

pub fn kinking_advice(draft: Draft) -> Text {
  "Crack joints to kink {draft.creature.name} up. The pose that you leave is the start."
}

pub fn new_limit(draft: Draft, joint: Int) -> Text {
  news = "The limit of the {joint_name(draft.creature.anatomy, joint)} is now {draft.skeleton.limits[joint]}"
  if draft.cracks().is_empty() { return "{news}." }
  if draft.par() is none and draft.is_shut_off() {
    return "{news}, and your kinks have no way back in {own.max_par} cracks."
  }

  "{news}, and par is {draft_par(draft)}. Changing the picture will clear your kinks."
}

pub fn why_limit_stays(draft: Draft, joint: Int, obstacle: Obstacle) -> Text {
  reason = match obstacle {
    :lowest => "no limit can be lower"
    :picture => "the picture bends it to {signed(draft.picture()[joint])}"
    :start => "your kinks leave it at {signed(draft.start()[joint])}"
    :usual => "that’s as loose as it gets"
  }

  "The limit of the {joint_name(draft.creature.anatomy, joint)} stays at {draft.skeleton.limits[joint]}, since {reason}."
}

// Whether a draft can be saved, and if not, why not.
pub fn readiness(draft: Draft) -> Text {
  par = draft.par() else {
    if not draft.is_shut_off() {
      return "Can’t save: par is over {own.max_par}. Undo a crack."
    }

    return "Can’t save: no way back in {own.max_par} cracks. Loosen a joint."
  }

  if par == 0 { return "Can’t save: the start is the same as the picture." }
  if own.title_for(draft.title) is none {
    return "Can’t save: the title is over {own.max_title_length} characters."
  }

  "Ready to save, with a par of {par}."
}
