// Unfinished rounds, deals and drafts as the browser keeps them. Anything may have happened to a
// save, so nothing is taken on trust: the cracks are played again, and a deal is solved again.
import json { Json }
import ./creature { Species }
import ./dealing
import ./draft { Draft, Step }
import ./puzzle { Puzzle }
import ./round { Round }
import ./series
import ./stiff
import ./stretch { Stretch }

pub data KeptRound { cracks: List<Int>, was_hinted: Bool }
pub KeptRound is Json { is_saved = true }

// `picture` is the id of the set stretch that these random kinks lead to. A later deal has a
// higher `number`, and it's 0 for one that was saved before deals were numbered.
data KeptDeal { picture: Text, start: List<Int>, par: Int, round: KeptRound, number: Int = 0 }
KeptDeal is Json { is_saved = true }

data KeptDraft {
  creature: Species,
  limits: List<Int>? = none,
  picture: List<Int>,
  cracks: List<Int>,
  title: Text,
  step: Step,
  is_set_aside: Bool,
}

KeptDraft is Json { is_saved = true }

pub fn KeptRound.new(round: Round) -> KeptRound {
  KeptRound { cracks: round.game.cracks, was_hinted: round.was_hinted }
}

fn KeptRound.resumed(self, puzzle: Puzzle) -> Round {
  Round.resumed(puzzle, @cracks, @was_hinted) else Round(puzzle)
}

// Returns none if there's nothing to keep.
pub fn round_text(round: Round) -> Text? {
  if round.is_under_way() { json.encode(KeptRound(round)) } else { none }
}

// Gives a new round if nothing was kept, or what was kept has to be dropped.
pub fn read_round(puzzle: Puzzle, text: Str?) -> Round {
  // Whatever was saved, it's a round of this puzzle, and within its limits.
  claim result.game.puzzle == puzzle and puzzle.skeleton.allows(result.game.pose)
  claim not result.game.is_solved() or result.game.cracks.is_empty()

  kept = json.try_decode<KeptRound>(text else return Round(puzzle)) else return Round(puzzle)
  kept.resumed(puzzle)
}

// Leaving a round and coming back changes nothing that its stars depend on.
pub proof fn a_round_comes_back_as_it_was_left(round: Round) {
  require not round.game.is_solved()

  spec back = read_round(round.game.puzzle, round_text(round))
  claim back.game == round.game and back.was_hinted == round.was_hinted
}

pub proof fn a_finished_round_comes_back_at_its_start(round: Round) {
  require round.game.is_solved()

  spec back = read_round(round.game.puzzle, round_text(round))
  claim back.game.pose == round.game.puzzle.start and back.game.cracks.is_empty()
  claim not back.was_hinted
}

// Returns none if the deal is finished.
pub fn deal_text(stretch: Stretch, round: Round, number: Int) -> Text? {
  if round.game.is_solved() { return none }
  :deal(original_id) = stretch.kind else panic("it isn't a deal")
  json.encode(KeptDeal {
    picture: original_id,
    start: stretch.puzzle.start,
    par: stretch.puzzle.par(),
    round: KeptRound(round),
    number,
  })
}

pub fn deal_number(text: Str) -> Int { json.try_decode<KeptDeal>(text)?.number else 0 }

// Whether the text holds other kinks than this stretch's, which weren't dealt before them.
pub fn is_later_deal(text: Str, stretch: Stretch, number: Int) -> Bool {
  other = json.try_decode<KeptDeal>(text) else return false
  is_same = stretch.kind == :deal(other.picture) and other.start == stretch.puzzle.start
  other.number > number or other.number == number and not is_same
}

pub fn read_deal(text: Str) -> (Stretch, Round)? {
  claim if result is some((stretch, round)) {
    stretch.id() is none and stretch.puzzle.has_true_par() and round.game.puzzle == stretch.puzzle
  }

  kept = try json.try_decode<KeptDeal>(text)
  original = try series.with_id(kept.picture)
  puzzle = try dealing.redealt(original.puzzle, kept.start, kept.par)
  (dealing.stretch_for(original, puzzle), kept.round.resumed(puzzle))
}

pub fn draft_text(draft: Draft) -> Text {
  json.encode(KeptDraft {
    creature: draft.creature.species,
    limits: stiff.limits_to_keep(draft.creature.anatomy, draft.skeleton),
    picture: draft.picture(),
    cracks: draft.kinks.cracks,
    title: draft.title,
    step: draft.step,
    is_set_aside: draft.is_set_aside,
  })
}

pub fn read_draft(text: Str) -> Draft? {
  kept = try json.try_decode<KeptDraft>(text)
  var draft =
    try Draft.resumed(series.creature_of(kept.creature), kept.picture, kept.cracks, kept.limits)
  draft.title = kept.title
  draft.step = kept.step
  draft.is_set_aside = kept.is_set_aside
  draft
}
