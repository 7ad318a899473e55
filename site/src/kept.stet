// Unfinished rounds as the browser keeps them.
import json { Json }
import ./puzzle { Puzzle }
import ./round { Round }

pub data KeptRound { cracks: List<Int>, was_hinted: Bool }
pub KeptRound is Json { is_saved = true }

pub fn KeptRound.new(round: Round) -> KeptRound {
  KeptRound { cracks: round.game.cracks, was_hinted: round.was_hinted }
}

pub fn KeptRound.resumed(self, puzzle: Puzzle) -> Round {
  Round.resumed(puzzle, @cracks, @was_hinted) else Round(puzzle)
}

// Returns none if there's nothing to keep.
pub fn round_text(round: Round) -> Text? {
  if round.is_under_way() { json.encode(KeptRound(round)) } else { none }
}

// Gives a new round if nothing was kept, or what was kept has to be dropped.
pub fn read_round(puzzle: Puzzle, text: Str?) -> Round {
  // Whatever was saved, it's a round of this puzzle, and within its limits.
  claim result.game.puzzle == puzzle and puzzle.skeleton.allows(result.game.pose)
  claim not result.game.is_solved() or result.game.cracks.is_empty()

  kept = json.try_decode<KeptRound>(text else return Round(puzzle)) else return Round(puzzle)
  kept.resumed(puzzle)
}

// Leaving a round and coming back changes nothing that its stars depend on.
pub proof fn a_round_comes_back_as_it_was_left(round: Round) {
  require not round.game.is_solved()

  spec back = read_round(round.game.puzzle, round_text(round))
  claim back.game == round.game and back.was_hinted == round.was_hinted
}

pub proof fn a_finished_round_comes_back_at_its_start(round: Round) {
  require round.game.is_solved()

  spec back = read_round(round.game.puzzle, round_text(round))
  claim back.game.pose == round.game.puzzle.start and back.game.cracks.is_empty()
  claim not back.was_hinted
}
