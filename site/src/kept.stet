// An unfinished round as the browser keeps it. Anything may have happened to a save, so no pose is
// taken on trust: the cracks are played again.
import json { Json }
import ./puzzle { Puzzle }
import ./round { Round }

pub data KeptRound { cracks: List<Int>, was_hinted: Bool }
pub KeptRound is Json { is_saved = true }

pub fn KeptRound.new(round: Round) -> KeptRound {
  KeptRound { cracks: round.game.cracks, was_hinted: round.was_hinted }
}

// Returns none if there's nothing to keep.
pub fn round_text(round: Round) -> Text? {
  if round.is_under_way() { json.encode(KeptRound(round)) } else { none }
}

// Gives a new round if nothing was kept, or what was kept has to be dropped.
pub fn read_round(puzzle: Puzzle, text: Str?) -> Round {
  kept = json.try_decode<KeptRound>(text else return Round(puzzle)) else return Round(puzzle)
  Round.resumed(puzzle, kept.cracks, kept.was_hinted) else Round(puzzle)
}
