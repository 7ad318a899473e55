// Unfinished rounds. Anything may have happened to a save, so its cracks are played again.
import json { Json }
import ../notice
import ../puzzle { Puzzle }
import ../round { Round }
import ../stretch { Stretch }
import ./best_stars
import ./deals
import ./last_opened
import ./own_stretches
import ./store

pub data SavedRound { cracks: List<Int>, was_hinted: Bool }
pub SavedRound is Json { is_saved = true }

pub fn SavedRound.new(round: Round) -> SavedRound {
  SavedRound { cracks: round.game.cracks, was_hinted: round.was_hinted }
}

pub fn SavedRound.resumed(self, puzzle: Puzzle) -> Round {
  Round.resumed(puzzle, @cracks, @was_hinted) else Round(puzzle)
}

// The round from which play goes on when this stretch is opened.
pub fn of(stretch: Stretch) -> Round {
  id = stretch.id() else return Round(stretch.puzzle)
  under(id, stretch.puzzle)
}

pub fn under(id: Str, puzzle: Puzzle) -> Round { read(puzzle, store.get(:round(id))) }

// A round that's finished, or back at its start with no hint, clears what was saved.
pub fn save(stretch: Stretch, round: Round) {
  best_stars.retry()
  id = stretch.id() else return deals.save_round(stretch, round)
  if own_stretches.is_deleted(stretch) { return }

  // A reload comes back to an own stretch's round only if the stretch itself was saved.
  is_listed = stretch.kind != :own or store.retry(:own_stretch(id))
  last_opened.retry()
  store.set(:round(id), text_for(round))

  // Clearing a round takes no room, so it doesn't show whether there is any.
  if round.is_under_way() {
    notice.report(:round, is_listed and not store.is_refused(:round(id)))
  }
}

// Returns none if there's nothing to save.
fn text_for(round: Round) -> Text? {
  if round.is_under_way() { json.encode(SavedRound(round)) } else { none }
}

// Gives a new round if nothing was saved, or what was saved has to be dropped.
fn read(puzzle: Puzzle, text: Str?) -> Round {
  // Whatever was saved, it's a round of this puzzle, and within its limits.
  claim result.game.puzzle == puzzle and puzzle.skeleton.allows(result.game.pose)
  claim not result.game.is_solved() or result.game.cracks.is_empty()

  saved = json.try_decode<SavedRound>(text else return Round(puzzle)) else return Round(puzzle)
  saved.resumed(puzzle)
}

// Leaving a round and coming back changes nothing that its stars depend on.
pub proof fn a_round_comes_back_as_it_was_left(round: Round) {
  require not round.game.is_solved()

  spec back = read(round.game.puzzle, text_for(round))
  claim back.game == round.game and back.was_hinted == round.was_hinted
}

pub proof fn a_finished_round_comes_back_at_its_start(round: Round) {
  require round.game.is_solved()

  spec back = read(round.game.puzzle, text_for(round))
  claim back.game.pose == round.game.puzzle.start and back.game.cracks.is_empty()
  claim not back.was_hinted
}
