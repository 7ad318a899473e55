import page { Storage }
import storage
import ./kept
import ./levels { Level }
import ./progress { Progress }
import ./round { Round }
import ./score { Stars }
import ./shelf

live slot = storage.slot("progress", Progress(), from_text: Progress.read)

live last_opened = levels.with_id(@slot.value.last_opened) else levels.all[0]

pub fn stars(level: Level) -> Stars {
  id = level.id() else return 0
  @slot.value.stars(id)
}

pub fn record(level: Level, round: Round) {
  if level.id() is some(id) { @slot.change(it => it.record(id, round)) }
}

// What a page opens with: the random kinks that were open, or else the last set stretch.
pub fn at_load() -> (Level, Round) {
  deal = Storage.get(:session, "deal") else Storage.get(:local, "deal") else ""
  _ = Storage.set(:session, "deal", deal)
  kept.read_deal(deal) else (@last_opened, round_of(@last_opened))
}

// A deal is its tab's own, where "" stands for none, so that another tab can't end it. The latest
// is also kept for a new tab, since a phone that closes the browser may forget the old ones.
fn keep_deal(text: Text?) {
  _ = Storage.set(:session, "deal", text else "")
  _ = Storage.set(:local, "deal", text)
}

// The round from which play goes on when this level is opened.
pub fn round_of(level: Level) -> Round {
  id = level.id() else return Round(level.puzzle)
  kept.read_round(level.puzzle, shelf.get("round/{id}"))
}

// The ids of the set stretches that have a round to go on with.
pub fn under_way() -> List<Text> {
  levels.all.filter(level => round_of(level).is_under_way()).filter_map(level => level.id())
}

// A round that's finished, or back at its start with no hint, clears what was kept.
pub fn keep(level: Level, round: Round) {
  id = level.id() else return keep_deal(kept.deal_text(level, round))
  shelf.set("round/{id}", kept.round_text(round))
}

pub fn note_opened(level: Level) {
  id = level.id() else return keep(level, Round(level.puzzle))
  keep_deal(none)
  @slot.change(it => it.last_opened = id)
}
