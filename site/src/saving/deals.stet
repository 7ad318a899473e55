// Unfinished deals. Each tab has its own, so that another tab can't end it. The last dealt is also
// saved for a new tab, since a phone that closes the browser may forget the old ones.
import json { Json }
import ../dealing
import ../notice
import ../round { Round }
import ../series
import ../stretch { Stretch }
import ./rounds { SavedRound }
import ./store

// `picture` is the id of the set stretch whose picture it has. A later deal has a higher `number`,
// and it's 0 for one that was saved before deals were numbered.
data SavedDeal { picture: Text, start: List<Int>, par: Int, round: SavedRound, number: Int = 0 }
SavedDeal is Json { is_saved = true }

// The number of this tab's deal. It outlasts the finish, since Restart brings the deal back.
var number = decoded(text_at_load())?.number else 0

// The deal that a page opens with. A new tab makes the last dealt its own.
pub fn at_load() -> (Stretch, Round)? {
  text = text_at_load()
  _ = set_for_tab(text)
  read(text)
}

// Numbers a deal that has just been dealt, and saves it for this tab and for a new one.
pub fn begin(deal: Stretch) {
  @number = next_number()
  set_for_all(text_for(deal, Round(deal.puzzle), @number))
}

// Leaves no deal for this tab, or for a new one.
pub fn end() { set_for_all(none) }

pub fn save_round(deal: Stretch, round: Round) {
  text = text_for(deal, round, @number)
  notice.report(:deal, set_for_tab(text))
  if not is_overtaken(deal) { store.set(:last_deal, text) }
}

fn text_at_load() -> Text? { store.get(:tab_deal) else store.get(:last_deal) }

// A tab with no deal keeps its key, with no text in it, since only a new tab has no key.
fn set_for_tab(text: Text?) -> Bool { store.set_in_browser(:tab_deal, text else "") }

fn set_for_all(text: Text?) {
  _ = set_for_tab(text)
  store.set(:last_deal, text)
}

// The time orders deals when the storage is full, and the last number does if the clock goes back.
fn next_number() -> Int {
  after_last = store.get(:last_deal_number)?.to_int()?.checked_add(1) else 0
  next = max(Clock.now().ms(), after_last)
  store.set(:last_deal_number, "{next}")
  next
}

// Whether a new tab would open with another deal than this tab's, which wasn't dealt before it.
fn is_overtaken(deal: Stretch) -> Bool {
  last = decoded(store.get(:last_deal)) else return false
  is_same = deal.kind == :deal(last.picture) and last.start == deal.puzzle.start
  last.number > @number or last.number == @number and not is_same
}

// Returns none if the deal is finished.
fn text_for(deal: Stretch, round: Round, deal_number: Int) -> Text? {
  if round.game.is_solved() { return none }
  :deal(original_id) = deal.kind else panic("it isn't a deal")
  json.encode(SavedDeal {
    picture: original_id,
    start: deal.puzzle.start,
    par: deal.puzzle.par(),
    round: SavedRound(round),
    number: deal_number,
  })
}

fn decoded(text: Str?) -> SavedDeal? { json.try_decode<SavedDeal>(try text) }

// Anything may have happened to a save, so the deal is solved again.
fn read(text: Str?) -> (Stretch, Round)? {
  claim if result is some((deal, round)) {
    deal.id() is none and deal.puzzle.has_true_par() and round.game.puzzle == deal.puzzle
  }

  saved = try decoded(text)
  original = try series.with_id(saved.picture)
  puzzle = try dealing.redealt(original.puzzle, saved.start, saved.par)
  (dealing.stretch_for(original, puzzle), saved.round.resumed(puzzle))
}
