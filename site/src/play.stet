// The round that's being played.
import random
import ./board { Request }
import ./creature { Creature }
import ./dealing
import ./making
import ./position { Position }
import ./round { Round }
import ./saving/best_stars
import ./saving/deals
import ./saving/last_opened
import ./saving/own_stretches
import ./saving/rounds { SavedRound }
import ./sound
import ./stretch { Stretch }

var at_load = last_opened.at_load()
pub var stretch = @at_load.0
var round = @at_load.1
pub var wont_be_kept = false

pub live position = Position.of_round(@stretch, @round)
pub live game = @round.game
pub live tip = @round.tip
pub live was_hinted = @round.was_hinted
pub live stars = @round.stars()
pub live is_solved = @game.is_solved()
pub live can_undo = not @game.cracks.is_empty() and not @is_solved
pub live can_restart = not @game.cracks.is_empty() or @was_hinted

pub fn handle(request: Request) {
  match request {
    :crack(joint) => crack(joint)
    :undo => undo()
    :restart => if @can_restart { restart() }
    :hint => ask_for_hint()
  }
}

fn crack(joint: Int) {
  outcome = @round.crack(joint) else return
  if outcome is :cracked | :taken_back { save_round() }
  board.answer(joint, outcome)
  if @is_solved {
    best_stars.record(@stretch, @round)
    sound.fanfare()
  }
}

pub fn undo() {
  if @game.cracks.last() is some(joint) { crack(joint) }
}

pub fn ask_for_hint() {
  had_hint = @was_hinted
  @round.ask_for_hint()
  if @was_hinted != had_hint { save_round() }
}

pub fn restart() {
  @round = Round(@stretch.puzzle)
  save_round()
  board.swing_from(0)
}

// Once there's room, a stretch that was refused is saved with its round.
fn save_round() {
  rounds.save(@stretch, @round)
  @wont_be_kept = own_stretches.is_refused(@stretch)
}

pub fn open(chosen: Stretch) {
  making.set_aside()
  take_up(chosen)
}

fn take_up(chosen: Stretch) {
  last_opened.note_behind_draft(none)
  if chosen.kind is :deal(_) {
    deals.begin(chosen)
  } else {
    deals.end()
    last_opened.note(chosen)
  }

  resumed = rounds.of(chosen)

  // The round that's showing keeps its mark and its hint, unless another tab has changed it.
  is_showing = chosen.id() is some(id) and @stretch.id() == id
  @stretch = chosen
  @wont_be_kept = own_stretches.is_refused(chosen)
  if is_showing and SavedRound(resumed) == SavedRound(@round) { return }
  @round = resumed
  board.reset()
}

pub fn deal(creature: Creature) {
  var rng = random.new(Random.below(1_000_000_000))
  open(dealing.deal_for(creature, edit rng))
}

pub fn delete(id: Str) {
  own_stretches.delete(id)
  if @stretch.id() == id { take_up(last_opened.set_stretch()) }
}
