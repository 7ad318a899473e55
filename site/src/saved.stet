import storage
import ./levels { Level }
import ./progress { Progress }
import ./round { Round }
import ./score { Stars }

live slot = storage.slot("progress", Progress(), from_text: Progress.read)

pub live last_opened = levels.with_id(@slot.value.last_opened) else levels.all[0]

pub fn stars(level: Level) -> Stars {
  id = level.id() else return 0
  @slot.value.stars(id)
}

pub fn record(level: Level, round: Round) {
  if level.id() is some(id) { @slot.change(it => it.record(id, round)) }
}

pub fn note_opened(level: Level) {
  if level.id() is some(id) { @slot.change(it => it.last_opened = id) }
}
