import storage
import ./progress { Progress }
import ./score { Stars }

live slot = storage.slot("progress", Progress {})

pub live player = @slot.value

pub fn record(id: Str, stars: Stars) { @slot.change(it => it.record(id, stars)) }

pub fn note_opened(id: Str) { @slot.change(it => it.last_opened = id) }
