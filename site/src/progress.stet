// What the browser remembers about a player. Stretches are known by their ids.
import json { Json }
import ./round { Round }
import ./score { Stars }

// The fields are private. Stars get into `best` only from a save, or a round that earned them. A
// save has "" for no `last_opened`, which the methods give as none.
pub type Progress { best: Map<Text, Stars> = Map(), last_opened: Text = "" }
pub Progress is Json

pub fn Progress.new() -> Progress {
  claim every id: Text { result.stars(id) == 0 }

  Progress {}
}

pub fn Progress.read(text: Str) -> Progress? { json.try_decode<Progress>(text) else salvage(text) }

// Reads a damaged save entry by entry, so that one that's invalid loses only itself.
fn salvage(text: Str) -> Progress? {
  save = json.parse_with(text, json.Options {
    allow_duplicates: true,
    keep_deeper_raw: true,
  }) catch _ {
    return none
  }

  var progress = Progress { last_opened: save.at("last_opened").as_text() else "" }
  for entry in save.at("best").as_object() else json.no_members {
    stars = Stars.of(entry.value.as_int() else continue) else continue
    progress.best[entry.name] = max(progress.stars(entry.name), stars)
  }

  progress
}

pub fn Progress.stars(self, id: Str) -> Stars { @best.get(id) else 0 }

pub fn Progress.ids(self) -> List<Text> { @best.keys() }

// The id of the last set stretch that was opened.
pub fn Progress.last_set_id(self) -> Text? {
  if @last_opened == "" { none } else { @last_opened }
}

pub fn Progress.note_opened(edit self, id: Text?) { @last_opened = id else "" }

pub fn Progress.forget(edit self, id: Str) {
  claim @stars(id) == 0 and @last_set_id() == (old self).last_set_id()
  claim every other: Text { other == id or @stars(other) == (old self).stars(other) }

  _ = @best.swap_remove(id)
}

// Adds what one tab has yet to save.
pub fn Progress.merge(edit self, newer: Progress) {
  claim every id: Text { @stars(id) == max((old self).stars(id), newer.stars(id)) }
  claim @last_set_id() == (newer.last_set_id() else (old self).last_set_id())

  for id, stars in newer.best { @best[id] = max(@stars(id), stars) }
  if newer.last_set_id() is some(id) { @last_opened = id }
}

pub fn Progress.record(edit self, id: Str, round: Round) {
  claim @stars(id) == max((old self).stars(id), round.stars())

  // Playing again never costs a star, here or anywhere else.
  claim every other: Text { @stars(other) >= (old self).stars(other) }
  claim every other: Text { other == id or @stars(other) == (old self).stars(other) }

  @best[id] = max(@stars(id), round.stars())
}
