// What the browser remembers about a player. Stretches are known by their ids.
import json { Json }
import ./round { Round }
import ./score { Stars }

// `best` is private, so that stars get into it only from a save, or a round that earned them.
pub type Progress { best: Map<Text, Stars> = Map(), pub last_opened: Text = "" }
pub Progress is Json

pub fn Progress.new() -> Progress {
  claim every id: Text { result.stars(id) == 0 }

  Progress {}
}

pub fn Progress.read(text: Str) -> Progress? { json.try_decode<Progress>(text) else salvage(text) }

// Reads a damaged save entry by entry, so that one that's invalid loses only itself.
fn salvage(text: Str) -> Progress? {
  save = json.parse_with(text, json.Options {
    allow_duplicates: true,
    keep_deeper_raw: true,
  }) catch _ {
    return none
  }

  var progress = Progress { last_opened: save.at("last_opened").as_text() else "" }
  for entry in save.at("best").as_object() else json.no_members {
    stars = Stars.of(entry.value.as_int() else continue) else continue
    progress.best[entry.name] = max(progress.stars(entry.name), stars)
  }

  progress
}

pub fn Progress.stars(self, id: Str) -> Stars { @best.get(id) else 0 }

pub fn Progress.ids(self) -> List<Text> { @best.keys() }

pub fn Progress.forget(edit self, id: Str) {
  claim @stars(id) == 0 and @last_opened == old @last_opened
  claim every other: Text { other == id or @stars(other) == (old self).stars(other) }

  _ = @best.swap_remove(id)
}

// Adds what one tab has yet to save. Its last stretch is "" if it has none to add.
pub fn Progress.merge(edit self, newer: Progress) {
  claim every id: Text { @stars(id) == max((old self).stars(id), newer.stars(id)) }
  claim @last_opened == if newer.last_opened == "" { old @last_opened } else { newer.last_opened }

  for id, stars in newer.best { @best[id] = max(@stars(id), stars) }
  if newer.last_opened != "" { @last_opened = newer.last_opened }
}

pub fn Progress.record(edit self, id: Str, round: Round) {
  claim @stars(id) == max((old self).stars(id), round.stars())

  // Playing again never costs a star, here or anywhere else.
  claim every other: Text { @stars(other) >= (old self).stars(other) }
  claim every other: Text { other == id or @stars(other) == (old self).stars(other) }

  @best[id] = max(@stars(id), round.stars())
}
