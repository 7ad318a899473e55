// The draft that's being made, which is its tab's own.
import json { Json }
import ../creature { Species }
import ../draft { Draft, Step }
import ../series
import ../stiff
import ./store

data SavedDraft {
  creature: Species,
  limits: List<Int>? = none,
  picture: List<Int>,
  cracks: List<Int>,
  title: Text,
  step: Step,
  is_set_aside: Bool,
}

SavedDraft is Json { is_saved = true }

pub fn at_load() -> Draft? { read(try store.get(:draft)) }

// None drops it.
pub fn set(draft: Draft?) { store.set(:draft, draft.map(text_for)) }

pub fn text_for(draft: Draft) -> Text {
  json.encode(SavedDraft {
    creature: draft.creature.species,
    limits: stiff.limits_to_keep(draft.creature.anatomy, draft.skeleton),
    picture: draft.picture(),
    cracks: draft.cracks(),
    title: draft.title,
    step: draft.step,
    is_set_aside: draft.is_set_aside,
  })
}

// Anything may have happened to a save, so the cracks are played again.
pub fn read(text: Str) -> Draft? {
  saved = try json.try_decode<SavedDraft>(text)
  var draft =
    try Draft.resumed(series.creature_of(saved.creature), saved.picture, saved.cracks, saved.limits)
  draft.title = saved.title
  draft.step = saved.step
  draft.is_set_aside = saved.is_set_aside
  draft
}
