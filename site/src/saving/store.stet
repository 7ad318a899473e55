// The texts that the browser saves, and the only file that reaches its storage. Each round and each
// own stretch has a key to itself, so that two tabs which save at the same moment can't undo each
// other.
import page { Storage, StorageArea }
import ../own

pub type Key =
  | progress
  | round(id: Text)
  | own_stretch(id: Text)
  | last_own
  | last_deal
  | last_deal_number
  | tab_deal
  | draft
  | behind_draft

// best_stars.stet writes this key through a slot, which needs its name.
pub const progress_name = "progress"

// All tabs share :local, and each has a :session of its own.
fn Key.place(self) -> (StorageArea, Text) {
  match self {
    :progress => (:local, progress_name)
    :round(id) => (:local, "round/{id}")
    :own_stretch(id) => (:local, id)
    :last_own => (:local, "last_own")
    :last_deal => (:local, "deal")
    :last_deal_number => (:local, "last_dealt")
    :tab_deal => (:session, "deal")
    :draft => (:session, "draft")
    :behind_draft => (:session, "behind_draft")
  }
}

// Whether a text that the browser refuses lasts until the page is closed.
fn Key.outlasts_refusal(self) -> Bool { self is :round(_) | :own_stretch(_) | :last_own }

// `over` is what the browser still had. If that changes, another tab has saved something later.
data Refused { text: Text?, over: Text? }

var refused = Map<Key, Refused>()

pub fn get(key: Key) -> Text? {
  text = in_browser(key)
  if @refused.get(key) is some(held) and held.over == text { held.text } else { text }
}

// What a reload would find.
pub fn in_browser(key: Key) -> Text? {
  (area, name) = key.place()
  Storage.get(area, name)
}

pub fn is_refused(key: Key) -> Bool { get(key) != in_browser(key) }

// None removes the key.
pub fn set(key: Key, text: Text?) {
  if set_in_browser(key, text) {
    _ = @refused.swap_remove(key)
  } else if key.outlasts_refusal() {
    @refused[key] = Refused { text, over: in_browser(key) }
  }
}

// Returns false if the browser refused it, and then forgets it.
pub fn set_in_browser(key: Key, text: Text?) -> Bool {
  (area, name) = key.place()
  Storage.set(area, name, text)
}

// Saves a text that was refused, if there's room now. Returns false if there still isn't.
pub fn retry(key: Key) -> Bool {
  if is_refused(key) { set(key, get(key)) }
  not is_refused(key)
}

// Otherwise a refused text would come back if another tab saved that key and then removed it.
pub fn drop_outdated() { @refused.retain((key, held) => held.over == in_browser(key)) }

// Some of them may have no text any more.
pub fn own_ids() -> List<Text> {
  var ids = Storage.keys(:local).filter(name => name.starts_with(own.id_prefix))
  for key, _ in @refused {
    if key is :own_stretch(id) and not ids.has(id) { ids.push(id) }
  }

  ids
}
