// Texts that the browser keeps, each under its own key, so that two tabs which save at the same
// moment can't undo each other. One that the browser refuses lasts until the page is closed.
import page { Storage }

// `over` is what the browser still had. If that changes, another tab has saved something later.
data Refused { text: Text?, over: Text? }

var refused = Map<Text, Refused>()

pub fn get(key: Str) -> Text? {
  stored = Storage.get(:local, key)
  if @refused.get(key) is some(own) and own.over == stored { own.text } else { stored }
}

pub fn is_refused(key: Str) -> Bool { get(key) != Storage.get(:local, key) }

// Some of them may have no text any more.
pub fn keys(prefix: Str) -> List<Text> {
  stored = Storage.keys(:local)
  (stored + @refused.keys().filter(key => not stored.has(key))).filter(
    key => key.starts_with(prefix)
  )
}

// None removes the key.
pub fn set(key: Str, text: Text?) {
  if Storage.set(:local, key, text) {
    _ = @refused.swap_remove(key)
  } else {
    @refused[key] = Refused { text, over: Storage.get(:local, key) }
  }
}

// Saves a text that was refused, if there's room now. Returns false if there still isn't.
pub fn retry(key: Str) -> Bool {
  if is_refused(key) { set(key, get(key)) }
  not is_refused(key)
}

// Otherwise a refused text would come back if another tab saved that key and then removed it.
pub fn drop_outdated() {
  @refused.retain((key, own) => own.over == Storage.get(:local, key))
}
