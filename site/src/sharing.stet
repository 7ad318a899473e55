// Links that come and go. A stretch travels in the fragment, which no server sees.
import browser
import router
import widgets/dialog
import widgets/toasts
import ./dialog_header { DialogHeader }
import ./link
import ./stretch { Stretch }

const marker = "stretch="

// A test's browser always copies, so a test that needs a refusal provides this.
pub port Copier {
  write(text: Str) within 1m -> copied | refused
}

pub data BrowserCopier {}

pub BrowserCopier is Copier {
  fn write(self, text: Str) -> Copier.write {
    if await Clipboard.write(text) { :copied } else { :refused }
  }
}

pub fn link_to(stretch: Stretch) -> Text {
  path = router.url.cut('#').0.cut('?').0
  "{window.origin}{path}#{marker}{link.code_for(stretch)}"
}

// Takes a link's stretch out of the address, so that a reload won't bring it back. Returns none if
// there's no link, or it can't be played.
pub fn receive() -> Stretch? {
  fragment = router.fragment()
  code = try fragment.strip_prefix(marker)
  router.replace(Href.on_this_site(router.url.cut('#').0) else "/")
  stretch = link.read(code)
  if stretch is none { say_it_cant_be_played() } else { say_it_cant_be_played.stop() }
  stretch
}

// It stays until it's dismissed, or another link comes.
action say_it_cant_be_played() {
  restart if running

  _ = await toasts.show_with_button(
    "This link can’t be played. It may have been cut short or altered.",
    "OK",
    kind: :error,
    duration: 0s,
  )
}

pub view LinkToCopy(address: Str, on.close) {
  <dialog.Dialog class="by-hand" aria-label="Copy this link" on.close={on.close()}>
    <DialogHeader
      title="Copy this link"
      detail="This browser wouldn’t copy it for you."
      on.close={on.close()}
    />
    <textarea
      aria-label="Link"
      readonly
      autofocus
      value={address}
      on.mount={select_all(element)}
    ></textarea>
  </dialog.Dialog>
}

fn select_all(field: HTMLTextAreaElement) { field.select() }
