// Links that come and go. A stretch travels in the fragment, which no server sees.
import router
import widgets/toasts
import ./levels { Level }
import ./link

const marker = "stretch="

// Takes a link's stretch out of the address, so that a reload won't bring it back. Returns none if
// there's no link, or it can't be played.
pub fn receive() -> Level? {
  fragment = router.fragment()
  code = try fragment.strip_prefix(marker)
  router.replace(Href.on_this_site(router.url.cut('#').0) else "/")
  level = link.read(code)
  if level is none {
    toasts.show(
      "This link can’t be played. It may have been cut short or altered.",
      kind: :error,
      duration: 0s,
    )
  }

  level
}
