// A link carries a whole instrument after its #, so sharing one needs no server.
import browser
import codec
import json
import router
import widgets/toasts
import ../rules/instrument { Instrument }
import ./workshop

pub action copy_link() {
  skip if running

  code = codec.base64_url(json.encode(workshop.design))
  link = "{window.location.origin}{window.location.pathname}#{code}"
  if await Clipboard.write(link) {
    toasts.show("Copied a link to this instrument.", kind: :success)
  } else {
    toasts.show("This browser wouldn't copy the link.", kind: :error)
  }
}

fn decode(code: Str) -> Instrument? {
  bytes = try codec.from_base64_exact(code, codec.base64_url_safe)
  json.try_decode<Instrument>(try bytes.utf8())
}

task open_link {
  restart on router.fragment()

  code = router.fragment()
  if code.is_empty() { return }
  if decode(code) is some(design) {
    workshop.borrow(design)
    toasts.show("Opened a shared instrument.")
  } else {
    toasts.show("That link is damaged, so it wasn't opened.", kind: :error)
  }

  // Otherwise a reload would open the link again, over any changes.
  router.replace("/")
}
