// Copies a link to the instrument, and opens one.
import browser
import router
import widgets/toasts
import ../rules/link
import ./opening
import ./workshop

pub action copy_link() {
  skip if running

  made = link.to("{window.location.origin}{window.location.pathname}", workshop.design)
  if not await Clipboard.write(made.address) {
    toasts.show("This browser wouldn't copy the link.", kind: :error)
  } else if made.leaves_out_phrase {
    toasts.show("Copied a link to this instrument, without its phrase, which is too long for one.")
  } else {
    toasts.show("Copied a link to this instrument.", kind: :success)
  }
}

task open_link {
  restart on router.fragment()

  code = router.fragment()
  if code.is_empty() { return }
  if link.decode(code) is some(design) {
    if await opening.open(design, :link) { toasts.show("Opened a shared instrument.") }
  } else {
    toasts.show("That link is damaged, so it wasn't opened.", kind: :error)
  }

  // Otherwise a reload would open the link again, over any changes.
  router.replace("/")
}
