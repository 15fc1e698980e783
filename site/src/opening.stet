// Opening another design, from an example or from a link.
import browser
import router
import widgets/toasts
import ./design { Design }
import ./pinning
import ./playback
import ./studio

// This is a change like any other, so Undo brings back the design that was open.
pub fn open(design: Design) {
  studio.apply(design)
  pinning.deselect()
  playback.rewind()
}

pub action copy_link() {
  skip if running

  (address, _) = window.location.href.cut('#')
  if await Clipboard.write("{address}#{studio.design.to_link()}") {
    toasts.show("A link to this loop is on the clipboard.", kind: :success)
  } else {
    toasts.show("This browser wouldn't copy the link.", kind: :error)
  }
}

task open_link {
  restart on router.fragment()

  if router.fragment().is_empty() { return }
  if Design.from_link(router.fragment()) is some(design) {
    open(design)
    toasts.show("This loop came from a link. Undo brings back the one you had.")
  } else {
    toasts.show("That link doesn't hold a loop.", kind: :error)
  }

  // Otherwise a reload would open the link again, over any later work.
  router.replace("/")
}
