// Opening another design, from an example or from a link.
import browser
import router
import storage
import widgets/toasts
import ./design { Design }
import ./earlier_loops { EarlierLoops }
import ./pinning
import ./playback
import ./studio

live kept = storage.slot("earlier_loops", EarlierLoops())
pub live earlier = @kept.value.all

// Undo brings back the design that was open, and so does the menu, in any tab and after a reload.
pub fn open(design: Design) {
  replaced = studio.settled
  if design != replaced { @kept.change(it => it.keep(replaced)) }
  studio.apply(design)
  pinning.deselect()
  playback.rewind()
}

pub action copy_link() {
  skip if running

  (address, _) = window.location.href.cut('#')
  if await Clipboard.write("{address}#{studio.design.to_link()}") {
    toasts.show("A link to this loop is on the clipboard.", kind: :success)
  } else {
    toasts.show("This browser wouldn't copy the link.", kind: :error)
  }
}

task open_link {
  restart on router.fragment()

  if router.fragment().is_empty() { return }
  if Design.from_link(router.fragment()) is some(design) {
    open(design)
    toasts.show("This loop came from a link. The one you had is under Start from.")
  } else {
    toasts.show("That link doesn't hold a loop.", kind: :error)
  }

  // Otherwise a reload would open the link again, over any later work.
  router.replace("/")
}
