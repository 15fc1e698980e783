// Opening another design, from an example or from a link.
import browser
import router
import widgets/toasts
import ./design { Design }
import ./keeping
import ./pinning
import ./playback
import ./studio

// Undo brings back the design that was open, and so does the menu, in any tab and after a reload.
// If the menu can't, this changes nothing, says why, and returns false.
pub fn open(design: Design) -> Bool {
  if not keeping.make_safe_to_replace(loops_replaced_by(design)) {
    toasts.show(
      "This browser's storage is too full to keep your loop under Start from, so the other one wasn't opened.",
      kind: :error,
      duration: 10s,
    )

    return false
  }

  studio.apply(design)
  pinning.deselect()
  playback.rewind()
  true
}

// Opening replaces both the loop that's saved and the one that shows, which are usually the same.
fn loops_replaced_by(design: Design) -> List<Design> {
  var loops: List<Design> = [studio.settled]
  if studio.read_saved() is some(saved) { loops.insert(0, saved) }
  loops.filter(it => it != design)
}

pub action copy_link() {
  skip if running

  (address, _) = window.location.href.cut('#')
  if await Clipboard.write("{address}#{studio.design.to_link()}") {
    toasts.show("A link to this loop is on the clipboard.", kind: :success)
  } else {
    toasts.show("This browser wouldn't copy the link.", kind: :error)
  }
}

task open_link {
  restart on router.fragment()

  if router.fragment().is_empty() { return }
  if Design.from_link(router.fragment()) is some(design) {
    if open(design) {
      toasts.show("This loop came from a link. The one you had is under Start from.")
    }
  } else {
    toasts.show("That link doesn't hold a loop.", kind: :error)
  }

  // Otherwise a reload would open the link again, over any later work.
  router.replace("/")
}
