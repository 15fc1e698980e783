// Opening another design, from an example or from a link.
import browser
import json
import page { Storage }
import router
import storage
import widgets/toasts
import ./design { Design }
import ./earlier_loops { EarlierLoops }
import ./pinning
import ./playback
import ./studio

const earlier_key = "earlier_loops"

live kept = storage.slot(earlier_key, EarlierLoops(), shows_notice: false)
pub live earlier = @kept.value.all

// Undo brings back the design that was open, and so does the menu, in any tab and after a reload.
// If the menu can't, this changes nothing, says why, and returns false.
pub fn open(design: Design) -> Bool {
  replaced = [studio.read_saved() else studio.settled, studio.settled].filter(it => it != design)
  if not replaced.is_empty() and not keep(replaced) {
    toasts.show(
      "This browser's storage is too full to keep your loop under Start from, so the other one wasn't opened.",
      kind: :error,
      duration: 10s,
    )

    return false
  }

  studio.apply(design)
  pinning.deselect()
  playback.rewind()
  true
}

// Puts these loops under Start from, and returns whether it's safe to replace them.
fn keep(loops: [Design]) -> Bool {
  @kept.read_again()
  stored = Storage.get(:local, earlier_key)
  before = @kept.value
  @kept.change(it => for design in loops { it.keep(design) })

  // Blocked storage is empty, so it has no loop to lose. The list then lasts until a reload.
  if not @kept.has_failed or Storage.keys(:local).is_empty() { return true }

  // A slot goes on showing what it couldn't save, so both it and its text are put back.
  @kept.set(before)
  _ = Storage.set(:local, earlier_key, stored)
  lasting = json.try_decode<EarlierLoops>(stored else "") else EarlierLoops()
  loops.all(design => lasting.offers(design))
}

pub action copy_link() {
  skip if running

  (address, _) = window.location.href.cut('#')
  if await Clipboard.write("{address}#{studio.design.to_link()}") {
    toasts.show("A link to this loop is on the clipboard.", kind: :success)
  } else {
    toasts.show("This browser wouldn't copy the link.", kind: :error)
  }
}

task open_link {
  restart on router.fragment()

  if router.fragment().is_empty() { return }
  if Design.from_link(router.fragment()) is some(design) {
    if open(design) {
      toasts.show("This loop came from a link. The one you had is under Start from.")
    }
  } else {
    toasts.show("That link doesn't hold a loop.", kind: :error)
  }

  // Otherwise a reload would open the link again, over any later work.
  router.replace("/")
}
