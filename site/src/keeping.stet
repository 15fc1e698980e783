// Keeps the earlier loops in the browser, for the Start from menu.
import storage
import ./design { Design }
import ./earlier_loops { EarlierLoops }
import ./raw_storage

const earlier_key = "earlier_loops"

live list = storage.slot(earlier_key, EarlierLoops(), shows_notice: false)
pub live earlier = @list.value.all

// Sees to it that these loops can be reopened from the menu. If they can't, this returns false and
// changes nothing.
pub fn make_safe_to_replace(loops: [Design]) -> Bool {
  loops.is_empty() or add_if_room(loops) or need_no_room(loops)
}

// Returns false if the storage is full, and then the list is as it was.
fn add_if_room(loops: [Design]) -> Bool {
  @list.read_again()
  (before, text_before) = (@list.value, raw_storage.text_of(earlier_key))
  @list.change(it => for design in loops { it.keep(design) })

  // Blocked storage has no loop to lose. The list then lasts until a reload.
  if not @list.has_failed or raw_storage.seems_blocked() { return true }

  // The slot still shows what it couldn't save. Setting it back is a save too, which could alter
  // the stored text, so that's put back as well.
  @list.set(before)
  raw_storage.put_back(earlier_key, text_before)
  false
}

// Whether the menu would have them all after a reload, just as things are.
fn need_no_room(loops: [Design]) -> Bool {
  stored = raw_storage.read<EarlierLoops>(earlier_key) else EarlierLoops()
  loops.all(design => stored.can_reopen(design))
}
