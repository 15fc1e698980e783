// The design that's being worked on, and all that follows from it.
import storage
import extra/undo { History }
import ./design { Design }
import ./examples { Example }
import ./frames { Sheet }
import ./order { read_loop }
import ./pins { Pin }
import ./plan { Miss, find_misses, plan_motions }
import ./ranking { Ranked }
import ./raw_storage

const design_key = "design"

var history = History<Design>.new()

// Undo mustn't erase what was done in another tab.
live saved =
  storage.slot(design_key, Example.music_box.design(), on.outside_change: forget_history())

// Every change is made to this, so every change starts with the met pins ahead of the missed.
pub live ranked = Ranked(@saved.value)
pub live settled = @ranked.design
pub live can_undo = @history.can_undo()
pub live can_redo = @history.can_redo()

// While something is being dragged, this is what letting go would give.
var draft: Design? = none

pub live design = @draft else @settled
pub live motions = plan_motions(@design)
pub live readings = read_loop(@motions)
pub live sheet = Sheet(@design)

pub fn misses_of(pin: Pin) -> List<Miss> { find_misses(@design, @motions, pin) }

// What a reload would open. It isn't what shows if a save has failed, or another tab's is unheard.
pub fn read_saved() -> Design? { Ranked(try raw_storage.read<Design>(design_key)).design }

pub fn apply(changed: Design) {
  if Ranked(changed).design != @settled { @history.record(@settled) }
  settle(changed)
}

pub fn undo() {
  var earlier = copy @settled
  if @history.undo(edit earlier) { settle(earlier) }
}

pub fn redo() {
  var later = copy @settled
  if @history.redo(edit later) { settle(later) }
}

fn settle(changed: Design) {
  @saved.set(changed)
  drop_draft()
}

fn forget_history() {
  @history.clear()
  drop_draft()
}

pub fn preview(changed: Design) { @draft = changed }

pub fn keep_draft() {
  if @draft is some(draft) { apply(draft) }
}

pub fn drop_draft() { @draft = none }
