// The design that's being worked on, and all that follows from it.
import ./design { Design }
import ./examples { Example }
import ./order { read_loop }
import ./pins { Pin }
import ./plan { Miss, find_misses, plan_motions }

pub var settled = Example.music_box.design()

// While something is being dragged, this is what letting go would give.
var draft: Design? = none

pub live design = @draft else @settled
pub live motions = plan_motions(@design)
pub live readings = read_loop(@motions)

pub fn misses_of(pin: Pin) -> List<Miss> { find_misses(@design, @motions, pin) }

pub fn apply(changed: Design) {
  @settled = changed
  @draft = none
}

pub fn preview(changed: Design) { @draft = changed }

pub fn keep_draft() {
  if @draft is some(draft) { apply(draft) }
}

pub fn drop_draft() { @draft = none }
