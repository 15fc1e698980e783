// The design that's being worked on, and all that follows from it.
import ./design { Design }
import ./examples { Example }
import ./order { read_loop }
import ./pins { Pin }
import ./plan { Miss, find_misses, plan_motions }

pub var design = Example.music_box.design()
pub live motions = plan_motions(@design)
pub live readings = read_loop(@motions)

pub fn misses_of(pin: Pin) -> List<Miss> { find_misses(@design, @motions, pin) }

pub fn apply(changed: Design) { @design = changed }
