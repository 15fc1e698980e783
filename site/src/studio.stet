// The design that's being worked on.
import ./examples { Example }
import ./plan { plan_motions }

pub var design = Example.music_box.design()
pub live motions = plan_motions(@design)
