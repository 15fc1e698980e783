// The loops that were replaced by an example or a link. Undo alone wouldn't outlast the tab.
import json { Json }
import ./design { Design }
import ./examples { Example }

// The newest is first. Nothing takes one off the list.
pub type EarlierLoops { pub readonly all: List<Design> }

pub EarlierLoops is Json

pub fn EarlierLoops.new() -> EarlierLoops { EarlierLoops { all: [] } }

// Whether the menu has this loop, on the list or among the examples.
pub fn EarlierLoops.can_reopen(self, design: Design) -> Bool {
  claim result == (@all.has(design) or any example: Example { example.design() == design })

  @all.has(design) or is_example(design)
}

// An untouched example is left out, since the menu has it already.
pub fn EarlierLoops.keep(edit self, design: Design) {
  claim every earlier in old @all { @all.has(earlier) }
  claim @all.has(design) or any example: Example { example.design() == design }

  if is_example(design) { return }
  @all = [design] + @all.filter(earlier => earlier != design)
}

fn is_example(design: Design) -> Bool { Example.all.any(example => example.design() == design) }

pub fn name_of(design: Design) -> Text {
  if design.pins.all.is_empty() { return "No pins" }
  design.pins.in_time_order().map(pin => pin.formation.label).join(", ")
}
