// Pins and designs that several files' tests use, and which of a design's pins are met.
import ./deals { ArmCount, Deal }
import ./design { Design }
import ./formations { Formation, HoopCount }
import ./motion { Beat }
import ./pins { Pin, Pins }
import ./plan { find_misses, plan_motions }

// A pin for each pick, with its position as its id.
pub fn pins_of(picks: [(Formation, Beat)]) -> List<Pin> {
  List.filled_by(picks.size, id => Pin { id, formation: picks[id].0, beat: picks[id].1 })
}

// The hoops go round the arms two at a time. It's none for one arm, which can't be dealt.
pub fn deal_in_pairs(arms: ArmCount, hoops: HoopCount) -> Deal? {
  Deal.of(arms, List.filled_by(hoops, hoop => hoop / 2 % arms))
}

// The Bars on beats 12 and 3 are missed, and outrank the one on 11, which is met.
pub const line_and_three_bars = Design {
  pins: Pins.from(pins_of([(:line, 13), (:bar, 12), (:bar, 3), (:bar, 11)])),
  hoops: 12,
}

pub fn met_pins(design: Design) -> List<Pin> {
  motions = plan_motions(design)
  design.pins.all.filter(pin => find_misses(design, motions, pin).is_empty())
}

pub fn missed_ids(design: Design) -> List<Int> {
  met = met_pins(design)
  design.pins.all.filter(pin => not met.has(pin)).map(pin => pin.id)
}
