// What the designer could change to mend a miss. The page only offers these.
import ./design { Design }
import ./leeway { beats_apart, fitting_moves }
import ./limits { Limits, Pace, Tolerance, max_tolerance }
import ./motion { Beat, top_speed }
import ./pins { Pin }
import ./plan { targets_for }
import ./search { slowest_solution }

// The nearest beat on which every hoop would meet this pin.
pub fn nearest_fit(design: Design, pin: Pin) -> Beat? {
  fitting_moves(design, pin).min_by(beat => beats_apart(beat, pin.beat))
}

// The least tolerance at which every pin is met.
pub fn tolerance_needed(design: Design) -> Tolerance? {
  for tolerance in design.limits.tolerance..=max_tolerance {
    if is_solvable(design, Limits { ..design.limits, tolerance }) { return tolerance }
  }

  none
}

// The range is opened to both directions and to standing still, and then raised until it's enough.
pub fn speeds_needed(design: Design) -> Limits? {
  for fastest in design.limits.fastest..=top_speed {
    limits = Limits { ..design.limits, slowest: 0, fastest, direction: :either }
    if is_solvable(design, limits) { return limits }
  }

  none
}

fn is_solvable(design: Design, limits: Limits) -> Bool {
  for hoop in 0..design.hoops {
    targets = targets_for(design.pins.all, hoop, design.hoops)
    if slowest_solution(targets, limits) is none { return false }
  }

  true
}
