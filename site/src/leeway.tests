import ./limits { Limits }
import ./pins { Pins }
import ./plan { find_misses, plan_motions }

test "it foretells the misses that pinning brings" (
  others: List<Pin>,
  wanted: Pin,
  limits: Limits,
) {
  var design = Design { pins: Pins.from(others[..min(others.size, 3)]), hoops: 12, limits }
  leeway = Leeway(design)
  pin = Pin { ..wanted, id: design.pins.unused_id() }
  if not design.pins.put(pin) { return }
  misses = find_misses(design, plan_motions(design), pin)
  expect leeway.misses(pin) == misses.size
  expect leeway.fits(pin) == misses.is_empty()
}
