import ./limits { Limits }
import ./pins { Pins }
import ./plan { find_misses, plan_motions }
import ./samples { deal_in_pairs }

// A design only takes a deal that was made for its number of hoops, which a generated one isn't.
fn for_twelve_hoops(pin: Pin, is_dealt: Bool) -> Pin {
  Pin { ..pin, deal: if is_dealt { deal_in_pairs(pin.formation.arms, 12) } else { none } }
}

test "it foretells the misses that pinning brings" (
  others: List<(Pin, Bool)>,
  wanted: (Pin, Bool),
  limits: Limits,
) {
  pins = others[..min(others.size, 3)].map(((pin, is_dealt)) => for_twelve_hoops(pin, is_dealt))
  var design = Design { pins: Pins.from(pins), hoops: 12, limits }
  leeway = Leeway(design)
  pin = Pin { ..for_twelve_hoops(wanted.0, wanted.1), id: design.pins.unused_id() }
  if not design.pins.put(pin) { return }
  misses = find_misses(design, plan_motions(design), pin)
  expect leeway.misses(pin) == misses.size
  expect leeway.fits(pin) == misses.is_empty()
}
