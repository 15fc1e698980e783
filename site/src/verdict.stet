// Says whether a pin is met, and if it isn't, by how much and what would help.
import ./design { Design }
import ./limits { Limits }
import ./pinning
import ./pins { Pin }
import ./ranking { Ranked }
import ./remedies { least_turning, nearest_fit, speeds_needed, tolerance_needed }
import ./studio

pub view Verdict(pin: Pin) {
  live misses = studio.misses_of(pin)

  <div class="verdict" class.missed={not @misses.is_empty()}>
    if @misses.map(miss => miss.degrees()).max() is some(worst) {
      <strong>"Missed by {@misses.size} of {studio.design.hoops} hoops, by up to {worst}°"</strong>
      <p>
        "No allowed speed gets them here and to the other pins too. The pin stays as you set it."
      </p>
      // These take too long to work out again at each step of a drag.
      if studio.design == studio.settled { <Remedies pin={pin} ranked={studio.ranked}/> }
    } else {
      <strong>"Met by all {studio.design.hoops} hoops"</strong>
    }
  </div>
}

view Remedies(pin: Pin, ranked: Ranked) {
  live design = ranked.design
  live moved_up = ranked.with_pin_met(pin)
  live beat = nearest_fit(ranked, pin)
  live turned = least_turning(ranked, pin)
  live tolerance = tolerance_needed(@design)
  live speeds = speeds_needed(@design)

  fn allow(limits: Limits) { studio.apply(Design { ..@design, limits }) }

  fn meet_here(changed: Design) {
    studio.apply(changed)
    pinning.select(pin)
  }

  <div class="remedies">
    if @moved_up is some(moved_up) {
      <button class="small" on.click={meet_here(moved_up)}>"Meet it here"</button>
    }
    if @beat is some(beat) {
      <button class="small" on.click={_ = pinning.put(Pin { ..pin, beat })}>
        "Move to beat {beat}"
      </button>
    }
    if @turned is some(turned) {
      <button class="small" on.click={_ = pinning.put(turned)}>
        {describe_turning(pin, turned)}
      </button>
    }
    if @tolerance is some(tolerance) {
      <button class="small" on.click={allow(Limits { ..@design.limits, tolerance })}>
        "Tolerate {tolerance}°"
      </button>
    }
    if @speeds is some(speeds) {
      <button class="small" on.click={allow(speeds)}>
        "Allow 0 to {speeds.fastest} turns, either way"
      </button>
    }
  </div>
}

fn describe_turning(pin: Pin, turned: Pin) -> Text {
  if turned.is_mirrored == pin.is_mirrored { return "Turn it to {turned.turn}°" }
  if turned.turn == pin.turn { "Mirror it" } else { "Mirror it and turn it to {turned.turn}°" }
}
