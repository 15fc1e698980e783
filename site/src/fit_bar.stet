// The bar under the stage, which says how the search for a fit is going, and what it offers.
import ./fit { Fit }
import ./fitting

pub view FitBar() {
  if fitting.is_looking or fitting.answer is not none {
    <section class="fit-bar" aria-label="Fitting the pins" tabindex="-1" autofocus>
      <div role="status">
        match fitting.answer {
          none => <p><span class="spinner"></span> "Looking for a fit…"</p>
          some(:offer(fit)) => {
            <strong>"These changes meet every pin"</strong>
            <ul>
              for i, change in changes_of(fit) key i { <li>{change}</li> }
            </ul>
          }
          some(:nothing_fits) => {
            <strong class="missed">"Nothing fits"</strong>
            <p>
              "No small moves, swaps of arms or looser limits were enough. Try unlocking or removing some pins."
            </p>
          }
          some(:could_not_look) => <p>
            "The search couldn't start. Check your connection, and try again."
          </p>
        }
      </div>
      <div class="row">
        if fitting.offer is not none {
          <button class="primary" on.click={fitting.accept()}>"Accept"</button>
        }
        <button on.click={fitting.cancel()}>
          if fitting.is_looking or fitting.offer is not none { "Cancel" } else { "Close" }
        </button>
      </div>
    </section>
  }
}

fn changes_of(fit: Fit) -> List<Text> {
  var changes = List<Text>()
  for pin in fit.before.pins.in_time_order() {
    fitted = fit.after.pins.with_id(pin.id) else panic("a fit keeps every pin")
    name = "{pin.formation.label} on beat {pin.beat}"
    if fitted.beat != pin.beat { changes.push("{name} moves to {fitted.beat}") }
    if fitted.deal != pin.deal {
      changes.push(
        if fitted.deal is none { "{name} gets its usual arms" } else { "{name} has its arms dealt" }
      )
    }
  }

  (limits, looser) = (fit.before.limits, fit.after.limits)
  if looser.fastest != limits.fastest {
    changes.push("Top speed rises from {limits.fastest} to {looser.fastest} turns")
  }

  if looser.tolerance != limits.tolerance {
    changes.push("Tolerance rises from {limits.tolerance}° to {looser.tolerance}°")
  }

  changes
}
