// The bar under the stage, which says how the search for a fit is going, and what it offers.
import ./fit { Fit }
import ./fitting
import ./pins { Pin }

pub view FitBar() {
  if fitting.is_looking or fitting.answer is not none {
    <section class="fit-bar" aria-label="Fitting the pins" tabindex="-1" autofocus>
      <div role="status">
        match fitting.answer {
          none => <p><span class="spinner"></span> "Looking for a fit…"</p>
          some(:offer(fit)) => {
            <strong>"These changes meet every pin"</strong>
            <Changes fit={fit}/>
          }
          some(:nothing_fits) => {
            <strong class="missed">"Nothing fits"</strong>
            <p>
              "No small moves, swaps of arms or looser limits were enough. Try unlocking or removing some pins."
            </p>
          }
          some(:could_not_look) => <p>
            "The search couldn't start. Check your connection, and try again."
          </p>
        }
      </div>
      <div class="row">
        if fitting.offer is not none {
          <button class="primary" on.click={fitting.accept()}>"Accept"</button>
        }
        <button on.click={fitting.cancel()}>
          if fitting.is_looking or fitting.offer is not none { "Cancel" } else { "Close" }
        </button>
      </div>
    </section>
  }
}

view Changes(fit: Fit) {
  (limits, looser) = (fit.before.limits, fit.after.limits)

  <ul>
    for pin in fit.before.pins.in_time_order() {
      fitted = fit.after.pins.with_id(pin.id) else panic("a fit keeps every pin")
      if fitted == pin { continue }
      <li>
        <span class="wide-only">{in_full(pin, fitted)}</span>
        <span class="narrow-only">{in_brief(pin, fitted)}</span>
      </li>
    }
    if looser.fastest != limits.fastest {
      <li>"Top speed rises from {limits.fastest} to {looser.fastest} turns"</li>
    }
    if looser.tolerance != limits.tolerance {
      <li>"Tolerance rises from {limits.tolerance}° to {looser.tolerance}°"</li>
    }
  </ul>
}

fn in_full(pin: Pin, fitted: Pin) -> Text {
  var changes = List<Text>()
  if fitted.beat != pin.beat { changes.push("moves to {fitted.beat}") }
  if fitted.deal != pin.deal {
    changes.push(if fitted.deal is none { "gets its usual arms" } else { "has its arms dealt" })
  }

  "{pin.formation.label} on beat {pin.beat} {changes.join(" and ")}"
}

// On a phone, the full sentence would wrap onto a second line.
fn in_brief(pin: Pin, fitted: Pin) -> Text {
  var line = "{pin.formation.label}: beat {pin.beat}"
  if fitted.beat != pin.beat { line.add(" to {fitted.beat}") }
  if fitted.deal != pin.deal {
    line.add(if fitted.deal is none { ", usual arms" } else { ", arms dealt" })
  }

  line
}
