import test_tabs { BrowserTab }
import ./formations { Formation }
import ./helpers { open_design, open_with, pin_labels, saved, text_of, type_beat }
import ./motion { Beat }
import ./pins { Pins }
import ./samples { line_and_three_bars, met_pins, pins_of }

// In each of these, a missed pin is older than a met one.
const crowded = [
  line_and_three_bars,
  Design {
    pins: Pins.from([
      Pin { id: 0, formation: :spiral, beat: 0 },
      Pin { id: 1, formation: :spiral, beat: 112, is_mirrored: true },
      Pin { id: 2, formation: :three_star, beat: 77 },
      Pin { id: 3, formation: :five_star, beat: 20 },
      Pin { id: 4, formation: :galaxy, beat: 114 },
    ]),
    limits: Limits { tolerance: 0 },
  },
]

// This follows one change, and undoes it.
fn expect_still_met(tab: BrowserTab, before: [Text], except: Str = "") {
  after = pin_labels(tab)
  expect before.filter(it => not it.ends_with("missed") and it != except and not after.has(it))
    == []
  tab.click("Undo")
}

test "nothing that's done to one pin turns another amber" with test_tabs {
  set_time_limit(120s)
  tab = open_design(each(crowded))
  before = pin_labels(tab)
  for label in before {
    for control in ["Remove", "Mirror", "Turn left"] {
      tab.click(label)
      tab.click(control)
      expect_still_met(tab, before, except: label)
    }

    tab.press_in(label, "right")
    expect_still_met(tab, before, except: label)
  }
}

test "no looser limit turns a pin amber" with test_tabs {
  set_time_limit(120s)
  tab = open_design(each(crowded))
  before = pin_labels(tab)
  tab.click("Motion")
  for (slider, looser) in [
    ("Tolerance", "8"), ("Tolerance", "20"), ("Fastest", "60"), ("Slowest", "0"),
  ] {
    tab.type(slider, looser)
    expect_still_met(tab, before)
  }

  tab.click("Either way")
  expect_still_met(tab, before)
}

// So a loop that was saved or shared in another order still plays as it did.
test "ranking changes no hoop's motion" (picks: [(Formation, Beat); 5], limits: Limits) {
  design = Design { pins: Pins.from(pins_of(picks)), hoops: 12, limits }
  expect plan_motions(Ranked(design).design) == plan_motions(design)
}

test "ranking a crowded design changes its order, and not its motions" {
  design = each(crowded)
  expect Ranked(design).design != design
  expect plan_motions(Ranked(design).design) == plan_motions(design)
}

test "the met pins go first, and each group keeps its order" {
  expect Ranked(line_and_three_bars).design.pins.all.map(pin => pin.id) == [0, 3, 1, 2]
}

// This tries every start at every speed.
fn can_be_met_together(design: Design, pins: [Pin]) -> Bool {
  List.filled_by(design.hoops, hoop => hoop).all(hoop => {
    targets = targets_for(pins, hoop, design.hoops)
    for speed in -60..=60 {
      if not design.limits.allows(speed) { continue }
      for start in 0..360 {
        if targets.all(it => meets(Motion { speed, start }, it, design.limits.tolerance)) {
          return true
        }
      }
    }

    false
  })
}

// With so few ids, a step often changes a pin that's there already.
type PinId = Int where 0 <= it < 5

test "through any run of changes, a pin is met just if it fits with the met ones" (
  steps: [(PinId, Formation, Beat); 8],
) {
  set_time_limit(120s)
  var design = Design { hoops: 12, limits: Limits { fastest: 12, direction: :either } }
  for (id, formation, beat) in steps {
    pin = Pin { id, formation, beat }
    if design.pins.all.has(pin) { continue }
    ranked = Ranked(design)
    met = met_pins(design).filter(it => it.id != id)
    missed = ranked.design.pins.all.filter(it => it.id != id and not met.has(it))
    design = ranked.with_pin(pin) else continue

    fits = can_be_met_together(design, met + [pin])
    met_now = met_pins(design)
    expect met_now.has(pin) == fits and met.all(it => met_now.has(it))
    expect design.pins.all == if fits { met + [pin] + missed } else { met + missed + [pin] }
  }
}

fn open_with_cross_behind_wave() -> BrowserTab {
  tab = open_with([("Line", 0), ("Line", 15), ("Wave", 30), ("Cross", 45)])
  tab.press_in("Line on beat 15", "delete")
  tab
}

test "a missed pin that comes to fit stays behind another, until it's changed" with test_tabs {
  tab = open_with_cross_behind_wave()
  tab.click("Cross on beat 45, missed")
  tab.click("Turn right")
  tab.click("Turn left")
  expect pin_labels(tab) == ["Line on beat 0", "Wave on beat 30, missed", "Cross on beat 45"]
}

test "Meet it here is offered first, for the missed pin that fits" with test_tabs {
  tab = open_with_cross_behind_wave()
  tab.click("Wave on beat 30, missed")
  expect not tab.is_visible("Meet it here")
  tab.click("Cross on beat 45, missed")
  expect text_of(tab, ".verdict strong").starts_with("Missed by 6 of 30 hoops")
  expect text_of(tab, ".remedies > :first-child") == "Meet it here"

  tab.click("Meet it here")
  expect pin_labels(tab) == ["Line on beat 0", "Wave on beat 30, missed", "Cross on beat 45"]
  expect text_of(tab, ".miss-count") == "27"
  tab.click("Undo")
  expect pin_labels(tab)[2] == "Cross on beat 45, missed"
}

test "retyping a missed pin's own beat leaves its rank, and Meet it here leaves its lock"
    with test_tabs {
  set_time_limit(120s)
  tab = open_with_cross_behind_wave()
  tab.click("Cross on beat 45, missed")
  expect tab.attribute("Mirror", "aria-pressed") == "true"
  expect text_of(tab, ".miss-count") == "21|6"
  tab.click("Lock")
  locked = saved(tab)
  tab.type("Beat", "4")
  type_beat(tab, "45")
  expect saved(tab) == locked and text_of(tab, ".miss-count") == "21|6"
  expect text_of(tab, ".remedies > *") == "Meet it here|Turn it to 90°"

  tab.type("Playhead", "5")
  tab.click("Meet it here")
  expect pin_labels(tab)[1..] == ["Wave on beat 30, missed", "Cross on beat 45, locked"]
  expect text_of(tab, ".miss-count") == "27" and text_of(tab, ".clock").starts_with("Beat 45 ")
  tab.click("Undo")
  expect pin_labels(tab)[2] == "Cross on beat 45, locked, missed"
  tab.click("Undo")
  expect pin_labels(tab)[2] == "Cross on beat 45, missed"
}

// Any other change to the Cross would get it met, and one to the Wave would put it last.
test "locking a pin changes no rank or motion" with test_tabs {
  tab = open_with_cross_behind_wave()
  before = text_of(tab, "tbody tr")
  for label in pin_labels(tab) {
    tab.click(label)
    tab.click("Lock")
    expect text_of(tab, ".miss-count") == "21|6" and text_of(tab, "tbody tr") == before
  }
}

test "a missed pin can be met where it is just if it fits with the met ones" (
  picks: [(Formation, Beat); 4],
) {
  set_time_limit(120s)
  limits = Limits { fastest: 12, direction: :either }
  ranked = Ranked(Design { pins: Pins.from(pins_of(picks)), hoops: 12, limits })
  met = met_pins(ranked.design)
  expect met.all(pin => ranked.with_pin_met(pin) is none)
  for pin in ranked.missed {
    offered = ranked.with_pin_met(pin)
    expect (offered is not none) == can_be_met_together(ranked.design, met + [pin])
    changed = offered else continue
    expect changed.pins.all == met + [pin] + ranked.missed.filter(it => it != pin)
    expect met_pins(changed)[..met.size + 1] == met + [pin]
  }
}

// The figures are what the page played when a new pin always went last.
test "an old link's pins keep their ranks, though the last would now go ahead of a missed one" {
  pins = Pins.from([
    Pin { id: 0, formation: :line, beat: 0 },
    Pin { id: 1, formation: :wave, beat: 30 },
    Pin { id: 2, formation: :cross, beat: 45 },
  ])
  ranked = Ranked(Design { pins, limits: Limits { direction: :either } })
  expect ranked.missed == pins.all[1..]
  expect plan_motions(ranked.design)[..11].map(it => (Int(it.speed), Int(it.start)))
    == [(8, 4), (4, 0), (2, 0), (8, 0), (-2, 0), (4, 0), (2, 0), (8, 0), (8, 4), (4, 0), (8, 356)]
}
