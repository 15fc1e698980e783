import test_tabs { BrowserTab }
import ./helpers { open_design, pin_labels }
import ./pins { Pins }

// In each of these, a missed pin is older than a met one.
const crowded = [
  Design {
    pins: Pins.from([
      Pin { id: 0, formation: :line, beat: 13 },
      Pin { id: 1, formation: :bar, beat: 12 },
      Pin { id: 2, formation: :bar, beat: 3 },
      Pin { id: 3, formation: :bar, beat: 11 },
    ]),
    hoops: 12,
  },
  Design {
    pins: Pins.from([
      Pin { id: 0, formation: :spiral, beat: 0 },
      Pin { id: 1, formation: :spiral, beat: 112, is_mirrored: true },
      Pin { id: 2, formation: :three_star, beat: 77 },
      Pin { id: 3, formation: :five_star, beat: 20 },
      Pin { id: 4, formation: :galaxy, beat: 114 },
    ]),
    limits: Limits { tolerance: 0 },
  },
]

// A met pin's label doesn't end in "missed". The test makes one change, which this undoes.
fn expect_still_met(tab: BrowserTab, before: [Text], except: Str = "") {
  after = pin_labels(tab)
  expect before.filter(it => not it.ends_with("missed") and it != except and not after.has(it))
    == []
  tab.click("Undo")
}

test "nothing that's done to one pin turns another amber" with test_tabs {
  set_time_limit(120s)
  tab = open_design(each(crowded))
  before = pin_labels(tab)
  for label in before {
    for control in ["Remove", "Mirror", "Turn left"] {
      tab.click(label)
      tab.click(control)
      expect_still_met(tab, before, except: label)
    }

    tab.press_in(label, "right")
    expect_still_met(tab, before, except: label)
  }
}

test "no looser limit turns a pin amber" with test_tabs {
  set_time_limit(120s)
  tab = open_design(each(crowded))
  before = pin_labels(tab)
  tab.click("Motion")
  for (slider, looser) in [
    ("Tolerance", "8"), ("Tolerance", "20"), ("Fastest", "60"), ("Slowest", "0"),
  ] {
    tab.type(slider, looser)
    expect_still_met(tab, before)
  }

  tab.click("Either way")
  expect_still_met(tab, before)
}
