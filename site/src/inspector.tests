import test_tabs { BrowserTab, css, role }
import ./formations { Formation }
import ./helpers {
  ask_for_fit, hoop_angles, motions_in, open_as_friend, open_paused, open_with,
  open_with_dealt_star, pin_labels, saved, text_of,
}

with test_tabs

fn choose(tab: BrowserTab, formation: Str) {
  tab.click("Formation")
  tab.click(role(:option, formation))
}

test "with another formation, a pin keeps its beat, turn, mirroring and lock, saved or linked" {
  set_time_limit(120s)
  tab = open_with([("Line", 0), ("Wave", 37)])
  for control in ["Turn right", "Turn right", "Mirror", "Lock"] { tab.click(control) }
  tab.type("Playhead", "5")
  tab.click("Play")
  choose(tab, "Spiral")
  expect text_of(tab, "#formation") == "Spiral" and tab.value("Beat") == "37"
  expect tab.is_visible("Play") and text_of(tab, ".caption") == "Pinned here Spiral"

  motions = motions_in(tab)
  friend = open_as_friend(tab)
  tab.reload()
  for it in [tab, friend] {
    expect pin_labels(it) == ["Line on beat 0", "Spiral on beat 37, locked"]
    expect text_of(it, ".tally") == "Every pin is met" and motions_in(it) == motions
    expect text_of(it, ".frame:has(.pinned) :is(.figure, .when, .pinned)")
      .ends_with("1 spiral arm|Beat 37 · 18.5 s|Pinned: Spiral")

    it.click("Spiral on beat 37, locked")
    expect text_of(it, ".turn output") == "60°" and it.attribute("Mirror", "aria-pressed") == "true"
  }
}

test "another formation mends a pin, and choosing it again is no step to undo" {
  tab = open_with([("Line", 0), ("Cross", 60)])
  before = saved(tab)
  expect text_of(tab, ".miss-count") == "15"
  choose(tab, "Bar")
  expect text_of(tab, ".tally") == "Every pin is met"
  choose(tab, "Bar")
  tab.click("Undo")
  expect pin_labels(tab) == ["Line on beat 0", "Cross on beat 60, missed"]
  expect text_of(tab, ".miss-count") == "15" and text_of(tab, "#formation") == "Cross"
  expect saved(tab) == before
}

test "the music box's star becomes a missed wave, and then is as it was" {
  tab = open_paused()
  (labels, motions) = (pin_labels(tab), motions_in(tab))
  tab.click("Three-armed star on beat 0")
  choose(tab, "Wave")
  expect pin_labels(tab)[0] == "Wave on beat 0, missed" and pin_labels(tab)[1..] == labels[1..]
  expect text_of(tab, ".miss-count") == "27"
  choose(tab, "Three-armed star")
  expect pin_labels(tab) == labels and motions_in(tab) == motions
}

test "a dealt star keeps its deal as a pinwheel, and then has its fit again" {
  tab = open_with_dealt_star()
  motions = motions_in(tab)
  choose(tab, "Pinwheel")
  expect pin_labels(tab)
    == ["Wave on beat 0", "Pinwheel on beat 39, arms dealt, missed", "Spiral on beat 83"]
  expect text_of(tab, ".miss-count") == "13" and tab.count(css(".mark.dealt")) == 1
  choose(tab, "Three-armed star")
  expect text_of(tab, ".tally") == "Every pin is met" and motions_in(tab) == motions
  expect tab.count(css(".toast")) == 0
}

test "a pin's formation can change on a full timeline" {
  set_time_limit(120s)
  tab = open_with(List.filled_by(8, at => ("Line", at * 15)))
  var labels = pin_labels(tab)
  tab.click("Line on beat 45")
  choose(tab, "Bar")
  labels[3] = "Bar on beat 45, missed"
  expect pin_labels(tab) == labels and labels.size == 8 and text_of(tab, ".miss-count") == "15"
}

test "another formation drops the offer, and takes none of it" {
  tab = open_with([("Line", 0), ("Three-armed star", 40), ("Cross", 80)])
  expect ask_for_fit(tab) == [
    "Three-armed star on beat 40 has its arms dealt",
    "Cross on beat 80 moves to 79 and has its arms dealt",
  ]
  tab.click("Line on beat 0")
  choose(tab, "Wave")
  expect tab.count(css(".fit-bar")) == 0 and tab.count(css(".mark.dealt")) == 0
  expect pin_labels(tab).map(it => it.replace(", missed", ""))
    == ["Wave on beat 0", "Three-armed star on beat 40", "Cross on beat 80"]
}

test "the keys pass over other formations without taking a deal off, and K still plays" {
  tab = open_with_dealt_star()
  before = saved(tab)
  tab.focus("Formation")
  for key in ["down", "down", "escape"] { tab.press(key) }
  expect saved(tab) == before and tab.count(role(:option)) == 0

  for key in ["enter", "down", "down", "down", "down", "enter"] { tab.press(key) }
  expect pin_labels(tab)[1] == "Pinwheel on beat 39, arms dealt, missed"
  expect tab.is_focused("Formation")
  tab.press("k")
  expect tab.is_visible("Pause") and tab.count(role(:option)) == 0
  tab.press("ctrl+z")
  expect saved(tab) == before
}

test "all twelve are offered, and can be reached on a phone" {
  tab = open_with([("Galaxy", 0)])
  tab.resize(360, 640)
  tab.click("Formation")
  expect tab.texts(role(:option)) == tab.texts(css(".formation")) and tab.count(role(:option)) == 12
  expect text_of(tab, "[role=option][aria-selected=true]") == "Galaxy"
  list = tab.bounding_box(css("[role=listbox]"))
  expect list.x >= 0.0 and list.x + list.width <= 360.0
  expect list.y >= 0.0 and list.y + list.height <= 640.0
  tab.tap(role(:option, "Heart"))
  expect pin_labels(tab) == ["Heart on beat 0"] and not tab.overflows_horizontally(css("html"))
}

test "a formation with other arms takes the deal off, and the page says so" {
  tab = open_with_dealt_star()
  choose(tab, "Cross")
  expect pin_labels(tab)[1].starts_with("Cross on beat 39") and tab.count(css(".mark.dealt")) == 0
  expect text_of(tab, ".toast").contains("Undo brings it back")
}

// The star is dealt and locked, and the Heart is missed, so there are ranks to put back too.
test "whatever is tried, no other pin changes, and one Undo brings back the loop" {
  set_time_limit(120s)
  tab = open_with_dealt_star()
  tab.click("Lock")
  tab.click("Pin Heart")
  tab.click("Three-armed star on beat 39, locked, arms dealt")
  (before, labels, motions) = (saved(tab), pin_labels(tab), text_of(tab, "tbody"))
  expect labels[3].ends_with("missed")
  for formation in Formation.all.filter(it => it != :three_star) {
    choose(tab, formation.label)
    now = pin_labels(tab)
    expect now[1].starts_with("{formation.label} on beat 39, locked")
    expect (now[0], now[2], now[3]) == (labels[0], labels[2], labels[3])
    tab.click("Undo")
    expect saved(tab) == before and text_of(tab, "tbody") == motions
  }
}

test "the formation that a pin has already leaves the offer, Redo and the stage as they are" {
  tab = open_with([("Line", 0), ("Cross", 60)])
  tab.click("Mirror")
  tab.click("Undo")
  _ = ask_for_fit(tab)
  tab.click("Play")
  choose(tab, "Cross")
  expect tab.is_visible("Accept") and tab.is_enabled("Redo") and tab.is_visible("Pause")
}

test "the stage stops on the pin's own beat, and not where a dropped offer had it" {
  tab = open_with([("Line", 0), ("Cross", 60)])
  expect ask_for_fit(tab) == ["Cross on beat 60 moves to 59"]
  choose(tab, "Snowflake")
  expect text_of(tab, ".clock").starts_with("Beat 60 ")
  expect hoop_angles(tab, ".pin[aria-pressed=true]") == [60, 120, 180, 240, 300, 0]
}
