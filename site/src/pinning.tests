import test_tabs { css }
import ./helpers {
  hoop_angles, number_in, open_design, open_paused, open_with_missed_wave, pin_labels, pin_on,
  text_of, type_beat,
}
import ./samples { line_and_three_bars }

with test_tabs

test "a picked formation lands where it fits, and the stage shows it" {
  tab = open_paused()
  tab.click("Pin Spiral")
  expect pin_labels(tab).last() == "Spiral on beat 84"
  expect hoop_angles(tab) == [12, 24, 36, 48, 60, 72]
  tab.click("Remove")
  expect pin_labels(tab).size == 5 and tab.is_visible("How it works")
}

test "a formation has a dot just when pinning it brings no miss" {
  set_time_limit(120s)
  tab = open_paused()
  expect text_of(tab, ".formation:not(:has(.fit-dot))") == "Line|Wave|Serpent|Heart"
  for formation in Formation.all {
    has_dot = tab.texts(css(".formation:has(.fit-dot)")).has(formation.label)
    tab.click("Pin {formation.label}")
    expect tab.count(css(".pin.missed")) == if has_dot { 0 } else { 1 }
    tab.click("Remove")
  }
}

test "the green marks are on the beats where the selected pin fits" {
  tab = open_paused()
  expect tab.count(css(".fits rect")) == 0
  tab.click("Pin Spiral")
  expect number_in(tab, ".fits rect", "x") == 83.5
  type_beat(tab, "10")
  expect number_in(tab, ".fits rect", "x") == 83.5
}

test "a pin stays as it was put, though it's missed, and the others stay met" {
  tab = open_paused()
  tab.click("Line on beat 80")
  type_beat(tab, "60")
  expect pin_labels(tab) == [
    "Three-armed star on beat 0", "Galaxy on beat 22", "Cross on beat 50",
    "Line on beat 60, missed", "Five-armed star on beat 104",
  ]
}

test "the oldest pin takes the miss once it's turned or mirrored, and keeps it after a reload" {
  tab = open_paused()
  others = pin_labels(tab)[1..]
  tab.click("Three-armed star on beat 0")
  tab.click(each("Turn right", "Mirror"))
  expect pin_labels(tab)[0] == "Three-armed star on beat 0, missed"
    and pin_labels(tab)[1..] == others
  tab.reload()
  expect pin_labels(tab)[0] == "Three-armed star on beat 0, missed"
    and pin_labels(tab)[1..] == others
}

test "removing a missed pin leaves the met ones met" {
  tab = open_design(line_and_three_bars)
  expect pin_labels(tab)[2..] == ["Bar on beat 3, missed", "Bar on beat 11"]
  tab.press_in("Bar on beat 12, missed", "delete")
  expect pin_labels(tab) == ["Line on beat 13", "Bar on beat 3, missed", "Bar on beat 11"]
}

test "a missed pin doesn't keep out one that fits with the met ones" {
  tab = open_with_missed_wave()
  expect text_of(tab, ".miss-count") == "21"
  expect tab.texts(css(".formation:has(.fit-dot)")).has("Cross")
  tab.click("Pin Cross")
  expect text_of(tab, ".verdict") == "Met by all 30 hoops" and tab.count(css(".fits rect")) == 93

  type_beat(tab, "45")
  expect pin_labels(tab) == ["Line on beat 0", "Wave on beat 30, missed", "Cross on beat 45"]
  expect text_of(tab, ".miss-count") == "27"
  tab.reload()
  expect text_of(tab, ".miss-count") == "27"
}

test "a pin that doesn't fit with the met ones goes behind the missed" {
  tab = open_with_missed_wave()
  pin_on(tab, "Cross", 45)
  type_beat(tab, "60")
  expect pin_labels(tab)
    == ["Line on beat 0", "Wave on beat 30, missed", "Cross on beat 60, missed"]
  expect text_of(tab, ".miss-count") == "21|17"

  tab.click("Move to beat 59")
  expect pin_labels(tab) == ["Line on beat 0", "Wave on beat 30, missed", "Cross on beat 59"]
}

test "a lone pin can be turned and mirrored" {
  tab = open_paused()
  for label in pin_labels(tab) {
    tab.click(label)
    tab.click("Remove")
  }

  expect tab.is_visible("Nothing is pinned. Pick a formation to begin.")
  tab.click("Pin Spiral")
  tab.click("Turn left")
  expect hoop_angles(tab) == [342, 354, 6, 18, 30, 42] and text_of(tab, ".turn output") == "330°"
  tab.click("Turn right")
  tab.click("Mirror")
  expect hoop_angles(tab) == [348, 336, 324, 312, 300, 288]
}

test "a full timeline says so" {
  tab = open_paused()
  for _ in 0..3 { tab.click("Pin Bar") }
  expect pin_labels(tab).size == 8 and tab.is_disabled("Pin Bar")
  expect tab.count(css(".fit-dot")) == 0
  expect tab.is_visible("The timeline holds 8 pins. Remove one to add another.")
}

test "a locked pin is marked, and is offered no move, though the designer can move it" {
  tab = open_with_missed_wave()
  tab.click("Remove")
  pin_on(tab, "Cross", 60)
  expect tab.is_visible("Move to beat 59") and tab.count(css(".mark.locked")) == 0
  tab.click("Lock")
  expect not tab.is_visible("Move to beat 59") and tab.count(css(".mark.locked")) == 1
  expect pin_labels(tab)[1] == "Cross on beat 60, locked, missed"

  tab.press_in("Cross on beat 60, locked, missed", "left")
  tab.reload()
  tab.click("Cross on beat 59, locked")
  tab.click("Lock")
  expect pin_labels(tab)[1] == "Cross on beat 59"
  tab.click("Undo")
  expect pin_labels(tab)[1] == "Cross on beat 59, locked"
}
