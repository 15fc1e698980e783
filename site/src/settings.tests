import test_tabs { BrowserTab, css, wait }
import ./helpers { hoop_angles, open_paused, pin_labels, start_from, text_of, type_beat }

with test_tabs

fn readings(tab: BrowserTab) -> Text { text_of(tab, ".settings output") }

test "too narrow a range brings misses and moves no pin, and the offer widens it" {
  tab = open_paused()
  before = pin_labels(tab)
  tab.click("Motion")
  tab.type("Fastest", "28")
  expect readings(tab) == "1 to 28 turns|5°|30|60 s"
  expect pin_labels(tab).map(label => label.replace(", missed", "")) == before

  tab.click("Cross on beat 50, missed")
  expect text_of(tab, ".verdict strong").starts_with("Missed by 2 of 30 hoops")
  tab.click("Allow 0 to 30 turns, either way")
  expect pin_labels(tab) == before
  tab.click("Motion")
  expect tab.value("Slowest") == "0" and tab.value("Fastest") == "30"
}

test "the offered tolerance mends a miss, and moves no pin" {
  tab = open_paused()
  tab.click("Motion")
  tab.type("Hoops", "12")
  expect tab.count(css(".stage .hoop")) == 12

  // A beat late, hoop 12 is 36° past the line, and the pins can share that.
  tab.click("Line on beat 80")
  type_beat(tab, "81")
  tab.click("Tolerate 18°")
  expect pin_labels(tab)[3] == "Line on beat 81"
  tab.click("Motion")
  tab.type("Tolerance", "17")
  expect text_of(tab, ".miss-count") == "1"
  tab.click(css(".pin[aria-pressed=true]"))
  expect text_of(tab, ".verdict strong") == "Missed by 1 of 12 hoops, by up to 36°"
}

test "a looser tolerance leaves the met pins met" {
  tab = open_paused()
  start_from(tab, "Pendulums")
  tab.click("Pin Wave")
  tab.click("Pin Spiral")
  expect pin_labels(tab)[3..] == ["Wave on beat 92, missed", "Spiral on beat 112"]
  tab.click("Motion")
  tab.type("Tolerance", "18")
  expect pin_labels(tab)[3..] == ["Wave on beat 92, missed", "Spiral on beat 112"]
}

test "counterclockwise hoops go the long way to the same formations" {
  tab = open_paused()
  tab.click("Motion")
  tab.type("Fastest", "60")
  tab.click("Counterclockwise")
  expect text_of(tab, ".tally") == "Every pin is met"
  tab.type("Playhead", "1")

  // Hoop n starts at 120n°, and its speed is now n - 60.
  expect hoop_angles(tab) == [303, 66, 189, 312, 75, 198]
}

test "a shorter loop plays faster" {
  tab = open_paused()
  tab.click("Motion")
  tab.type("Loop length", "12")
  tab.click("Play")
  wait(1060ms)
  expect text_of(tab, ".clock") == "Beat 10 · 1.0 s"
}
