import test_tabs { css }
import ./helpers { drawn_angle, number_in, open_paused, text_of, type_beat }

with test_tabs

test "a miss is counted, drawn and left alone until the designer mends it" {
  tab = open_paused()
  tab.click("Line on beat 80")
  expect text_of(tab, ".verdict") == "Met by all 30 hoops"

  // A beat late, hoop n is 3n° past the line, and sharing the slack only absorbs 10°.
  type_beat(tab, "81")
  expect text_of(tab, ".verdict strong") == "Missed by 27 of 30 hoops, by up to 90°"
  expect text_of(tab, ".tally") == "1 of 5 pins missed" and text_of(tab, ".miss-count") == "27"
  expect tab.count(css(".misses circle")) == 27
  expect drawn_angle(tab, ".misses circle:last-of-type") == 0
  expect number_in(tab, ".misses line:last-of-type", "x2") == 440.0
  expect drawn_angle(tab, ".stage .hoop:last-of-type") == 90

  tab.click("Move to beat 80")
  expect text_of(tab, ".tally") == "Every pin is met" and tab.count(css(".misses circle")) == 0
}

test "a pin that's turned too far is offered the way back, and one Undo takes that back" {
  tab = open_paused()
  tab.click("Five-armed star on beat 104")
  for _ in 0..2 { tab.click("Turn right") }
  expect text_of(tab, ".miss-count") == "30" and text_of(tab, ".remedies") == "Turn it to 0°"
  tab.click("Turn it to 0°")
  expect text_of(tab, ".tally") == "Every pin is met" and text_of(tab, ".turn output") == "0°"
  tab.click("Undo")
  expect text_of(tab, ".turn output") == "60°" and text_of(tab, ".miss-count") == "30"
}

test "a pin that only needs its mirror is offered that, beside the other remedies" {
  tab = open_paused()
  tab.click("Cross on beat 50")
  tab.click("Mirror")
  expect text_of(tab, ".miss-count") == "15"
  expect text_of(tab, ".remedies > *") == "Move to beat 110|Mirror it"
  tab.click("Mirror it")
  expect text_of(tab, ".tally") == "Every pin is met" and text_of(tab, ".turn output") == "0°"
}

test "a pin that needs both is offered them as one change" {
  tab = open_paused()
  tab.click("Galaxy on beat 22")
  tab.click("Mirror")
  tab.click("Turn left")
  tab.click("Mirror it and turn it to 0°")
  expect text_of(tab, ".tally") == "Every pin is met"
  tab.click("Undo")
  expect text_of(tab, ".turn output") == "330°"
    and tab.attribute("Mirror", "aria-pressed") == "true"
}

test "a miss that no one change would mend is left to Fit the pins" {
  tab = open_paused()
  tab.click("Pin Heart")
  expect text_of(tab, ".remedies") == "" and tab.is_visible("Fit the pins")
}

test "the caption names the pin that's on stage, or the next one" {
  tab = open_paused()
  for (beat, caption) in [
    ("22", "Pinned here Galaxy"),
    ("23", "Coming up Cross"),
    ("110", "Coming up Three-armed star"),
  ] {
    tab.type("Playhead", beat)
    expect text_of(tab, ".caption") == caption
  }
}
