import test_tabs { BrowserTab, css }
import ./helpers {
  green_beats, open_paused, open_with_missed_wave, pin_labels, pin_on, start_from, text_of,
  type_beat,
}

with test_tabs

fn point_at_beat(tab: BrowserTab, beat: Int) {
  width = tab.bounding_box(css(".heads")).width
  tab.point_at(css(".heads"), width * F64(beat) / 120.0, 20.0)
}

// The line is the fourth pin, and begins on beat 80.
fn hold_line_at(beat: Int) -> BrowserTab {
  tab = open_paused()
  point_at_beat(tab, 80)
  tab.pointer_down()
  point_at_beat(tab, beat)
  tab
}

test "a pin follows the pointer until it's let go" {
  tab = hold_line_at(65)
  expect text_of(tab, ".clock") == "Beat 65 · 32.5 s"
  tab.pointer_up()
  point_at_beat(tab, 67)
  expect pin_labels(tab)[3] == "Line on beat 65, missed"
}

test "a hand that shakes as it clicks doesn't move a pin, even on a phone's short timeline" {
  tab = open_paused()
  tab.resize(360, 800)
  tab.point_at("Line on beat 80", 20.0, 20.0)
  tab.pointer_down()
  tab.point_at("Line on beat 80", 23.0, 20.0)
  tab.pointer_up()
  expect text_of(tab, ".clock") == "Beat 80 · 40.0 s" and tab.is_disabled("Undo")
}

test "a drag that comes back to near its start puts the pin back, even on a phone" {
  tab = open_paused()
  tab.resize(360, 800)
  x = tab.bounding_box(css(".heads")).width * 80.0 / 120.0
  tab.point_at(css(".heads"), x, 20.0)
  tab.pointer_down()
  tab.point_at(css(".heads"), x + 20.0, 20.0)
  expect pin_labels(tab)[3].ends_with("missed")
  tab.point_at(css(".heads"), x + 3.0, 20.0)
  tab.pointer_up()
  expect pin_labels(tab)[3] == "Line on beat 80" and tab.is_disabled("Undo")
}

test "a pin stops at the end of the timeline" {
  tab = hold_line_at(140)
  tab.pointer_up()
  expect pin_labels(tab)[3] == "Line on beat 119, missed"
}

test "a pin can't be dropped on another" {
  tab = hold_line_at(51)
  point_at_beat(tab, 50)
  tab.pointer_up()
  expect pin_labels(tab)[2..4] == ["Cross on beat 50", "Line on beat 51, missed"]
}

test "the beat that a pin came from stays green, since it keeps its rank if it's put back" {
  tab = open_paused()
  start_from(tab, "Valentine")
  tab.click("Heart on beat 0")
  type_beat(tab, "117")
  point_at_beat(tab, 57)
  tab.pointer_down()
  before = green_beats(tab)
  expect before.has(57)

  point_at_beat(tab, 77)
  expect green_beats(tab) == before
  point_at_beat(tab, 57)
  tab.pointer_up()
  expect pin_labels(tab) == ["Heart on beat 117, missed", "Line on beat 57"]
}

test "a pin that's dragged to a green beat is met there, ahead of a missed one" {
  tab = open_with_missed_wave()
  pin_on(tab, "Cross", 60)
  expect green_beats(tab).has(45)
  point_at_beat(tab, 60)
  tab.pointer_down()
  point_at_beat(tab, 45)
  expect text_of(tab, ".miss-count") == "27"
  tab.pointer_up()
  expect pin_labels(tab) == ["Line on beat 0", "Wave on beat 30, missed", "Cross on beat 45"]
}

test "Escape puts a dragged pin back, and other keys leave it alone" {
  tab = hold_line_at(65)
  tab.press("delete")
  tab.press("escape")
  point_at_beat(tab, 60)
  tab.pointer_up()
  expect pin_labels(tab)[3] == "Line on beat 80"
}

test "a whole drag is one step to undo, and an undo in the middle of one ends it" {
  tab = hold_line_at(70)
  point_at_beat(tab, 65)
  tab.pointer_up()
  tab.pointer_down()
  point_at_beat(tab, 60)
  tab.press("ctrl+z")
  point_at_beat(tab, 58)
  tab.pointer_up()
  expect pin_labels(tab)[3] == "Line on beat 80" and tab.is_disabled("Undo")
}

test "a finger drags a pin too" {
  tab = open_paused()
  width = tab.bounding_box(css(".heads")).width
  tab.finger_down(css(".heads"), width * 80.0 / 120.0, 20.0)
  tab.finger_move(css(".heads"), width * 70.0 / 120.0, 60.0)
  tab.finger_up()
  tab.reload()
  expect pin_labels(tab)[3] == "Line on beat 70, missed"
}
