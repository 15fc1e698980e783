import test_tabs { BrowserTab, css }
import ./helpers {
  green_beats, open_paused, open_with_missed_wave, pin_labels, pin_on, start_from, text_of,
  type_beat,
}

with test_tabs

fn point_at_beat(tab: BrowserTab, beat: Int) {
  width = tab.bounding_box(css(".heads")).width
  tab.point_at(css(".heads"), width * F64(beat) / 120.0, 20.0)
}

// The line is the fourth pin, and begins on beat 80.
fn hold_line_at(beat: Int) -> BrowserTab {
  tab = open_paused()
  point_at_beat(tab, 80)
  tab.pointer_down()
  point_at_beat(tab, beat)
  tab
}

test "a pin follows the pointer until it's let go" {
  tab = hold_line_at(65)
  expect text_of(tab, ".clock") == "Beat 65 · 32.5 s"
  tab.pointer_up()
  point_at_beat(tab, 67)
  expect pin_labels(tab)[3] == "Line on beat 65, missed"
}

test "a hand that shakes as it clicks doesn't move a pin, even on a phone's short timeline" {
  tab = open_paused()
  tab.resize(360, 800)
  tab.point_at("Line on beat 80", 20.0, 20.0)
  tab.pointer_down()
  tab.point_at("Line on beat 80", 23.0, 20.0)
  tab.pointer_up()
  expect text_of(tab, ".clock") == "Beat 80 · 40.0 s" and tab.is_disabled("Undo")
}

test "a pin stops at the end of the timeline" {
  tab = hold_line_at(140)
  tab.pointer_up()
  expect pin_labels(tab)[3] == "Line on beat 119, missed"
}

test "a pin can't be dropped on another" {
  tab = hold_line_at(51)
  point_at_beat(tab, 50)
  tab.pointer_up()
  expect pin_labels(tab)[2..4] == ["Cross on beat 50", "Line on beat 51, missed"]
}

test "the beat that a pin came from stays green, since it keeps its rank if it's put back" {
  tab = open_paused()
  start_from(tab, "Valentine")
  tab.click("Heart on beat 0")
  type_beat(tab, "117")
  point_at_beat(tab, 57)
  tab.pointer_down()
  before = green_beats(tab)
  expect before.has(57)

  point_at_beat(tab, 77)
  expect green_beats(tab) == before
  point_at_beat(tab, 57)
  tab.pointer_up()
  expect pin_labels(tab) == ["Heart on beat 117, missed", "Line on beat 57"]
}

test "a pin that's dragged to a green beat is met there, ahead of a missed one" {
  tab = open_with_missed_wave()
  pin_on(tab, "Cross", 60)
  expect green_beats(tab).has(45)
  point_at_beat(tab, 60)
  tab.pointer_down()
  point_at_beat(tab, 45)
  expect text_of(tab, ".miss-count") == "27"
  tab.pointer_up()
  expect pin_labels(tab) == ["Line on beat 0", "Wave on beat 30, missed", "Cross on beat 45"]
}

test "Escape puts a dragged pin back, and other keys leave it alone" {
  tab = hold_line_at(65)
  tab.press("delete")
  tab.press("escape")
  point_at_beat(tab, 60)
  tab.pointer_up()
  expect pin_labels(tab)[3] == "Line on beat 80"
}

test "the keys move a pin past others and round the loop, and remove it" {
  tab = open_paused()
  tab.press_in("Three-armed star on beat 0", "left")
  expect pin_labels(tab)[0] == "Three-armed star on beat 119, missed"
  tab.press("right")
  tab.focus("Line on beat 80")
  for _ in 0..3 { tab.press("shift+left") }
  expect pin_labels(tab)[3] == "Line on beat 40, missed"
  tab.press("delete")
  expect pin_labels(tab).size == 4 and tab.count(css(".pin.missed")) == 0
}

test "the browser's Back key doesn't move the pin that has the focus" {
  tab = open_paused()
  tab.press_in("Line on beat 80", "alt+left")
  expect pin_labels(tab)[3] == "Line on beat 80"
}

test "a pin's keys do nothing while Alt, Ctrl or Cmd is held" {
  tab = open_paused()
  tab.focus("Line on beat 80")
  for held in ["alt", "ctrl", "meta", "ctrl+shift"] {
    for key in ["left", "right", "delete", "backspace"] { tab.press("{held}+{key}") }
  }

  expect pin_labels(tab)[3] == "Line on beat 80" and tab.is_disabled("Undo")
}

test "a whole drag is one step to undo, and an undo in the middle of one ends it" {
  tab = hold_line_at(70)
  point_at_beat(tab, 65)
  tab.pointer_up()
  tab.pointer_down()
  point_at_beat(tab, 60)
  tab.press("ctrl+z")
  point_at_beat(tab, 58)
  tab.pointer_up()
  expect pin_labels(tab)[3] == "Line on beat 80" and tab.is_disabled("Undo")
}

test "a finger drags a pin too" {
  tab = open_paused()
  width = tab.bounding_box(css(".heads")).width
  tab.finger_down(css(".heads"), width * 80.0 / 120.0, 20.0)
  tab.finger_move(css(".heads"), width * 70.0 / 120.0, 60.0)
  tab.finger_up()
  tab.reload()
  expect pin_labels(tab)[3] == "Line on beat 70, missed"
}

// The Line has 70 in its Beat field, and no Enter has been pressed.
fn open_with_typed_beat() -> BrowserTab {
  tab = open_paused()
  tab.resize(1400, 900)
  tab.click("Line on beat 80")
  tab.type("Beat", "70")
  tab
}

fn drag_right(tab: BrowserTab, label: Str, pixels: F64) {
  x = tab.bounding_box(label).x - tab.bounding_box(css(".heads")).x + 20.0
  tab.point_at(css(".heads"), x, 20.0)
  tab.pointer_down()
  tab.point_at(css(".heads"), x + pixels, 20.0)
  tab.pointer_up()
}

test "a drag straight after typing a beat moves its pin, and those are two steps to undo" {
  tab = open_with_typed_beat()
  drag_right(tab, "Galaxy on beat 22", 50.0)
  expect (pin_labels(tab)[1], pin_labels(tab)[3])
    == ("Galaxy on beat 28, missed", "Line on beat 70, missed")
  tab.click("Undo")
  expect (pin_labels(tab)[1], pin_labels(tab)[3])
    == ("Galaxy on beat 22", "Line on beat 70, missed")
  tab.click("Undo")
  expect pin_labels(tab)[3] == "Line on beat 80" and tab.is_disabled("Undo")
}

test "the pin whose beat was typed is dragged from where it was drawn" {
  tab = open_with_typed_beat()
  drag_right(tab, "Line on beat 80", 50.0)
  expect pin_labels(tab)[3] == "Line on beat 86, missed"
  tab.click("Undo")
  expect pin_labels(tab)[3] == "Line on beat 70, missed"
}

type Gesture = shake | drag | drag_and_return | canceled_drag

// Presses on a beat, with the mouse or a finger. A drag goes six beats to the right.
fn make_gesture(tab: BrowserTab, gesture: Gesture, from: Int, is_finger: Bool) {
  heads = css(".heads")
  pixels_per_beat = tab.bounding_box(heads).width / 120.0
  start = F64(from) * pixels_per_beat
  if is_finger {
    tab.finger_down(heads, start, 20.0)
  } else {
    tab.point_at(heads, start, 20.0)
    tab.pointer_down()
  }

  var path: List<F64> = [start + 2.0]
  if gesture != :shake { path.push(start + 6.0 * pixels_per_beat) }
  if gesture == :drag_and_return { path.push(start) }
  for x in path {
    if is_finger { tab.finger_move(heads, x, 20.0) } else { tab.point_at(heads, x, 20.0) }
  }

  // A finger gives the pin no focus, so it's the browser that cancels its drag, and not Escape.
  if gesture == :canceled_drag and is_finger { return tab.cancel_touch() }
  if gesture == :canceled_drag { tab.press("escape") }
  if is_finger { tab.finger_up() } else { tab.pointer_up() }
}

// The beats of the music box's Galaxy and Line.
fn galaxy_and_line(tab: BrowserTab) -> List<Int> {
  labels = pin_labels(tab)
  [labels[1], labels[3]].map(it => it.cut(',').0.cut_last(' ').1?.to_int() else panic("no beat"))
}

test "whatever was typed takes effect first, and any gesture on a pin is then a step of its own" {
  set_time_limit(120s)
  is_finger = each(false, true)
  held = each(0, 1)
  tab = open_paused()
  tab.resize(1400, 900)
  drawn = galaxy_and_line(tab)

  // Beat 50 is taken.
  for (typed, line_beat) in [("70", 70), ("50", 80)] {
    for gesture in Gesture.all {
      tab.click("Line on beat 80")
      tab.type("Beat", typed)
      make_gesture(tab, gesture, drawn[held], is_finger)

      entered: List<Int> = [drawn[0], line_beat]
      var ended = entered
      if gesture == :drag { ended[held] = drawn[held] + 6 }
      if gesture == :drag_and_return { ended[held] = drawn[held] }
      expect galaxy_and_line(tab) == ended
      expect text_of(tab, ".clock").starts_with("Beat {ended[held]} ")
      for (after, before) in [(ended, entered), (entered, drawn)] {
        if after != before { tab.click("Undo") }
        expect galaxy_and_line(tab) == before
      }

      expect tab.is_disabled("Undo")
    }
  }
}
