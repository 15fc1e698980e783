// Typing a pin's beat, and what becomes of the typing when something else is pressed.
import random
import test_tabs { BrowserTab, css, role }
import ./helpers {
  ask_for_fit, open_paused, open_with, open_with_early_line, pin_labels, text_of, type_beat,
}

with test_tabs

test "a beat that's taken, or isn't one, is refused in words" {
  tab = open_paused()
  before = pin_labels(tab)
  tab.click("Line on beat 80")
  type_beat(tab, "50")
  expect text_of(tab, ".inspector .danger") == "Beat 50 already has a pin."
  for typed in ["120", "-1", "2.5", ""] {
    type_beat(tab, typed)
    expect text_of(tab, ".inspector .danger") == "Choose a whole beat from 0 to 119."
  }

  expect pin_labels(tab) == before and tab.value("Beat") == "80"
  tab.click("Cross on beat 50")
  expect text_of(tab, ".inspector .danger") == "" and tab.value("Beat") == "50"
}

test "a refusal shows until the pin changes" {
  tab = open_paused()
  tab.click("Line on beat 80")
  type_beat(tab, "50")
  tab.click("Rows")
  expect text_of(tab, ".inspector .danger") == "Beat 50 already has a pin."
  tab.click("Mirror")
  expect text_of(tab, ".inspector .danger") == ""
}

test "a beat can be typed a key at a time, and Ctrl+Z takes back even what isn't a number" {
  tab = open_paused()
  tab.click("Line on beat 80")
  type_beat(tab, "70")
  for key in ["ctrl+a", "2", ".", "5", "enter"] { tab.press(key) }
  expect text_of(tab, ".inspector .danger") == "Choose a whole beat from 0 to 119."
  for key in ["ctrl+a", "-", "ctrl+z"] { tab.press(key) }
  expect tab.value("Beat") == "70" and pin_labels(tab)[3] == "Line on beat 70, missed"
  for key in ["ctrl+a", "1", "1", "5", "enter"] { tab.press(key) }
  expect pin_labels(tab)[3] == "Line on beat 115, missed"
}

test "Ctrl+Z after entering a beat moves the pin back at once" {
  tab = open_paused()
  tab.click("Line on beat 80")
  type_beat(tab, "70")
  tab.press("ctrl+z")
  expect pin_labels(tab)[3] == "Line on beat 80" and tab.value("Beat") == "80"
  expect text_of(tab, ".tally") == "Every pin is met"
  tab.press("tab")
  expect pin_labels(tab)[3] == "Line on beat 80" and tab.is_disabled("Undo")
  tab.click("Redo")
  expect pin_labels(tab)[3] == "Line on beat 70, missed"
}

test "Ctrl+Z with nothing typed can remove the field's own pin, and Ctrl+Shift+Z brings it back" {
  tab = open_paused()
  tab.click("Pin Spiral")
  tab.press_in("Beat", "ctrl+z")
  expect pin_labels(tab).size == 5 and tab.is_visible("How it works")
  tab.press("ctrl+shift+z")
  expect tab.attribute(css(".pin[aria-pressed=true]"), "aria-label") == "Spiral on beat 84"
  expect tab.is_disabled("Redo")
}

type FieldStep = type_free_beat | type_taken_beat | enter | leave | step_up | undo_key | redo_key

// The Line's beats, with the one that it's on last, and what's in its field.
data FieldModel {
  beats: List<Int> = [80],
  undone: List<Int> = [],
  typed: Int? = none,
  taken_back: Int? = none,
}

fn FieldModel.beat(self) -> Int { @beats[@beats.size - 1] }

fn FieldModel.enter(edit self) {
  @taken_back = none
  beat = @typed.take() else return
  if beat == @beat() or [0, 22, 50, 104].has(beat) { return }
  @beats.push(beat)
  @undone.clear()
}

fn take_step(tab: BrowserTab, edit model: FieldModel, step: FieldStep, free_beat: Int) {
  match step {
    :type_free_beat | :type_taken_beat => {
      beat = if step == :type_free_beat { free_beat } else { 22 }
      tab.type("Beat", "{beat}")
      (model.typed, model.taken_back) = (beat, none)
    }
    :enter => {
      tab.press("enter")
      model.enter()
    }
    :leave => {
      tab.press("tab")
      tab.focus("Beat")
      model.enter()
    }
    :step_up => {
      tab.press("up")
      model.typed = (model.typed else model.beat()) + 1
      model.enter()
    }
    :undo_key => {
      tab.press("ctrl+z")
      model.taken_back = model.typed.take()
      if model.taken_back is none and model.beats.size > 1 {
        model.undone.push(model.beats.remove(model.beats.size - 1))
      }
    }
    :redo_key => {
      tab.press("ctrl+shift+z")
      if model.taken_back is not none { model.typed = model.taken_back.take() }
      if model.typed is none and model.undone.pop() is some(beat) { model.beats.push(beat) }
    }
  }
}

test "in the Beat field, the undo keys take back typing, or else do just what Undo and Redo do" {
  set_time_limit(120s)
  var rng = random.new(each(1, 2, 3)), model = FieldModel {}
  tab = open_paused()
  tab.click("Line on beat 80")
  tab.focus("Beat")
  steps = FieldStep.all[..] + [FieldStep.undo_key, :undo_key, :redo_key, :type_free_beat]
  for _ in 0..70 {
    take_step(tab, edit model, steps[rng.below(steps.size)], 78 + rng.below(4))
    expect tab.attribute(css(".pin[aria-pressed=true]"), "aria-label")?.replace(", missed", "")
      == "Line on beat {model.beat()}"
    expect tab.value("Beat") == "{model.typed else model.beat()}"
    expect tab.is_enabled("Undo") == (model.beats.size > 1)
    expect tab.is_disabled("Redo") == model.undone.is_empty()
  }
}

test "a beat that's typed is kept when another pin is pressed" {
  tab = open_paused()
  tab.click("Line on beat 80")
  tab.type("Beat", "70")
  tab.click("Cross on beat 50")
  expect pin_labels(tab)[3] == "Line on beat 70, missed"
  expect text_of(tab, ".inspector h2") == "Cross" and tab.value("Beat") == "50"
}

test "a beat that's typed is kept, whatever is pressed next" {
  set_time_limit(120s)
  is_finger = each(false, true)
  tab = open_paused()
  for next in [
    "Cross on beat 50", "Line on beat 80", "Pin Spiral", "Motion", "Playhead", "Rings", "Mirror",
    css(".frame:first-child"),
  ] {
    tab.click("Line on beat 80")
    tab.type("Beat", "70")
    if is_finger {
      tab.finger_down(next, 10.0, 10.0)
      tab.finger_up()
    } else {
      tab.click(next)
    }

    // A finger on a slider leaves the focus in the field, where the beat is still waiting.
    if is_finger and next == "Playhead" { tab.press("enter") }
    expect pin_labels(tab)[3] == "Line on beat 70, missed"
    while tab.is_enabled("Undo") { tab.click("Undo") }
  }
}

test "a typed beat and the Mirror that's pressed next both count, as two steps to undo" {
  tab = open_paused()
  tab.click("Line on beat 80")
  tab.type("Beat", "70")
  tab.click("Mirror")
  expect pin_labels(tab)[3] == "Line on beat 70, missed"
  expect tab.attribute("Mirror", "aria-pressed") == "true"
  tab.click("Undo")
  expect pin_labels(tab)[3] == "Line on beat 70, missed"
  expect tab.attribute("Mirror", "aria-pressed") == "false"
  tab.click("Undo")
  expect pin_labels(tab)[3] == "Line on beat 80"
}

test "a beat that's still being typed is kept when a formation is chosen" {
  tab = open_with([("Line", 0)])
  tab.type("Beat", "70")
  if each(false, true) { tab.tap("Formation") } else { tab.click("Formation") }
  tab.click(role(:option, "Bar"))
  expect pin_labels(tab) == ["Bar on beat 70"]
}

test "a beat that's still being typed counts in the fit" {
  tab = open_with_early_line()
  tab.type("Beat", "82")
  expect ask_for_fit(tab) == ["Line on beat 82 moves to 80"]
}

// The Line has 70 in its Beat field, and no Enter has been pressed.
fn open_with_typed_beat() -> BrowserTab {
  tab = open_paused()
  tab.resize(1400, 900)
  tab.click("Line on beat 80")
  tab.type("Beat", "70")
  tab
}

fn drag_right(tab: BrowserTab, label: Str, pixels: F64) {
  x = tab.bounding_box(label).x - tab.bounding_box(css(".heads")).x + 20.0
  tab.point_at(css(".heads"), x, 20.0)
  tab.pointer_down()
  tab.point_at(css(".heads"), x + pixels, 20.0)
  tab.pointer_up()
}

test "a drag straight after typing a beat moves its pin, and those are two steps to undo" {
  tab = open_with_typed_beat()
  drag_right(tab, "Galaxy on beat 22", 50.0)
  expect (pin_labels(tab)[1], pin_labels(tab)[3])
    == ("Galaxy on beat 28, missed", "Line on beat 70, missed")
  tab.click("Undo")
  expect (pin_labels(tab)[1], pin_labels(tab)[3])
    == ("Galaxy on beat 22", "Line on beat 70, missed")
  tab.click("Undo")
  expect pin_labels(tab)[3] == "Line on beat 80" and tab.is_disabled("Undo")
}

test "the pin whose beat was typed is dragged from where it was drawn" {
  tab = open_with_typed_beat()
  drag_right(tab, "Line on beat 80", 50.0)
  expect pin_labels(tab)[3] == "Line on beat 86, missed"
  tab.click("Undo")
  expect pin_labels(tab)[3] == "Line on beat 70, missed"
}

type Gesture = shake | drag | drag_and_return | canceled_drag

// Presses on a beat, with the mouse or a finger. A drag goes six beats to the right.
fn make_gesture(tab: BrowserTab, gesture: Gesture, from: Int, is_finger: Bool) {
  heads = css(".heads")
  pixels_per_beat = tab.bounding_box(heads).width / 120.0
  start = F64(from) * pixels_per_beat
  if is_finger {
    tab.finger_down(heads, start, 20.0)
  } else {
    tab.point_at(heads, start, 20.0)
    tab.pointer_down()
  }

  var path: List<F64> = [start + 2.0]
  if gesture != :shake { path.push(start + 6.0 * pixels_per_beat) }
  if gesture == :drag_and_return { path.push(start) }
  for x in path {
    if is_finger { tab.finger_move(heads, x, 20.0) } else { tab.point_at(heads, x, 20.0) }
  }

  // A finger gives the pin no focus, so it's the browser that cancels its drag, and not Escape.
  if gesture == :canceled_drag and is_finger { return tab.cancel_touch() }
  if gesture == :canceled_drag { tab.press("escape") }
  if is_finger { tab.finger_up() } else { tab.pointer_up() }
}

// The beats of the music box's Galaxy and Line.
fn galaxy_and_line(tab: BrowserTab) -> List<Int> {
  labels = pin_labels(tab)
  [labels[1], labels[3]].map(it => it.cut(',').0.cut_last(' ').1?.to_int() else panic("no beat"))
}

test "whatever was typed takes effect first, and any gesture on a pin is then a step of its own" {
  set_time_limit(120s)
  is_finger = each(false, true)
  held = each(0, 1)
  tab = open_paused()
  tab.resize(1400, 900)
  drawn = galaxy_and_line(tab)

  // Beat 50 is taken.
  for (typed, line_beat) in [("70", 70), ("50", 80)] {
    for gesture in Gesture.all {
      tab.click("Line on beat 80")
      tab.type("Beat", typed)
      make_gesture(tab, gesture, drawn[held], is_finger)

      entered: List<Int> = [drawn[0], line_beat]
      var ended = entered
      if gesture == :drag { ended[held] = drawn[held] + 6 }
      if gesture == :drag_and_return { ended[held] = drawn[held] }
      expect galaxy_and_line(tab) == ended
      expect text_of(tab, ".clock").starts_with("Beat {ended[held]} ")
      for (after, before) in [(ended, entered), (entered, drawn)] {
        if after != before { tab.click("Undo") }
        expect galaxy_and_line(tab) == before
      }

      expect tab.is_disabled("Undo")
    }
  }
}
