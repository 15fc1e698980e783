// The keys of the pin that has the focus.
import test_tabs { css }
import ./helpers { open_paused, pin_labels }

with test_tabs

test "the keys move a pin past others and round the loop, and remove it" {
  tab = open_paused()
  tab.press_in("Three-armed star on beat 0", "left")
  expect pin_labels(tab)[0] == "Three-armed star on beat 119, missed"
  tab.press("right")
  tab.focus("Line on beat 80")
  for _ in 0..3 { tab.press("shift+left") }
  expect pin_labels(tab)[3] == "Line on beat 40, missed"
  tab.press("delete")
  expect pin_labels(tab).size == 4 and tab.count(css(".pin.missed")) == 0
}

test "the browser's Back key doesn't move the pin that has the focus" {
  tab = open_paused()
  tab.press_in("Line on beat 80", "alt+left")
  expect pin_labels(tab)[3] == "Line on beat 80"
}

test "a pin's keys do nothing while Alt, Ctrl or Cmd is held" {
  tab = open_paused()
  tab.focus("Line on beat 80")
  for held in ["alt", "ctrl", "meta", "ctrl+shift"] {
    for key in ["left", "right", "delete", "backspace"] { tab.press("{held}+{key}") }
  }

  expect pin_labels(tab)[3] == "Line on beat 80" and tab.is_disabled("Undo")
}
