// What counts as one step to undo.
import test_tabs
import ./helpers { open_paused, pin_labels, start_from }

with test_tabs

test "changes are undone and redone one at a time, by button or by key" {
  tab = open_paused()
  expect tab.is_disabled("Undo")
  tab.click("Pin Spiral")
  start_from(tab, "Empty timeline")
  expect pin_labels(tab).size == 0
  tab.click("Undo")
  expect pin_labels(tab).size == 6
  tab.press("ctrl+z")
  expect pin_labels(tab).size == 5 and tab.is_disabled("Undo")
  tab.click("Redo")
  tab.press("ctrl+shift+z")
  expect pin_labels(tab).size == 0 and tab.is_disabled("Redo")
}

test "a whole slide is one step to undo" {
  tab = open_paused()
  tab.click("Motion")
  tab.point_at("Tolerance", 80.0, 8.0)
  tab.pointer_down()
  for x in [150.0, 250.0, 316.0] { tab.point_at("Tolerance", x, 8.0) }
  tab.pointer_up()
  expect tab.value("Tolerance") == "20"
  tab.click("Undo")
  expect tab.value("Tolerance") == "5" and tab.is_disabled("Undo")
}

test "another tab's change arrives, and can't be undone from here" {
  set_time_limit(120s)
  (first, second) = (open_paused(), open_paused())
  first.click("Pin Spiral")
  second.click("Pin Bar")
  expect pin_labels(first).size == 7 and first.is_disabled("Undo")
}
