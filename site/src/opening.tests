import test_tabs { css, open_tab }
import ./helpers { open_as_friend, open_paused, pin_labels, start_from, text_of }

with test_tabs

test "a link opens the same loop in another browser, once" {
  set_time_limit(120s)
  tab = open_paused()
  start_from(tab, "Valentine")
  friend = open_as_friend(tab)
  expect pin_labels(friend) == ["Heart on beat 0", "Line on beat 57"]
  expect friend.count(css(".stage .hoop")) == 40
  friend.click("Undo")
  friend.reload()
  expect pin_labels(friend).size == 5
}

test "a damaged link says so, and changes nothing" {
  tab = open_tab("/#eyJwaW5z")
  expect tab.is_visible("That link doesn't hold a loop.") and pin_labels(tab).size == 5
}

test "opening the design that's already open rewinds it, and leaves nothing to undo" {
  tab = open_paused()
  tab.type("Playhead", "30")
  start_from(tab, "Music box")
  expect text_of(tab, ".clock") == "Beat 0 · 0.0 s" and tab.is_disabled("Undo")
}
