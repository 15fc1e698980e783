// The design that's saved in the browser, and what a reload makes of it.
import test_tabs { css }
import ./helpers { open_paused, pin_labels, saved, start_from, text_of }

with test_tabs

test "a design outlasts a reload, with its missed pins" {
  tab = open_paused()
  tab.click("Pin Wave")
  before = pin_labels(tab)
  tab.reload()
  expect pin_labels(tab) == before and text_of(tab, ".tally") == "1 of 6 pins missed"
}

test "a saved design with two pins on one beat is refused" {
  tab = open_paused()
  start_from(tab, "Valentine")
  text = saved(tab)
  tab.store(:local, "design", text.replace(`"beat":57`, `"beat":1`))
  tab.reload()
  expect pin_labels(tab).size == 2 and pin_labels(tab)[1].starts_with("Line on beat 1")
  tab.store(:local, "design", text.replace(`"beat":57`, `"beat":0`))
  tab.reload()
  expect pin_labels(tab).size == 5
}

test "a save that's cut short opens as Music box without a word, and is put aside at the next save" {
  tab = open_paused()
  music_box = pin_labels(tab)
  start_from(tab, "Valentine")
  tab.store(:local, "design", `{"pins":`, is_heard: false)
  tab.reload()
  expect pin_labels(tab) == music_box and tab.count(css(".toast, [role=alert]:not(:empty)")) == 0
  expect tab.stored(:local, "design.unread") is none
  tab.click("Rows")
  expect tab.stored(:local, "design.unread") == `{"pins":`
}

test "a design that was saved before there were deals and locks still opens" {
  text = `{"pins":{"all":[{"id":0,"formation":"line","beat":0,"turn":0,"is_mirrored":false},{"id":1,"formation":"cross","beat":45,"turn":0,"is_mirrored":true}]},"hoops":12}`
  tab = open_paused()
  tab.store(:local, "earlier_loops", `{"all":[` + text.replace("45", "15") + "]}")
  tab.store(:local, "design", text)
  tab.reload()
  expect pin_labels(tab) == ["Line on beat 0", "Cross on beat 45"]

  // Hoop n has to go back 90n° in 45 beats, and a speed of 2 does that for the first.
  expect text_of(tab, "tbody td:nth-child(2)") == "2|4|6|8|2|4|6|8|2|4|6|8"
  start_from(tab, "Line, Cross")
  expect pin_labels(tab) == ["Line on beat 0", "Cross on beat 15"]
}
