// README.md's "Your first loop", step by step. Change the two together.
import test_tabs { css }
import ./helpers { ask_for_fit, open_paused, pin_on, start_from, text_of }

test "a first loop is pinned, missed, fitted and downloaded as README.md shows" with test_tabs {
  set_time_limit(120s)
  tab = open_paused()
  start_from(tab, "Empty timeline")
  pin_on(tab, "Wave", 0)
  expect text_of(tab, ".verdict") == "Met by all 30 hoops"
  pin_on(tab, "Three-armed star", 40)
  expect text_of(tab, ".verdict strong") == "Missed by 21 of 30 hoops, by up to 27°"
  expect tab.count(css(".misses circle")) == 21
  pin_on(tab, "Spiral", 80)
  expect text_of(tab, ".tally") == "2 of 3 pins missed"

  expect ask_for_fit(tab) == [
    "Three-armed star on beat 40 moves to 39 and has its arms dealt",
    "Spiral on beat 80 moves to 83",
    "Top speed rises from 36 to 60 turns",
    "Tolerance rises from 5° to 7°",
  ]
  tab.click("Accept")
  expect text_of(tab, ".tally") == "Every pin is met"
  expect text_of(tab, ".pinned") == "Pinned: Wave|Pinned: Three-armed star|Pinned: Spiral"

  tab.click("Download animated loop")
  tab.click("Download sheet")
  expect tab.downloads().map(file => file.name) == ["hoops-loop.svg", "hoops-contact-sheet.svg"]
}
