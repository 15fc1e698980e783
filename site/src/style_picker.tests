import test_tabs { css }
import ./helpers { hoop_angles, number_in, open_paused, pin_on, start_from }

const outermost = ".stage .hoop:last-of-type"

test "the style changes the drawing, and not the motion" with test_tabs {
  tab = open_paused()
  tab.type("Playhead", "81")
  expect (tab.attribute(css(".stage .thread"), "points") else "").ends_with(" 440,0")
  tab.click("Thread")
  expect tab.count(css(".stage .thread")) == 0

  tab.click("Petals")
  expect hoop_angles(tab) == [3, 6, 9, 12, 15, 18] and number_in(tab, outermost, "r") == 170.0
  tab.click("Rows")
  expect (number_in(tab, outermost, "cx"), number_in(tab, outermost, "cy")) == (440.0, 435.0)
  tab.click("Glacier")
  expect tab.attribute(css(outermost), "stroke") == "hsl(235 90% 68%)"
}

test "in Rows, half of a bar's hoops are white and none of a line's, in every picture"
    with test_tabs {
  tab = open_paused()
  start_from(tab, "Empty timeline")
  tab.click("Rows")
  white = ".hoop[stroke$=' 100%)']"
  for at, (name, beat, far) in [("Line", 0, 0), ("Bar", 60, 15)] {
    pin_on(tab, name, beat)
    for picture in [
      ".stage",
      ".pin:nth-of-type({at + 1})",
      ".frame:nth-of-type({at + 1})",
      "[aria-label='Pin {name}']",
    ] {
      expect (tab.count(css("{picture} .hoop")), tab.count(css("{picture} {white}"))) == (30, far)
    }
  }
}
