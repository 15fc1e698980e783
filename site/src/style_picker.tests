import test_tabs { css }
import ./helpers { hoop_angles, number_in, open_paused }

const outermost = ".stage .hoop:last-of-type"

test "the style changes the drawing, and not the motion" with test_tabs {
  tab = open_paused()
  tab.type("Playhead", "81")
  expect (tab.attribute(css(".stage .thread"), "points") else "").ends_with(" 440,0")
  tab.click("Thread")
  expect tab.count(css(".stage .thread")) == 0

  tab.click("Petals")
  expect hoop_angles(tab) == [3, 6, 9, 12, 15, 18] and number_in(tab, outermost, "r") == 170.0
  tab.click("Rows")
  expect (number_in(tab, outermost, "cx"), number_in(tab, outermost, "cy")) == (440.0, 435.0)
  tab.click("Glacier")
  expect tab.attribute(css(outermost), "stroke") == "hsl(235 90% 68%)"
}
