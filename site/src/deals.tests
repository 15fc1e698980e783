import test_tabs { BrowserTab, css }
import ./design { Design }
import ./helpers {
  green_beats, hoop_angles, open_design, open_with_dealt_star, pin_labels, text_of, type_beat,
}
import ./pins { Pin, Pins }
import ./samples { deal_in_pairs }

test "an arm may wait for all but one of twice as many hoops as there are arms" {
  expect Deal.of(2, [1, 0, 0, 0, 1, 1, 1, 0]) is not none
  expect Deal.of(3, [2, 0, 1, 0, 1, 0, 2, 1]) is not none
  expect Deal.of(3, [2, 0, 1, 0, 1, 0, 1, 2]) is none
}

test "an arm can be thin at either end" {
  expect Deal.of(2, [0, 0, 0, 0, 1, 0, 1, 0]) is none
  expect Deal.of(2, [0, 1, 0, 1, 0, 0, 0, 0]) is none
}

test "a deal needs several arms, and uses no others" {
  expect Deal.of(1, [0, 0, 0, 0]) is none
  expect Deal.of(2, [0, 1, 2, 0]) is none
}

// The hoops go on the spiral arms in pairs. Their usual places are 123°, 246°, 9°, 132° and so on.
fn open_with_dealt_pinwheel() -> BrowserTab {
  pins = Pins.from([
    Pin { id: 0, formation: :pinwheel, beat: 0, deal: deal_in_pairs(3, 30) },
    Pin { id: 1, formation: :line, beat: 40 },
  ])
  tab = open_design(Design { pins })
  tab.click(css(".pin:first-of-type"))
  tab
}

test "a deal stays with its pin when that's moved, turned, mirrored or reloaded" with test_tabs {
  tab = open_with_dealt_pinwheel()
  expect tab.count(css(".mark.dealt")) == 1
  tab.press_in(css(".pin:last-of-type"), "delete")
  tab.click("Pinwheel on beat 0, arms dealt")
  expect hoop_angles(tab) == [3, 6, 129, 132, 255, 258]
  expect hoop_angles(tab, ".pin") == hoop_angles(tab)
  type_beat(tab, "7")
  tab.click("Turn right")
  expect hoop_angles(tab) == [33, 36, 159, 162, 285, 288]
  tab.click("Mirror")
  tab.reload()
  tab.click("Pinwheel on beat 7, arms dealt")
  expect hoop_angles(tab) == [27, 24, 261, 258, 135, 132]

  tab.click("Usual arms")
  expect pin_labels(tab) == ["Pinwheel on beat 7"] and not tab.is_visible("Usual arms")
  expect hoop_angles(tab) == [267, 144, 21, 258, 135, 12] and tab.count(css(".mark.dealt")) == 0
}

test "a slide of the hoops takes deals off only if it ends on another number" with test_tabs {
  tab = open_with_dealt_pinwheel()
  tab.click(css(".pin:last-of-type"))
  dealt = green_beats(tab)
  tab.click("Motion")
  middle = tab.bounding_box("Hoops").width / 2.0
  tab.point_at("Hoops", middle, 8.0)
  tab.pointer_down()
  tab.point_at("Hoops", 2.0, 8.0)
  expect tab.count(css(".mark.dealt")) == 0
  sliding = green_beats(tab)
  tab.point_at("Hoops", middle, 8.0)
  tab.pointer_up()
  expect tab.count(css(".mark.dealt")) == 1 and not text_of(tab, ".toast").contains("deal")

  tab.type("Hoops", "12")
  expect tab.count(css(".mark.dealt")) == 0 and text_of(tab, ".toast").contains("every deal is off")
  expect green_beats(tab) == sliding and sliding != dealt
}

test "Usual arms takes a deal off, and so does another number of hoops" with test_tabs {
  tab = open_with_dealt_star()
  tab.click("Usual arms")
  expect pin_labels(tab)
    == ["Wave on beat 0", "Three-armed star on beat 39, missed", "Spiral on beat 83"]
  expect text_of(tab, ".miss-count") == "11"

  tab.click("Undo")
  tab.click("Motion")
  tab.type("Hoops", "24")
  expect text_of(tab, ".toast").contains("every deal is off")
  expect pin_labels(tab)
    == ["Wave on beat 0", "Three-armed star on beat 39", "Spiral on beat 83, missed"]
  expect text_of(tab, ".miss-count") == "6"

  tab.click("Undo")
  expect text_of(tab, ".tally") == "Every pin is met" and tab.value("Hoops") == "30"
}
