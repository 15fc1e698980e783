import test_tabs { BrowserTab, css, open_tab }
import ./design { Design }
import ./examples { Example }
import ./helpers { hoop_angles, open_design, open_paused, start_from, text_of }
import ./limits { Limits }
import ./pins { Pin, Pins }
import ./plan { plan_motions }

with test_tabs

fn frames_on(tab: BrowserTab) -> List<Text> {
  (figures, times, orders) =
    (tab.texts(css(".figure")), tab.texts(css(".when")), tab.texts(css(".order")))
  List.filled_by(figures.size, i => "{times[i]}: {figures[i]}, {orders[i]}")
}

// The music box has its line on beat 80, and n straight arms at each nth of a loop from there. A
// beat to either side, the arms bend by 3° a hoop, which costs n thirtieths of the order.
test "the music box's sheet has each star and each spiral" {
  expect frames_on(open_paused()) == [
    "Beat 0 · 0.0 s: 3 straight arms, 100% order",
    "Beat 1 · 0.5 s: 3 spiral arms, 90% order",
    "Beat 7 · 3.5 s: 5 spiral arms, 83% order",
    "Beat 19 · 9.5 s: 2 spiral arms, 93% order",
    "Beat 20 · 10.0 s: 2 straight arms, 100% order",
    "Beat 49 · 24.5 s: 4 spiral arms, 86% order",
    "Beat 50 · 25.0 s: 4 straight arms, 100% order",
    "Beat 59 · 29.5 s: 6 spiral arms, 80% order",
    "Beat 60 · 30.0 s: 6 straight arms, 100% order",
    "Beat 79 · 39.5 s: 1 spiral arm, 96% order",
    "Beat 80 · 40.0 s: 1 straight arm, 100% order",
    "Beat 104 · 52.0 s: 5 straight arms, 100% order",
  ]
}

test "a frame shows its beat, and pressing it puts that on the stage" {
  tab = open_tab("/")
  expect hoop_angles(tab, ".frame:nth-of-type(2)") == [123, 246, 9, 132, 255, 18]
  tab.click(css(".frame:nth-of-type(2)"))
  expect hoop_angles(tab) == [123, 246, 9, 132, 255, 18] and tab.is_visible("Play")
}

test "with nothing pinned, the hoops stay in one line" {
  tab = open_paused()
  start_from(tab, "Empty timeline")
  expect text_of(tab, ".figure") == "1 straight arm"
}

test "a bar with one stray hoop has two arms" {
  pins = Pins.from([
    Pin { id: 0, formation: :cross, beat: 0 },
    Pin { id: 1, formation: :serpent, beat: 89 },
  ])
  tab = open_design(Design { ..Example.empty.design(), pins })
  expect frames_on(tab).filter(it => it.starts_with("Beat 90 "))
    == ["Beat 90 · 45.0 s: 2 straight arms, 88% order"]
}

test "a loop with no orderly beat says so, and offers no sheet" {
  pins = Pins.from([
    Pin { id: 0, formation: :snowflake, beat: 0 },
    Pin { id: 1, formation: :galaxy, beat: 1 },
  ])
  tab = open_design(Design { pins, limits: Limits { tolerance: 12 } })
  expect tab.count(css(".frame")) == 0 and tab.is_disabled("Download sheet")
  expect tab.is_visible(
    "No beat is orderly enough to show. A tighter tolerance sharpens the figures."
  )
  start_from(tab, "Valentine")
  expect tab.is_enabled("Download sheet") and tab.count(css(".no-frames")) == 0
}

test "the downloads hold what the page shows" {
  tab = open_paused()
  tab.click("Download sheet")
  tab.click("Download animated loop")
  [sheet, animation] = tab.downloads() else panic("there should be two files")
  expect (sheet.name, animation.name) == ("hoops-contact-sheet.svg", "hoops-loop.svg")
  expect animation.text().split_text("<circle").list().size == 1 + 30

  cells = sheet.text().split_text("<g transform").list().map(cell => "{cell}")
  expect cells.size == 1 + 12
  expect cells[2].contains(">3 spiral arms<") and cells[2].contains(">Beat 1 · 0.5 s · 90% order<")
  expect cells[2].contains("<circle cx='440' cy='0' r='40'")
}

test "the downloaded loop is that of the design that's open" {
  tab = open_paused()
  start_from(tab, "Valentine")
  tab.click("Download animated loop")
  design = Example.valentine.design()
  expect tab.downloads()[0].text() == loop_svg(design, plan_motions(design))
}
