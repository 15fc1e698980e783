import test_tabs { BrowserTab, css, open_tab, wait }
import ./design { Design }
import ./examples { Example }
import ./helpers {
  ask_for_fit, hoop_angles, motions_in, open_design, open_paused, pin_labels, start_from, text_of,
}
import ./formations { Formation }
import ./limits { Limits, Tolerance }
import ./motion { Beat }
import ./pins { Pin, Pins }
import ./plan { plan_motions }
import ./ranking { Ranked }

with test_tabs

fn frames_on(tab: BrowserTab) -> List<Text> {
  List.filled_by(tab.count(css(".frame")), i => {
    [when, figure, order, pinned] = ["when", "figure", "order", "pinned"].map(
      part => text_of(tab, ".frame:nth-of-type({i + 1}) .{part}")
    ) else panic("four")
    "{when}: {figure}, {order}" + if pinned.is_empty() { "" } else { ", {pinned}" }
  })
}

fn beats_of(frames: [Text]) -> List<Text> { frames.map(it => "{it.split(' ').list()[1]}") }

// The download's captions, in the same words as `frames_on` gives the page's.
fn downloaded_frames(tab: BrowserTab) -> List<Text> {
  tab.click("Download sheet")
  sheet = tab.downloads().last() else panic("there's no file")
  sheet.text().split_text("<g transform").list()[1..].map(cell => {
    lines = cell.split_text("<text").list()[1..].map(it => "{it.cut('<').0.cut('>').1 else ""}")
    (when, order) = lines[1].cut_text(" s · ")
    (["{when} s: {lines[0]}", "{order else ""}"] + lines[2..]).join(", ")
  })
}

// The music box has its line on beat 80, and n straight arms at each nth of a loop from there. A
// beat to either side, the arms bend by 3° a hoop, which costs n thirtieths of the order.
test "the music box's sheet has each star, each spiral and each pin" {
  tab = open_paused()
  expect frames_on(tab) == [
    "Beat 0 · 0.0 s: 3 straight arms, 100% order, Pinned: Three-armed star",
    "Beat 1 · 0.5 s: 3 spiral arms, 90% order",
    "Beat 7 · 3.5 s: 5 spiral arms, 83% order",
    "Beat 19 · 9.5 s: 2 spiral arms, 93% order",
    "Beat 20 · 10.0 s: 2 straight arms, 100% order",
    "Beat 22 · 11.0 s: 2 spiral arms, 86% order, Pinned: Galaxy",
    "Beat 49 · 24.5 s: 4 spiral arms, 86% order",
    "Beat 50 · 25.0 s: 4 straight arms, 100% order, Pinned: Cross",
    "Beat 59 · 29.5 s: 6 spiral arms, 80% order",
    "Beat 60 · 30.0 s: 6 straight arms, 100% order",
    "Beat 79 · 39.5 s: 1 spiral arm, 96% order",
    "Beat 80 · 40.0 s: 1 straight arm, 100% order, Pinned: Line",
    "Beat 104 · 52.0 s: 5 straight arms, 100% order, Pinned: Five-armed star",
  ]
  expect downloaded_frames(tab) == frames_on(tab)
}

test "a frame shows its beat, and pressing it puts that on the stage" {
  tab = open_tab("/")
  expect hoop_angles(tab, ".frame:nth-of-type(2)") == [123, 246, 9, 132, 255, 18]
  tab.click(css(".frame:nth-of-type(2)"))
  expect hoop_angles(tab) == [123, 246, 9, 132, 255, 18] and tab.is_visible("Play")
}

fn open_with_cross_between_beats() -> BrowserTab {
  pins = Pins.from([
    Pin { id: 0, formation: :line, beat: 0 },
    Pin { id: 1, formation: :spiral, beat: 1 },
  ])
  limits = Limits { fastest: 48, direction: :either, tolerance: 0 }
  open_design(Design { pins, hoops: 12, limits })
}

test "the sheet and its download have a perfect moment that falls between beats" {
  tab = open_with_cross_between_beats()
  expect frames_on(tab) == [
    "Beat 0 · 0.0 s: 1 straight arm, 100% order, Pinned: Line",
    "Beat 1 · 0.5 s: 1 spiral arm, 86% order, Pinned: Spiral",
    "Beat 5 · 2.5 s: 6 straight arms, 100% order",
    "Beat 6 · 3.0 s: 5 straight arms, 100% order",
    "Beat 7.5 · 3.8 s: 4 straight arms, 100% order",
    "Beat 10 · 5.0 s: 3 straight arms, 100% order",
    "Beat 15 · 7.5 s: 2 straight arms, 100% order",
  ]
  expect downloaded_frames(tab) == frames_on(tab)
}

test "pressing a frame between beats stops the stage exactly there" {
  tab = open_with_cross_between_beats()
  tab.click("Play")
  tab.click(css(".frame", showing: "Beat 7.5"))
  wait(1s)
  expect hoop_angles(tab) == [90, 180, 270, 0, 90, 180]
  expect hoop_angles(tab, ".frame:nth-of-type(5)") == hoop_angles(tab)
  expect text_of(tab, ".clock") == "Beat 7.5 · 3.8 s"
  tab.click("Play")
  wait(400ms)
  expect text_of(tab, ".clock") == "Beat 8 · 4.0 s"
}

test "with nothing pinned, the hoops stay in one line" {
  tab = open_paused()
  start_from(tab, "Empty timeline")
  expect text_of(tab, ".figure") == "1 straight arm"
}

test "a bar with one stray hoop has two arms" {
  pins = Pins.from([
    Pin { id: 0, formation: :cross, beat: 0 },
    Pin { id: 1, formation: :serpent, beat: 89 },
  ])
  tab = open_design(Design { ..Example.empty.design(), pins })
  expect frames_on(tab).filter(it => it.starts_with("Beat 90 "))
    == ["Beat 90 · 45.0 s: 2 straight arms, 88% order"]
}

test "a loop with no orderly beat still has a sheet, of its met pin" {
  pins = Pins.from([
    Pin { id: 0, formation: :snowflake, beat: 0 },
    Pin { id: 1, formation: :galaxy, beat: 1 },
  ])
  tab = open_design(Design { pins, limits: Limits { tolerance: 12 } })
  expect pin_labels(tab) == ["Snowflake on beat 0", "Galaxy on beat 1, missed"]
  expect frames_on(tab) == ["Beat 0 · 0.0 s: 6 straight arms, 41% order, Pinned: Snowflake"]
  expect downloaded_frames(tab) == frames_on(tab)
}

// Picking a formation on the page may mirror it, so these pins are set directly.
fn open_unmirrored(pins: [(Formation, Beat)], tolerance: Tolerance = 5) -> BrowserTab {
  var design = Example.empty.design()
  design.limits.tolerance = tolerance
  for id, (formation, beat) in pins {
    design = Ranked(design).with_pin(Pin { id, formation, beat }) else panic("the beat is taken")
  }

  open_design(design)
}

test "a blurred Snowflake has six straight arms, and leaves its old name to another moment" {
  tab = open_unmirrored([(:snowflake, 0), (:line, 59)], tolerance: 10)
  frames = frames_on(tab)
  expect frames[0] == "Beat 0 · 0.0 s: 6 straight arms, 32% order, Pinned: Snowflake"
  expect beats_of(frames) == ["0", "2.8", "10.8", "18.8", "20.2", "59", "61.6", "67.1", "118.8"]
  expect frames[5] == "Beat 59 · 29.5 s: 1 straight arm, 87% order, Pinned: Line"
  expect frames[7] == "Beat 67.1 · 33.5 s: 1 curved arm, 75% order"
  expect downloaded_frames(tab) == frames
}

fn open_fitted(pins: [(Formation, Beat)]) -> BrowserTab {
  tab = open_unmirrored(pins)
  _ = ask_for_fit(tab)
  tab.click("Accept")
  tab
}

test "Snowflakes that a fit has dealt and blurred have six straight arms" {
  set_time_limit(120s)
  tab = open_fitted([(:wave, 62), (:snowflake, 28), (:spiral, 18), (:snowflake, 81)])
  frames = frames_on(tab)
  expect frames.filter(it => it.ends_with("Snowflake")) == [
    "Beat 26 · 13.0 s: 6 straight arms, 53% order, Pinned: Snowflake",
    "Beat 78 · 39.0 s: 6 straight arms, 53% order, Pinned: Snowflake",
  ]
  expect frames.size == 9 and downloaded_frames(tab) == frames
}

test "a met pin's figure isn't shown again at a moment that's no better" {
  set_time_limit(120s)
  tab = open_fitted([(:wave, 0), (:five_star, 30), (:snowflake, 60), (:cross, 90)])
  frames = frames_on(tab)
  expect frames.has("Beat 60 · 30.0 s: 6 straight arms, 94% order, Pinned: Snowflake")
  expect frames.size == 11 and not frames.any(it => it.starts_with("Beat 0 "))
}

test "a moment with no pin is still named by how its hoops lie" {
  expect frames_on(open_unmirrored([(:cross, 51), (:galaxy, 53)])) == [
    "Beat 1.6 · 0.8 s: 6 curved arms, 78% order",
    "Beat 2.5 · 1.3 s: 5 curved arms, 75% order",
    "Beat 4.2 · 2.1 s: 5 spiral arms, 79% order",
    "Beat 11.6 · 5.8 s: 3 curved arms, 89% order",
    "Beat 20.9 · 10.4 s: 2 curved arms, 90% order",
    "Beat 21 · 10.5 s: 3 straight arms, 86% order",
    "Beat 48.8 · 24.4 s: 1 curved arm, 90% order",
    "Beat 51 · 25.5 s: 4 straight arms, 86% order, Pinned: Cross",
    "Beat 53 · 26.5 s: 2 spiral arms, 86% order, Pinned: Galaxy",
    "Beat 57.3 · 28.6 s: 1 spiral arm, 79% order",
  ]
}

test "a pin loses its mark, and any frame of its own, once it's missed" {
  tab = open_paused()
  for label in ["Galaxy on beat 22", "Line on beat 80"] {
    tab.click(label)
    tab.click("Turn right")
  }

  expect text_of(tab, ".pinned") == "Pinned: Three-armed star|Pinned: Cross|Pinned: Five-armed star"
  expect frames_on(tab).has("Beat 80 · 40.0 s: 1 straight arm, 100% order")
  expect not frames_on(tab).any(it => it.starts_with("Beat 22 "))
}

test "the downloads hold what the page shows" {
  tab = open_paused()
  tab.click("Download sheet")
  tab.click("Download animated loop")
  [sheet, animation] = tab.downloads() else panic("there should be two files")
  expect (sheet.name, animation.name) == ("hoops-contact-sheet.svg", "hoops-loop.svg")
  expect animation.text().split_text("<circle").list().size == 1 + 30

  cells = sheet.text().split_text("<g transform").list().map(cell => "{cell}")
  expect cells.size == 1 + 13
  expect cells[2].contains(">3 spiral arms<") and cells[2].contains(">Beat 1 · 0.5 s · 90% order<")
  expect cells[2].contains("<circle cx='440' cy='0' r='40'")
}

fn download_both(tab: BrowserTab) -> List<Text> {
  tab.click("Download sheet")
  tab.click("Download animated loop")
  files = tab.downloads()
  files[files.size - 2..].map(file => file.text())
}

test "the sheet, the table and the downloads show nothing of an offer until it's accepted" {
  set_time_limit(120s)
  tab = open_unmirrored([(:line, 0), (:cross, 60)])
  (frames, motions, files) = (frames_on(tab), motions_in(tab), download_both(tab))
  expect beats_of(frames) == ["0", "4", "56", "60"]

  tab.click("Show only the stage")
  expect not tab.is_visible("Play")
  expect ask_for_fit(tab) == ["Cross on beat 60 moves to 59"] and tab.is_visible("Play")
  expect frames_on(tab) == frames and motions_in(tab) == motions
  expect download_both(tab) == files and tab.downloads().size == 4

  tab.click("Accept")
  expect beats_of(frames_on(tab)) == ["0", "19.3", "39.3", "59", "115.6", "117.8"]
}

test "the downloaded loop is that of the design that's open" {
  tab = open_paused()
  start_from(tab, "Valentine")
  tab.click("Download animated loop")
  design = Example.valentine.design()
  expect tab.downloads()[0].text() == loop_svg(design, plan_motions(design))
}
