import codec
import test_tabs { BrowserTab, becomes_true, css, wait }
import ./deals { Deal }
import ./design { Design }
import ./helpers {
  ask_for_fit, hoop_angles, motions_in, open_as_friend, open_design, open_with,
  open_with_early_line, pin_labels, saved, start_from, text_of,
}
import ./limits { Limits }
import ./pins { Pin, Pins }

with test_tabs

const crowded = [("Wave", 0), ("Three-armed star", 40), ("Spiral", 80)]

fn lock(tab: BrowserTab, label: Str) {
  tab.click(label)
  tab.click("Lock")
}

test "a fit that only deals arms lasts through a reload and a link" {
  tab = open_with([("Wave", 0), ("Cross", 37), ("Five-armed star", 79)])
  expect pin_labels(tab)[2] == "Five-armed star on beat 79, missed"
  expect text_of(tab, ".miss-count") == "15"
  expect ask_for_fit(tab)
    == ["Cross on beat 37 has its arms dealt", "Five-armed star on beat 79 has its arms dealt"]
  tab.click("Accept")
  expect text_of(tab, ".tally") == "Every pin is met"
  expect not tab.is_visible("Fit the pins") and tab.count(css(".fit-bar")) == 0

  expect text_of(tab, ".frame:has(.pinned) :is(.figure, .when, .pinned)").ends_with(
    "4 straight arms|Beat 37 · 18.5 s|Pinned: Cross|5 straight arms|Beat 79 · 39.5 s|Pinned: Five-armed star"
  )

  tab.click("Download sheet")
  expect ["4 straight arms", "5 straight arms"].all(it => tab.downloads()[0].text().contains(it))

  (labels, motions) = (pin_labels(tab), motions_in(tab))
  expect motions.count(row => row.ends_with("None")) == 30
  friend = open_as_friend(tab)
  tab.reload()
  for it in [tab, friend] {
    expect pin_labels(it) == labels and motions_in(it) == motions
  }
}

test "the stage plays the offer, and Cancel leaves everything as it was" {
  tab = open_with([("Line", 0), ("Three-armed star", 40), ("Cross", 80)])
  (before, angles) = (saved(tab), hoop_angles(tab))
  expect ask_for_fit(tab) == [
    "Three-armed star on beat 40 has its arms dealt",
    "Cross on beat 80 moves to 79 and has its arms dealt",
  ]
  expect saved(tab) == before and text_of(tab, ".tally") == "Showing the offer"

  tab.click("Cross on beat 80, missed")
  expect text_of(tab, ".clock").starts_with("Beat 79 ")
  expect text_of(tab, ".caption") == "Pinned here Cross" and tab.count(css(".misses circle")) == 0
  expect hoop_angles(tab).all(angle => (angle + 5) % 90 <= 10)

  tab.click("Cancel")
  tab.click("Cross on beat 80, missed")
  expect text_of(tab, ".miss-count") == "28" and tab.count(css(".misses circle")) == 28
  expect saved(tab) == before and hoop_angles(tab) == angles and tab.is_visible("Fit the pins")
}

test "Accept gives just what was played, and one Undo takes it all back" {
  tab = open_with(crowded)
  before = saved(tab)
  expect ask_for_fit(tab) == [
    "Three-armed star on beat 40 moves to 39 and has its arms dealt",
    "Spiral on beat 80 moves to 83",
    "Top speed rises from 36 to 60 turns",
    "Tolerance rises from 5° to 7°",
  ]
  tab.type("Playhead", "11")
  offered = tab.attribute(css(".stage .thread"), "points")
  tab.click("Accept")
  expect tab.attribute(css(".stage .thread"), "points") == offered
  expect pin_labels(tab)
    == ["Wave on beat 0", "Three-armed star on beat 39, arms dealt", "Spiral on beat 83"]
  tab.click("Motion")
  expect text_of(tab, ".settings output") == "1 to 60 turns|7°|30|60 s"

  tab.click("Undo")
  expect saved(tab) == before and tab.attribute(css(".stage .thread"), "points") != offered
  expect text_of(tab, ".settings output") == "1 to 36 turns|5°|30|60 s"
  expect text_of(tab, ".miss-count") == "21|26" and tab.count(css(".fit-bar")) == 0
}

test "a locked star is dealt but not moved, and with the wave locked too nothing fits" {
  tab = open_with(crowded)
  lock(tab, "Three-armed star on beat 40, missed")
  expect ask_for_fit(tab) == [
    "Wave on beat 0 moves to 1",
    "Three-armed star on beat 40 has its arms dealt",
    "Spiral on beat 80 moves to 77",
    "Top speed rises from 36 to 60 turns",
    "Tolerance rises from 5° to 7°",
  ]

  lock(tab, "Wave on beat 0")
  before = saved(tab)
  expect ask_for_fit(tab) == [] and text_of(tab, ".fit-bar strong") == "Nothing fits"
  expect text_of(tab, ".fit-bar p").ends_with("Try unlocking or removing some pins.")
  expect saved(tab) == before and not tab.is_visible("Accept")
  tab.click("Close")
  expect tab.count(css(".fit-bar")) == 0
}

test "a fit moves the later pin back, or else the earlier one crosses the loop's end" {
  tab = open_with([("Line", 0), ("Cross", 60)])
  expect ask_for_fit(tab) == ["Cross on beat 60 moves to 59"] and tab.is_visible("Move to beat 59")
  lock(tab, "Cross on beat 60, missed")
  expect ask_for_fit(tab) == ["Line on beat 0 moves to 119"]
  expect not tab.is_visible("Move to beat 59")
  lock(tab, "Line on beat 0")
  expect ask_for_fit(tab) == [] and text_of(tab, ".fit-bar strong") == "Nothing fits"
}

test "a fit puts the music box's line back on its beat, and changes nothing else" {
  tab = open_with_early_line()
  before = saved(tab)
  expect ask_for_fit(tab) == ["Line on beat 78 moves to 80"]
  tab.click("Accept")
  expect saved(tab) == before.replace(`"beat":78`, `"beat":80`)
}

// Hoop n has only the speed n to take it from the line to the spiral, and so to the star's usual
// arm.
test "the offer says when a pin would lose its deal" {
  (beat, full, brief) = each(
    (40, "on beat 40 gets its usual arms", "beat 40, usual arms"),
    (41, "on beat 41 moves to 40 and gets its usual arms", "beat 41 to 40, usual arms"),
  )
  deal = Deal.of(3, List.filled_by(12, hoop => hoop % 3))
  pins = Pins.from([
    Pin { id: 0, formation: :line, beat: 0 },
    Pin { id: 1, formation: :spiral, beat: 4 },
    Pin { id: 2, formation: :three_star, beat, deal },
  ])
  tab = open_design(Design { pins, hoops: 12, limits: Limits { fastest: 12, tolerance: 0 } })
  expect ask_for_fit(tab) == ["Three-armed star {full}"]
  tab.resize(360, 800)
  expect text_of(tab, ".fit-bar li") == "Three-armed star: {brief}"
  tab.click("Accept")
  expect pin_labels(tab)[2] == "Three-armed star on beat 40"
}

// The pins are set out of order, the spiral stays as it is, and the star's line is a long one.
test "on a phone, no line of an offer wraps" {
  tab = open_with([("Three-armed star", 110), ("Wave", 70), ("Spiral", 30)])
  tab.resize(360, 800)
  expect ask_for_fit(tab) == [
    "Wave: beat 70 to 71",
    "Three-armed star: beat 110 to 107, arms dealt",
    "Top speed rises from 36 to 60 turns",
    "Tolerance rises from 5° to 7°",
  ]
  heights = List.filled_by(tab.count(css(".fit-bar li")), at => {
    tab.bounding_box(css(".fit-bar li:nth-child({at + 1})")).height
  })

  expect heights.all(height => height < 20.0)
}

type Change = undo | restyle | nudge | lock | slide | example | other_tab

fn make(tab: BrowserTab, change: Change) {
  match change {
    :undo => tab.click("Undo")
    :restyle => tab.click("Rows")
    :nudge => tab.press_in("Line on beat 78, missed", "left")
    :lock => tab.click("Lock")
    :slide => {
      tab.click("Motion")
      tab.type("Tolerance", "6")
    }
    :example => start_from(tab, "Valentine")
    :other_tab => tab.store(:local, "design", saved(tab).replace(`"beat":78`, `"beat":77`))
  }
}

test "any other change drops the offer, and takes none of it" {
  set_time_limit(120s)
  change = each(Change.all)
  (tab, twin) = (open_with_early_line(), open_with_early_line(browser: "twin"))
  _ = ask_for_fit(tab)
  make(tab, change)
  make(twin, change)
  expect tab.count(css(".fit-bar")) == 0 and saved(tab) == saved(twin)
  expect text_of(tab, ".tally") == text_of(twin, ".tally")
}

test "the offer outlasts what changes nothing, and doesn't come back once it's dropped" {
  tab = open_with_early_line()
  before = saved(tab)
  _ = ask_for_fit(tab)
  for control in [
    "Rings",
    "Galaxy on beat 22",
    "Motion",
    css(".setting:first-child .hint"),
    "Copy link",
  ] {
    tab.click(control)
  }

  expect tab.is_visible("Accept") and saved(tab) == before
  expect tab.copied()?.ends_with(codec.base64(before)) == true
  tab.click("Petals")
  tab.click("Undo")
  expect saved(tab) == before and tab.count(css(".fit-bar")) == 0
}

test "Cancel or a change stops the search, and no offer follows" {
  tab = open_with_early_line()
  tab.click("Fit the pins")
  expect tab.is_visible("Looking for a fit…")
  tab.click(each("Cancel", "Rows"))
  expect tab.count(css(".fit-bar")) == 0
  wait(1s)
  expect tab.count(css(".fit-bar")) == 0 and tab.is_visible("Play")
}

test "an offer starts the stage playing, unless the device asks for less motion" {
  is_reduced = each(false, true)
  tab = open_with_early_line()
  tab.set_reduced_motion(is_reduced)
  tab.click("Fit the pins")
  expect becomes_true(10s, () => tab.is_visible("Accept"))
  expect tab.is_visible("Play") == is_reduced
}
