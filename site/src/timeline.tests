import test_tabs { css, open_tab }
import ./helpers { green_beats, hoop_angles, number_in, open_paused, start_from, text_of }

with test_tabs

test "pressing a pin stops the stage on its formation" {
  tab = open_tab("/")
  tab.click("Five-armed star on beat 104")
  expect tab.is_visible("Play") and text_of(tab, ".clock") == "Beat 104 · 52.0 s"
  expect hoop_angles(tab) == [72, 144, 216, 288, 0, 72]
  tab.click("Cross on beat 50")
  expect hoop_angles(tab) == [270, 180, 90, 0, 270, 180]
  expect hoop_angles(tab, ".pin[aria-pressed=true]") == hoop_angles(tab)
}

test "scrubbing stops the stage on any beat" {
  tab = open_tab("/")
  tab.type("Playhead", "81")
  expect tab.is_visible("Play") and hoop_angles(tab) == [3, 6, 9, 12, 15, 18]
}

test "a bar is as tall as its beat is orderly" {
  tab = open_paused()

  // Beat 80 is the line, and by beat 84 it has bent by 12° a hoop.
  expect number_in(tab, ".order-bars rect:nth-of-type(81)", "height") == 100.0
  expect number_in(tab, ".order-bars rect:nth-of-type(85)", "height") == 86.0
  expect number_in(tab, ".order-bars rect:nth-of-type(85)", "y") == 14.0
}

test "pressing the track puts the playhead under the pointer" {
  tab = open_tab("/")
  track = tab.bounding_box(css("#track"))
  for beat in [3, 60, 117] {
    x = track.width * F64(beat) / 120.0
    tab.point_at(css("#track"), x, 15.0)
    tab.pointer_down()
    tab.pointer_up()
    expect text_of(tab, ".clock").starts_with("Beat {beat} ")
    expect tab.bounding_box(css(".playhead")).x.is_near(track.x + x, 2.0)
  }
}

test "a crowded pin's head steps aside, and its stem still points at its beat" {
  tab = open_paused()
  tab.click("Pin Spiral")
  expect number_in(tab, ".stems line:last-of-type", "x1") == 87.0
  expect number_in(tab, ".stems line:last-of-type", "x2") == 84.0
}

test "the green beats follow the selected pin and the limits" {
  tab = open_paused()
  start_from(tab, "Empty timeline")
  tab.click("Pin Line")
  expect green_beats(tab).size == 120
  tab.click("Pin Three-armed star")
  tab.click("Motion")
  tab.type("Tolerance", "0")

  // A hoop of speed 1 is a third of a turn from the line on these beats, and speed 2 adds two more.
  tab.type("Slowest", "0")
  tab.type("Fastest", "1")
  expect green_beats(tab) == [40, 80]
  tab.type("Fastest", "2")
  expect green_beats(tab) == [20, 40, 80, 100]
}
