import test_tabs { BrowserTab, css, open_blank_tab, open_tab, wait }
import ./helpers { ask_for_fit, hoop_angles, open_paused, pin_on, start_from, text_of }

with test_tabs

test "the page opens playing, and Pause holds it" {
  tab = open_tab("/")
  wait(1200ms)
  tab.click("Pause")
  expect text_of(tab, ".clock") == "Beat 2 · 1.0 s"
  held = hoop_angles(tab)
  expect held[0] == 127
  wait(1s)
  expect hoop_angles(tab) == held
  tab.press("k")
  expect tab.is_visible("Pause")
}

test "with reduced motion, the page waits on its first formation" {
  tab = open_blank_tab()
  tab.set_reduced_motion(true)
  tab.visit("/")
  wait(1s)
  expect tab.count(css(".stage .hoop")) == 30
  expect hoop_angles(tab) == [120, 240, 0, 120, 240, 0]
}

test "the loop starts over after its 60 seconds" {
  set_time_limit(120s)
  tab = open_paused()
  tab.set_frame_rate(5)
  tab.click("Play")
  wait(61400ms)
  expect text_of(tab, ".clock") == "Beat 2 · 1.0 s"
}

test "the stage can have the window to itself, until Escape" {
  tab = open_paused()
  tab.click("Show only the stage")
  expect not tab.is_visible("Play")
  tab.press("escape")
  expect tab.is_visible("Play")
}

test "Escape brings the controls back after a press on the picture" {
  tab = open_paused()
  tab.click("Show only the stage")
  tab.click(css(".stage > svg"))
  tab.press("escape")
  expect tab.is_visible("Play")
}

test "the page's keys work wherever the focus is" {
  set_time_limit(120s)
  tab = open_paused()
  for place in [
    css(".stage > svg"), css("h1"), "Copy link", "Download sheet", css(".frame:first-child"),
    "Turns",
  ] {
    tab.click("Show only the stage")
    tab.click(place)
    tab.press("escape")
    expect tab.is_visible("Play")
    tab.press("k")
    expect tab.is_visible("Pause")
    tab.press("k")
  }
}

test "Escape closes a menu before it brings the controls back" {
  tab = open_paused()
  tab.click("Show only the stage")
  tab.click("Start from")
  tab.press("escape")
  expect not tab.is_visible("Valentine") and not tab.is_visible("Play")
  tab.press("escape")
  expect tab.is_visible("Play")
}

test "a crowded timeline and the table fit a phone" {
  tab = open_paused()
  tab.resize(360, 800)
  for formation in ["Spiral", "Pinwheel", "Wave"] { tab.click("Pin {formation}") }
  expect not tab.overflows_horizontally(css("html"))
  expect tab.bounding_box(css("table")).width <= 360.0
}

fn open_on_device(has_touch: Bool) -> BrowserTab {
  tab = open_blank_tab()
  if has_touch { tab.add_touch_screen() }
  tab.set_reduced_motion(true)
  tab.visit("/")
  tab
}

fn expect_fit(tab: BrowserTab, width: Int) {
  expect not tab.overflows_horizontally(css("html"))
  for box in tab.bounding_boxes(css(".masthead :is(h1, button), [role=menu]")) {
    expect box.x >= 0.0 and box.x + box.width <= F64(width)
  }
}

test "on a narrow touch screen, nothing slides sideways, and all of Start from shows" {
  set_time_limit(120s)
  width = each(360, 375)
  tab = open_on_device(true)
  tab.resize(width, 800)
  expect_fit(tab, width)
  tab.tap("Start from")
  expect tab.is_visible("Valentine")
  expect_fit(tab, width)
  tab.press("escape")
  tab.tap("Line on beat 80")
  expect_fit(tab, width)

  start_from(tab, "Empty timeline")
  for (name, beat) in [("Wave", 0), ("Five-armed star", 30), ("Snowflake", 60), ("Cross", 90)] {
    pin_on(tab, name, beat)
  }

  expect ask_for_fit(tab) != []
  expect_fit(tab, width)
}

// The widths are those of phones, and those on each side of a change of layout.
test "every screen fits from 360 px up, with a finger or a mouse, and stays easy to tap" {
  set_time_limit(120s)
  has_touch = each(true, false)
  tab = open_on_device(has_touch)
  for formation in ["Five-armed star", "Three-armed star", "Wave"] { tab.click("Pin {formation}") }
  start_from(tab, "Valentine")
  tab.click("Undo")
  for control in [css(".pin:last-of-type"), "Motion", "Show only the stage", "Start from"] {
    tab.click(control)
    for width in [360, 375, 390, 519, 520, 896, 897, 1152, 1153, 1199, 1200] {
      tab.resize(width, 800)
      expect_fit(tab, width)
      for button in tab.bounding_boxes(css(".actions > button, [aria-haspopup=menu]")) {
        expect not has_touch or button.width >= 44.0 and button.height >= 44.0
      }
    }
  }
}

test "random use never breaks the page" {
  set_time_limit(120s)
  tab = open_paused()
  tab.set_frame_rate(2)
  tab.run_random_steps(40)
}
