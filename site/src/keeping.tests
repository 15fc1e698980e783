// A loop that's replaced is kept under Start from, or else isn't replaced.
import json
import test_tabs { BrowserTab, css, open_blank_tab, open_tab }
import ./earlier_loops { name_of }
import ./examples { Example }
import ./helpers { link_of, open_paused, pin_labels, saved, start_from, text_of }
import ./pins { Pins }
import ./samples { pins_of }

with test_tabs

test "a loop outlasts a friend's link that's opened in another tab, and closed" {
  set_time_limit(120s)
  tab = open_paused()
  start_from(tab, "Valentine")
  tab.click("Pin Bar")
  mine = pin_labels(tab)
  open_tab("/#{Example.nautilus.design().to_link()}").close()
  expect pin_labels(tab).size == 4 and tab.is_disabled("Undo")
  start_from(tab, "Heart, Line, Bar")
  expect pin_labels(tab) == mine
}

type Opening = example | link_here | link_elsewhere

fn open_another(tab: BrowserTab, opening: Opening, example: Example, browser: Str = "tab") {
  link = "/#{example.design().to_link()}"
  match opening {
    :example => start_from(tab, example.label)
    :link_here => tab.visit(link)
    :link_elsewhere => open_tab(link, browser).close()
  }
}

test "however loops are replaced, each can be had again after a reload" {
  set_time_limit(120s)
  opening = each(Opening.all)
  tab = open_paused()
  start_from(tab, "Valentine")
  tab.click("Rows")
  first = link_of(tab)
  open_another(tab, opening, :empty)
  tab.click("Pin Cross")
  second = link_of(tab)
  open_another(tab, opening, :wave_and_star)
  open_another(tab, opening, :pendulums)
  tab.reload()

  // Coming back to one replaces a loop too, and so does undoing that.
  tab.click("Pin Bar")
  third = link_of(tab)
  start_from(tab, "Heart, Line")
  tab.click("Undo")
  tab.reload()
  for (name, link) in [
    ("Cross", second),
    ("Heart, Line", first),
    ("Spiral, Three-armed star, Bar, Galaxy", third),
  ] {
    start_from(tab, name)
    expect link_of(tab) == link
  }
}

const refusal = "This browser's storage is too full to keep your loop under Start from, so the other one wasn't opened."

const unsaved_notice = "Your changes couldn't be saved on this device."
const six_pins = "Three-armed star, Galaxy, Cross, Line, Spiral, Five-armed star"

// Fills the site's 5 MB with other data. The test's own browser takes up to 200 bytes of the room.
fn leave_room(tab: BrowserTab, room: Int) {
  tab.store(:local, "other", none)
  used = tab.stored_keys(:local).sum(key => key.size + (tab.stored(:local, key)?.size else 0))
  tab.store(:local, "other", "x".repeat(5 * 1024 * 1024 - used - room))
}

fn earlier_names(tab: BrowserTab) -> List<Text> {
  tab.click("Start from")
  names = tab.texts(css(".earlier button"))
  tab.press("escape")
  names
}

test "with no room to keep her loop, neither an example nor a link opens, until there is" {
  set_time_limit(120s)
  tab = open_paused()
  tab.click("Pin Spiral")
  mine = pin_labels(tab)
  expect mine[5] == "Spiral on beat 84"
  tab.reload()
  leave_room(tab, 400)
  for opening in [Opening.example, :link_here] {
    open_another(tab, opening, :valentine)
    expect pin_labels(tab) == mine and tab.texts(css(".toast")) == ["{refusal} ×"]
    expect tab.is_disabled("Undo") and earlier_names(tab) == []
    tab.reload()
    expect pin_labels(tab) == mine
  }

  tab.store(:local, "other", none)
  start_from(tab, "Valentine")
  tab.reload()
  expect pin_labels(tab) == ["Heart on beat 0", "Line on beat 57"]
  start_from(tab, six_pins)
  expect pin_labels(tab) == mine
}

test "a refused link is off the address, so it opens only if it's followed again" {
  set_time_limit(120s)
  link = "/#{Design { pins: Pins.from(pins_of([(:line, 0)])) }.to_link()}"
  tab = open_paused()
  tab.click("Pin Spiral")
  mine = pin_labels(tab)
  tab.reload()
  leave_room(tab, 400)
  tab.visit(link)
  expect tab.is_visible(refusal) and pin_labels(tab) == mine
  tab.store(:local, "other", none)
  tab.reload()
  expect pin_labels(tab) == mine and mine.size == 6
  tab.visit(link)
  expect pin_labels(tab) == ["Line on beat 0"]
}

test "with no room to keep her loop, an earlier loop doesn't open, and stays on the list" {
  set_time_limit(120s)
  tab = open_paused()
  start_from(tab, "Valentine")
  tab.click("Rows")
  start_from(tab, "Music box")
  tab.click("Pin Spiral")
  mine = pin_labels(tab)
  tab.reload()
  leave_room(tab, 400)
  start_from(tab, "Heart, Line")
  expect tab.is_visible(refusal) and pin_labels(tab) == mine and mine.size == 6
  tab.reload()
  expect pin_labels(tab) == mine and earlier_names(tab) == ["Heart, Line"]
}

// What the page shows needn't be what's saved, once saves fail or another tab has written.
type Showing = saved_loop | unsaved_change | unsaved_example | stale_loop

test "whatever room is left and whatever shows, the saved loop can be had after a reload" {
  set_time_limit(120s)
  showing = each(Showing.all)
  opening = each(Opening.all)

  // These have room for no copy of a loop, for one, and for all.
  for room in [200, 850, 3000] {
    tab = open_blank_tab(browser: "with {room}")
    tab.set_reduced_motion(true)
    tab.visit("/")
    for label in pin_labels(tab)[3..] { tab.press_in(label, "delete") }
    leave_room(tab, room)
    match showing {
      :saved_loop => {}
      :unsaved_change => for _ in 0..2 { tab.click("Pin Bar") }
      :unsaved_example => for _ in 0..2 { tab.click("Undo") }
      :stale_loop =>
        tab.store(:local, "design", saved(tab).replace("galaxy", "spiral"), is_heard: false)
    }

    mine = json.decode<Design>(saved(tab))
    open_another(tab, opening, :empty, browser: "with {room}")
    if room == 3000 { expect pin_labels(tab) == [] }
    tab.store(:local, "other", none)
    tab.reload()
    if pin_labels(tab) == [] {
      start_from(tab, if mine == Example.music_box.design() { "Music box" } else { name_of(mine) })
    }

    expect json.decode<Design>(saved(tab)) == mine
    tab.close()
  }
}

test "a refusal leaves the storage, the selected pin and the stage as they were" {
  tab = open_paused()
  tab.click("Pin Spiral")
  leave_room(tab, 400)
  before = saved(tab)
  for _ in 0..2 { start_from(tab, "Valentine") }
  expect saved(tab) == before and tab.stored_keys(:local) == ["design", "other"]
  expect tab.value("Beat") == "84" and text_of(tab, ".clock") == "Beat 84 · 42.0 s"
  expect tab.is_visible(refusal) and not tab.is_visible(unsaved_notice)
}

test "with storage full, an untouched example or a loop that's kept already is replaced" {
  tab = open_paused()
  tab.click("Pin Spiral")
  start_from(tab, "Nautilus")
  start_from(tab, each("Pendulums", six_pins))
  tab.set_storage_full(true)
  start_from(tab, "Valentine")
  expect pin_labels(tab).size == 2 and earlier_names(tab) == [six_pins]
}

test "a change that couldn't be saved isn't replaced either" {
  tab = open_paused()
  leave_room(tab, 200)
  tab.click("Pin Spiral")
  start_from(tab, "Valentine")
  expect pin_labels(tab).size == 6 and tab.is_visible(refusal)
}

// To the page, storage that's empty and takes nothing is just like storage that's blocked.
test "where storage is blocked, examples and links open, and her loop is listed until a reload" {
  tab = open_paused()
  tab.set_storage_full(true)
  tab.click("Pin Spiral")
  open_another(tab, each(Opening.example, :link_here), :valentine)
  expect pin_labels(tab).size == 2 and earlier_names(tab) == [six_pins]
  expect tab.is_visible(unsaved_notice) and not tab.is_visible(refusal)
}
