// Steps and questions that the page tests share.
import test_tabs { BrowserTab, becomes_true, css, open_tab }
import ./design { Design }

pub fn open_paused() -> BrowserTab {
  tab = open_tab("/")
  tab.click("Pause")
  tab
}

pub fn open_design(design: Design) -> BrowserTab {
  tab = open_tab("/#{design.to_link()}")
  tab.click("Pause")
  tab
}

pub fn text_of(tab: BrowserTab, selector: Str) -> Text { tab.texts(css(selector)).join("|") }

pub fn number_in(tab: BrowserTab, selector: Str, attribute: Str) -> F64 {
  tab.attribute(css(selector), attribute)?.to_float() else panic("{selector} has no {attribute}")
}

// How many degrees clockwise from the top a circle is drawn.
pub fn drawn_angle(tab: BrowserTab, selector: Str) -> Int {
  (x, y) = (number_in(tab, selector, "cx"), number_in(tab, selector, "cy"))
  x.atan2(-y).to_degrees().round().to_int_clamped().floor_mod(360)
}

// The angles of the six innermost hoops of a picture.
pub fn hoop_angles(tab: BrowserTab, picture: Str = ".stage") -> List<Int> {
  var angles = List<Int>()
  for number in 1..=6 {
    angles.push(drawn_angle(tab, "{picture} .hoop:nth-of-type({number})"))
  }

  angles
}

// The pins' labels, in the order of their ids.
pub fn pin_labels(tab: BrowserTab) -> List<Text> {
  var labels = List<Text>()
  for number in 1..=tab.count(css(".pin")) {
    labels.push(tab.attribute(css(".pin:nth-of-type({number})"), "aria-label") else "")
  }

  labels
}

// The beats that are green on the timeline, in rising order.
pub fn green_beats(tab: BrowserTab) -> List<Int> {
  var beats = List<Int>()
  for number in 1..=tab.count(css(".fits rect")) {
    beats.push((number_in(tab, ".fits rect:nth-of-type({number})", "x") + 0.5).to_int_clamped())
  }

  beats.sorted()
}

pub fn start_from(tab: BrowserTab, example: Str) {
  tab.click("Start from")
  tab.click(example)
}

pub fn type_beat(tab: BrowserTab, typed: Str) {
  tab.type("Beat", typed)
  tab.press("enter")
}

pub fn pin_on(tab: BrowserTab, formation: Str, beat: Int) {
  tab.click("Pin {formation}")
  type_beat(tab, "{beat}")
}

pub fn open_with(pins: [(Str, Int)]) -> BrowserTab {
  tab = open_paused()
  start_from(tab, "Empty timeline")
  for (name, beat) in pins { pin_on(tab, name, beat) }
  tab
}

// The wave is missed, and takes the speeds that a cross would need.
pub fn open_with_missed_wave() -> BrowserTab { open_with([("Line", 0), ("Wave", 30)]) }

// The music box's Line is selected, and is missed since it's two beats early.
pub fn open_with_early_line(browser: Str = "mine") -> BrowserTab {
  tab = open_tab("/", browser: browser)
  expect not tab.is_visible("Fit the pins")
  tab.click("Line on beat 80")
  type_beat(tab, "78")
  tab
}

// The address that Copy link gives, which holds the whole of a design.
pub fn link_of(tab: BrowserTab) -> Text {
  tab.click("Copy link")
  "/#{tab.copied()?.cut('#').1 else panic("no link was copied")}"
}

// A friend follows this tab's link, in a browser that shares no storage with it.
pub fn open_as_friend(tab: BrowserTab) -> BrowserTab { open_tab(link_of(tab), browser: "friend") }

// The offer's list of changes. The stage is left paused.
pub fn ask_for_fit(tab: BrowserTab) -> List<Text> {
  tab.click("Fit the pins")
  expect becomes_true(10s, () => tab.count(css(".fit-bar strong")) == 1)
  if tab.is_visible("Pause") { tab.click("Pause") }
  tab.texts(css(".fit-bar li"))
}

// A fit has been accepted, and the star that it dealt is selected.
pub fn open_with_dealt_star() -> BrowserTab {
  tab = open_with([("Wave", 0), ("Three-armed star", 40), ("Spiral", 80)])
  _ = ask_for_fit(tab)
  tab.click("Accept")
  tab.click("Three-armed star on beat 39, arms dealt")
  tab
}

pub fn saved(tab: BrowserTab) -> Text {
  tab.stored(:local, "design") else panic("nothing is saved")
}

pub fn motions_in(tab: BrowserTab) -> List<Text> { tab.texts(css("tbody tr")) }
