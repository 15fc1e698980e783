import test_tabs { BoundingBox, BrowserTab, css }
import ./examples { Example }
import ./helpers { number_in, open_design, open_paused, start_from, type_beat }
import ./limits { Limits }

with test_tabs

fn first_cells(tab: BrowserTab, column: Int) -> Text {
  tab.texts(css("tbody tr > :nth-child({column})")).filter(it => not it.is_empty())[..5].join("|")
}

test "the table and the chart have the slowest speeds, and their starts" {
  tab = open_paused()
  start_from(tab, "Empty timeline")
  tab.click("Pin Three-armed star")
  tab.click("Pin Line")
  type_beat(tab, "40")

  // Standing still isn't allowed, so the hoops that start at the top need three turns.
  expect first_cells(tab, 1) == "1|2|3|4|5"
  expect first_cells(tab, 2) == "-1|1|3|-1|1"
  expect first_cells(tab, 3) == "120°|240°|0°|120°|240°"
  expect tab.texts(css(".speed-bars text"))[..3] == ["-1", "1", "3"]
  expect number_in(tab, ".speed-bars .axis", "y1") == 240.0
  expect number_in(tab, ".speed-bars g:nth-of-type(1) circle", "cy") == 310.0
  expect number_in(tab, ".speed-bars g:nth-of-type(3) circle", "cy") == 30.0
}

test "the table says which hoops miss, and by how much" {
  tab = open_paused()
  tab.press_in("Line on beat 80", "right")
  expect first_cells(tab, 4) == "None|None|None|Line on beat 81 by 12°|Line on beat 81 by 15°"
}

test "the table doesn't scroll sideways at 360 px" {
  tab = open_paused()
  tab.resize(360, 800)
  expect not tab.overflows_horizontally(css(".data-table"))
}

// The chart's labels that come within a pixel of the next.
fn crowded_labels(tab: BrowserTab) -> List<Int> {
  boxes = tab.bounding_boxes(css(".speed-bars text"))
  List.filled_by(boxes.size - 1, i => i).filter(i => {
    BoundingBox { ..boxes[i], width: boxes[i].width + 1.0 }.overlaps(boxes[i + 1])
  })
}

test "the chart's labels stand apart at 48 hoops" {
  tab = open_paused()
  start_from(tab, "Nautilus")
  tab.click("Motion")
  tab.click("Counterclockwise")
  expect crowded_labels(tab) == []
}

test "the table and its longest misses fit a window of any width" {
  tab = open_paused()
  tab.press_in("Three-armed star on beat 0", "right")
  tab.click("Pin Snowflake")
  type_beat(tab, "3")
  for width in [340, 360, 375, 414, 600, 900, 1280] {
    tab.resize(width, 800)
    expect not tab.overflows_horizontally(css("html, .data-table, th, td"))
  }
}

// With one speed allowed, the labels are all level, which is when they're closest.
test "the chart's labels stand apart and inside it, for any number of hoops" {
  set_time_limit(120s)
  pace = each(8, 60)
  limits = Limits { slowest: pace, fastest: pace, direction: each(:clockwise, :counterclockwise) }
  tab = open_design(Design { ..Example.empty.design(), limits })
  tab.click("Motion")
  for hoops in 12..=48 by 3 {
    tab.type("Hoops", "{hoops}")
    expect crowded_labels(tab) == []
    chart = tab.bounding_box(css(".speed-bars"))
    labels = tab.bounding_boxes(css(".speed-bars text"))
    expect labels.size == hoops
    expect labels.all(it => chart.y <= it.y and it.y + it.height <= chart.y + chart.height)
  }
}
