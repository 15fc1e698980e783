import ./examples { Example }
import ./plan { plan_motions }
import ./scene { Style }

fn loop_with_outermost(motion: Motion) -> Text {
  still = List.filled(11, Motion { speed: 0, start: 0 })
  loop_svg(Design { hoops: 12, seconds: 30 }, still + [motion])
}

test "a hoop's animation is one turn, from its start, in its own direction and time" {
  clockwise = loop_with_outermost(Motion { speed: 4, start: 90 })
  expect clockwise.contains("attributeName='cy' dur='7.5s' values='0;38.35;")
  expect clockwise.contains("attributeName='y2' dur='7.5s' values='0;38.35;")
  expect clockwise.contains(";-38.35;0' repeatCount")

  backward = loop_with_outermost(Motion { speed: -4, start: 90 })
  expect backward.contains("attributeName='cy' dur='7.5s' values='0;-38.35;")
}

test "in Rows, and only there, a hoop's animation pales on the far side" {
  layout = each(Layout.all)
  motions = List.filled(12, Motion { speed: 1, start: 90 })
  svg = loop_svg(Design { hoops: 12, style: Style { layout } }, motions)
  outlines = svg.split_text("<animate attributeName='stroke'")
    .list()[1..]
    .map(tag => attribute_of(tag, "values"))
  expect outlines.size == if layout == :rows { 12 } else { 0 }
  for outline in outlines {
    colors = outline.split(';').list()
    expect [0, 6, 18, 36, 54, 72].map(step => lightness_of(colors[step]))
      == [68.0, 84.0, 100.0, 68.0, 68.0, 68.0]
  }
}

test "a still hoop stays put" {
  still = loop_with_outermost(Motion { speed: 0, start: 90 })
  expect still.contains("attributeName='cx' dur='30s' values='440;440;")
}

// This reads an <animate> back from the file's text, and plays it as a browser does.
data Track { seconds: F64, values: List<F64>, restarts_every: F64? }

fn attribute_of(tag: Str, name: Str) -> Text {
  rest = tag.cut_text(" {name}='").1 else panic("there's no {name}")
  rest.cut('\'').0
}

fn number(text: Str) -> F64 {
  text.replace("s", "").to_float() else panic("{text} isn't a number")
}

fn lightness_of(color: Str) -> F64 { number((color.cut_last(',').1 else "").replace("%)", "")) }

// Each of these elements has one animation of this attribute.
fn read_tracks(svg: Str, element: Str, attribute: Str) -> List<Track> {
  svg.split_text("<{element}").list()[1..].map(rest => {
    tags = rest.cut_text("</{element}>").0.split_text("<animate").list()[1..]
    [tag] = tags.filter(it => attribute_of(it, "attributeName") == attribute)
      else panic("one {attribute}")
    expect attribute_of(tag, "repeatCount") == "indefinite"
    Track {
      seconds: number(attribute_of(tag, "dur")),
      values: attribute_of(tag, "values").split(';').list().map(number),
      restarts_every: restart_period(svg, tag),
    }
  })
}

// An animation can begin again each time that a timer ends, if that timer restarts itself too.
fn restart_period(svg: Str, tag: Str) -> F64? {
  timer = (try svg.cut_text("<set").1).cut('>').0
  begin = "0s;{attribute_of(timer, "id")}.end"
  if attribute_of(timer, "begin") != begin or attribute_of(tag, "begin") != begin { return none }
  number(attribute_of(timer, "dur"))
}

fn Track.at(self, seconds: F64) -> F64 {
  began = if @restarts_every is some(period) { (seconds / period).floor() * period } else { 0.0 }
  turns = (seconds - began) / @seconds
  steps = (turns - turns.floor()) * F64(@values.size - 1)
  step = steps.to_int_clamped(0, @values.size - 2)
  @values[step] + (@values[step + 1] - @values[step]) * (steps - F64(step))
}

// The furthest that any hoop's center or radius, or any end of the thread, strays from the stage's.
fn worst_stray(design: Design, motions: [Motion]) -> F64 {
  svg = loop_svg(design, motions)
  [cx, cy, r] = ["cx", "cy", "r"].map(name => read_tracks(svg, "circle", name)) else panic("three")
  [x1, y1, x2, y2] =
    ["x1", "y1", "x2", "y2"].map(name => read_tracks(svg, "line", name)) else panic("four")
  expect cx.size == motions.size
  expect x1.size == if design.style.has_thread { motions.size - 1 } else { 0 }

  // The stride is prime, so that the samples fall all along the steps.
  var worst = 0.0
  for sample in 0..ticks_per_loop + 997 by 997 {
    tick = min(sample, ticks_per_loop)
    seconds = F64(design.seconds * tick) / F64(ticks_per_loop)
    for i, hoop in hoops_at(motions, tick, design.style) {
      worst = max(worst, stray(hoop.circle, cx[i], cy[i], seconds))
      worst = max(worst, (r[i].at(seconds) - hoop.circle.radius).abs())
      if i < x1.size {
        worst = max(worst, stray(hoop.circle, x1[i], y1[i], seconds))
      }

      if 0 < i <= x2.size {
        worst = max(worst, stray(hoop.circle, x2[i - 1], y2[i - 1], seconds))
      }
    }
  }

  worst
}

fn stray(staged: Circle, x: Track, y: Track, seconds: F64) -> F64 {
  (x.at(seconds) - staged.x).hypot(y.at(seconds) - staged.y)
}

// A chord of 5° cuts 0.42 inside the widest ring, whose radius is 440, and rounding adds a little.
const chord_error = 0.44

test "the file follows the stage through a whole loop, at every speed and in every drawing" {
  set_time_limit(120s)
  style = Style { layout: each(Layout.all), has_thread: each(true, false) }
  lowest = each(-60, -20, 20)
  motions = List.filled_by(41, i => Motion { speed: lowest + i, start: i * 97 % 360 })
  expect worst_stray(Design { hoops: 41, seconds: each(12, 174), style }, motions) < chord_error
}

test "each example's file follows the stage through a whole loop" {
  design = each(Example.all).design()
  expect worst_stray(design, plan_motions(design)) < chord_error
}

test "a hoop is still in step after an hour, though the player rounds the time of a turn" {
  svg = loop_with_outermost(Motion { speed: each(7, -29, 59), start: 90 })
  exact = read_tracks(svg, "circle", "cy")[11]

  // Chromium keeps whole microseconds.
  played = Track { ..exact, seconds: (exact.seconds * 1e6).floor() / 1e6 }
  expect played.at(3600.0) == 0.0 and played.at(3601.0) == played.at(1.0)
}

test "each cell of the sheet has the stage's hoops at its moment" {
  design = each(Example.all).design()
  motions = plan_motions(design)
  sheet = Sheet(design)
  cells = sheet_svg(design, motions, sheet).split_text("<g transform").list().map(it => "{it}")[1..]
  expect cells.size == sheet.frames.size
  for i, frame in sheet.frames {
    drawn = cells[i].split_text("<circle").list()[1..].map(tag => Circle {
      x: number(attribute_of(tag, "cx")),
      y: number(attribute_of(tag, "cy")),
      radius: number(attribute_of(tag, "r")),
      lightness: lightness_of(attribute_of(tag, "stroke")),
    })

    expect drawn == hoops_at(motions, frame.reading.tick, design.style).map(hoop => hoop.circle)
  }
}
