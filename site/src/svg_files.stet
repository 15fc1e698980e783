// The SVG files that the designer takes away: the contact sheet, and the loop itself.
import markup
import ./design { Design }
import ./frames { Frame, Sheet }
import ./motion { Motion, Tick, ticks_per_loop }
import ./scene { Circle, Hoop, Layout, hoops_at, outward, thread_points }

const sheet_columns = 4
const cell_width = 1140
const cell_height = 1360

// A hoop moves in a straight line between these many points on each turn.
const steps_per_turn = 72

// These are the times at which an animation begins: at once, and whenever the loop's timer ends.
const each_loop = "0s;hoops_loop.end"

type Step = Int where 0 <= it <= steps_per_turn

pub fn sheet_svg(design: Design, motions: [Motion], sheet: Sheet) -> Text {
  frames = sheet.frames
  var cells = List<Html>()
  for i, frame in frames {
    (x, y) = (i % sheet_columns * cell_width + 570, i / sheet_columns * cell_height + 570)
    cells.push("<g transform='translate({x} {y})'>{sheet_cell(design, motions, frame)}</g>\n")
  }

  width = min(frames.size, sheet_columns) * cell_width
  document(0, width, frames.size.ceil_div(sheet_columns) * cell_height, cells)
}

fn sheet_cell(design: Design, motions: [Motion], frame: Frame) -> List<Html> {
  reading = frame.reading
  hoops = hoops_at(motions, reading.tick, design.style)
  var parts = List<Html>()
  if design.style.has_thread {
    parts.push(thread(["<polyline points='{thread_points(hoops)}'/>"]))
  }

  for hoop in hoops { parts.push(circle(hoop, design.style.layout, [])) }
  parts.push("""
    <text y='590' font-size='60' fill='white'>{reading.figure.describe()}</text>
    <text y='660' font-size='44' fill='#a0a3b8'>{design.describe_moment(reading.tick)} · {reading.order}% order</text>
    """)
  if frame.mark is some(formation) {
    parts.push("<text y='724' font-size='48' fill='#64e8b0'>Pinned: {formation.label}</text>")
  }

  parts
}

// One turn of one hoop. A hoop that stands still has a turn that goes nowhere.
data Turn { points: List<Circle>, seconds: F64 }

// The hoop's phase in degrees, so many steps into a turn.
fn degrees_at_step(motion: Motion, step: Step) -> Int {
  motion.start + step * (motion.speed.clamp(-1, 1) * 360 / steps_per_turn)
}

fn turns_per_loop(motion: Motion) -> Int { max(1, motion.speed.abs()) }

// A player repeats the turn, and gives each step an equal share of its time. At every tick, that
// takes the hoop just as far between two steps as the stage does.
pub proof fn keeps_time_with_the_stage(motion: Motion, tick: Tick) {
  claim played_phase(motion, tick) == motion.phase_at(tick)
}

spec fn played_phase(motion: Motion, tick: Tick) -> Int {
  progress = (turns_per_loop(motion) * tick) % ticks_per_loop * steps_per_turn
  step = progress / ticks_per_loop
  (from, to) = (degrees_at_step(motion, step) * 1000, degrees_at_step(motion, step + 1) * 1000)
  (from + (to - from) * (progress % ticks_per_loop) / ticks_per_loop).floor_mod(360_000)
}

fn turn_of(design: Design, hoop: Int, motion: Motion) -> Turn {
  out = outward(hoop, design.hoops)
  Turn {
    points: List.filled_by(
      steps_per_turn + 1,
      step => design.style.layout.circle(out, F64(degrees_at_step(motion, step))),
    ),
    seconds: F64(design.seconds) / F64(turns_per_loop(motion)),
  }
}

fn Turn.animate(self, attribute: Literal, measure: fn(Circle) -> F64) -> Html {
  @animate_through(attribute, @points.map(point => "{measure(point)}").join(";"))
}

fn Turn.animate_outline(self, hue: Int) -> Html {
  @animate_through("stroke", @points.map(point => "hsl({hue},90%,{point.lightness}%)").join(";"))
}

// Html takes no data in an <animate>. All of this is numbers and literals, so none needs escaping.
fn Turn.animate_through(self, attribute: Literal, values: Str) -> Html {
  timing = "repeatCount='indefinite' begin='{each_loop}'"
  markup.any_html(
    "<animate attributeName='{attribute}' dur='{@seconds}s' values='{values}' {timing}/>"
  )
}

// A browser rounds the time of a turn, so left alone, the hoops would slowly drift out of step.
// This timer changes nothing that's seen, and starts them all afresh after each loop.
fn loop_timer(seconds: Int) -> Html {
  markup.any_html(
    "<set id='hoops_loop' attributeName='opacity' to='1' dur='{seconds}s' begin='{each_loop}'/>"
  )
}

pub fn loop_svg(design: Design, motions: [Motion]) -> Text {
  turns = List.filled_by(motions.size, hoop => turn_of(design, hoop, motions[hoop]))
  var parts: List<Html> = [loop_timer(design.seconds)]
  if design.style.has_thread {
    parts.push(thread(List.filled_by(turns.size - 1, i => moving_line(turns[i], turns[i + 1]))))
  }

  for i, hoop in hoops_at(motions, 0, design.style) {
    var animations = circle_animations(turns[i])
    if design.style.layout == :rows { animations.push(turns[i].animate_outline(hoop.hue)) }
    parts.push(circle(hoop, design.style.layout, animations))
  }

  document(-520, 1040, 1040, parts)
}

fn circle_animations(turn: Turn) -> List<Html> {
  [
    turn.animate("cx", it => it.x),
    turn.animate("cy", it => it.y),
    turn.animate("r", it => it.radius),
  ]
}

fn moving_line(from: Turn, to: Turn) -> Html {
  ends: List<Html> = [
    from.animate("x1", it => it.x), from.animate("y1", it => it.y),
    to.animate("x2", it => it.x), to.animate("y2", it => it.y),
  ]
  "<line>{ends}</line>"
}

fn circle(hoop: Hoop, layout: Layout, animations: List<Html>) -> Html {
  (fill_opacity, stroke_width) = if layout == :petals { (0.045, 2.7) } else { (0.16, 4.5) }
  """
    <circle cx='{hoop.circle.x}' cy='{hoop.circle.y}' r='{hoop.circle.radius}'
      stroke='hsl({hoop.hue},90%,{hoop.circle.lightness}%)' stroke-width='{stroke_width}'
      fill='hsl({hoop.hue},90%,60%)' fill-opacity='{fill_opacity}'>{animations}</circle>
    """
}

fn thread(lines: List<Html>) -> Html {
  "<g fill='none' stroke='#c9d2ff' stroke-opacity='0.25' stroke-width='1.6'>{lines}</g>"
}

fn document(corner: Int, width: Int, height: Int, parts: List<Html>) -> Text {
  svg: Html = """
    <svg xmlns='http://www.w3.org/2000/svg' viewBox='{corner} {corner} {width} {height}'
      font-family='sans-serif' text-anchor='middle'>
    <rect x='{corner}' y='{corner}' width='{width}' height='{height}' fill='#0a0b16'/>
    {parts}
    </svg>
    """
  svg.text()
}
