// What the search found for each hoop.
import fields
import extra/data_table { column }
import ./design { Design }
import ./motion { Motion }
import ./plan { find_misses }
import ./scene { outward }
import ./studio

data HoopRow { hoop: Int, speed: Int, start: Int, misses: Text = "" }
pub HoopRow is fields.Fields

fn hoop_rows(design: Design, motions: [Motion]) -> List<HoopRow> {
  var rows = List.filled_by(motions.size, i => HoopRow {
    hoop: i + 1,
    speed: motions[i].speed,
    start: motions[i].start,
  })

  for pin in design.pins.in_time_order() {
    for miss in find_misses(design, motions, pin) {
      edit misses = rows[miss.hoop].misses
      if not misses.is_empty() { misses.add(", ") }
      misses.add("{pin.formation.label} on beat {pin.beat} by {miss.degrees()}°")
    }
  }

  rows
}

pub view SpeedTable() {
  live columns = [
    column("hoop", "Hoop", width: 78, numeric: true),
    column("speed", "Turns", width: 82, numeric: true),
    column("start", "Start", width: 76, numeric: true),
    column("misses", "Misses"),
  ]
  live table = data_table.table(
    hoop_rows(studio.design, studio.motions),
    row => "{row.hoop}",
    @columns,
    is_paged: false,
  )

  <section class="chapter" aria-label="Speeds and phases">
    <header>
      <hgroup>
        <h2>"Speeds and phases"</h2>
        <p>
          "Each hoop's whole turns in one loop, and where it starts, in degrees clockwise from the top. Hoop 1 is the innermost."
        </p>
      </hgroup>
    </header>
    <div class="speeds">
      <SpeedBars/>
      <data_table.Table
        table={@table}
        label="Each hoop's motion"
        cards={false}
        style.max-height="22rem"
      >
        view cell(row, field) {
          match field {
            "start" => "{row.start}°"
            "misses" => if row.misses.is_empty() {
              <span class="muted">"None"</span>
            } else {
              <span class="missed">{row.misses}</span>
            }
            else => "{@table.cell_text(row, field)}"
          }
        }
      </data_table.Table>
    </div>
  </section>
}

// A label needs this much of the chart's width for each of its characters, and for a gap.
const character_width = 6
const label_gap = 3

// A clockwise speed points up from the axis, and a counterclockwise one points down.
view SpeedBars() {
  live speeds = studio.motions.map(motion => Int(motion.speed))
  live highest = max(1, @speeds.max() else 0)
  live lowest = min(0, @speeds.min() else 0)
  live unit = 280.0 / F64(@highest - @lowest)
  live axis = 30.0 + F64(@highest) * @unit
  live is_crowded =
    @speeds.any(speed => ("{speed}".size * character_width + label_gap) * @speeds.size > 640)

  <svg
    class="speed-bars"
    viewBox="0 0 640 340"
    role="img"
    aria-label="A chart of the speeds in the table"
  >
    <line class="axis" x1="0" x2="640" y1={@axis} y2={@axis}/>
    for hoop, speed in @speeds key hoop {
      x = 640.0 * (F64(hoop) + 0.5) / F64(@speeds.size)
      y = @axis - F64(speed) * @unit
      hue = studio.design.style.colors.hue(outward(hoop, @speeds.size))
      <g stroke="hsl({hue} 90% 68%)">
        <line x1={x} x2={x} y1={@axis} y2={y}/>
        <circle cx={x} cy={y} r="5"/>
        if @is_crowded {
          // The label is turned on its side, and carries on from the end of its bar.
          <text
            transform="translate({x} {y}) rotate(-90)"
            x={if speed < 0 { -17 } else { 15 }}
            y="3.5"
          >
            "{speed}"
          </text>
        } else {
          <text x={x} y={if speed < 0 { y + 18.0 } else { y - 11.0 }}>
            "{speed}"
          </text>
        }
      </g>
    }
  </svg>
}
