// The large picture, where the loop plays.
import icons { Icon }
import ./fitting
import ./picture { Hoops }
import ./pins { Pin }
import ./plan { find_misses }
import ./playback
import ./scene { Layout, hoops_at, outward }
import ./studio

live pin_on_stage: Pin? = if playback.is_on_beat {
  fitting.staged.pins.on_beat(playback.beat)
} else {
  none
}

pub var is_expanded = false

pub fn shrink() { @is_expanded = false }

pub view Stage() {
  live style = studio.design.style

  <section id="stage" class="stage" class.expanded={@is_expanded} aria-label="Stage">
    <svg viewBox="-500 -500 1000 1000" role="img" aria-label="{studio.design.hoops} hoops">
      <Tracks layout={@style.layout} hoops={studio.design.hoops}/>
      <Hoops hoops={hoops_at(fitting.staged_motions, playback.tick, @style)} style={@style}/>
      if @pin_on_stage is some(pin) { <MissMarks pin={pin} layout={@style.layout}/> }
    </svg>
    <Caption/>
    <Tally/>
    <button
      class="ghost icon expand"
      aria-label="Show only the stage"
      data-tip="Show only the stage"
      aria-pressed={@is_expanded}
      on.click={@is_expanded = not @is_expanded}
    >
      <Icon name={if @is_expanded { icons.minimize_2 } else { icons.maximize_2 }}/>
    </button>
  </section>
}

// The path that each hoop's center follows.
view Tracks(layout: Layout, hoops: Int) {
  <g class="tracks">
    for hoop in 0..hoops {
      rightmost = layout.circle(outward(hoop, hoops), 90.0)
      match layout {
        :rings => <circle r={rightmost.x}/>
        :rows => <line x1={-rightmost.x} x2={rightmost.x} y1={rightmost.y} y2={rightmost.y}/>
        :petals => {}
      }
    }
  </g>
}

// An outline stands where each missing hoop should be, and a line leads to where it is.
view MissMarks(pin: Pin, layout: Layout) {
  <g class="misses">
    for miss in find_misses(fitting.staged, fitting.staged_motions, pin) {
      out = outward(miss.hoop, studio.design.hoops)
      wanted = layout.circle(out, F64(miss.wanted))
      reached = layout.circle(out, F64(miss.reached))
      <line x1={wanted.x} y1={wanted.y} x2={reached.x} y2={reached.y}/>
      <circle cx={wanted.x} cy={wanted.y} r={wanted.radius}/>
    }
  </g>
}

view Caption() {
  <p class="caption">
    if @pin_on_stage is some(pin) {
      <small>"Pinned here"</small> " " <strong>{pin.formation.label}</strong>
    } else if fitting.staged.pins.next_after(playback.beat) is some(pin) {
      <small>"Coming up"</small> " " <strong>{pin.formation.label}</strong>
    }
  </p>
}

view Tally() {
  live pins = studio.design.pins.all
  live missed = @pins.count(pin => not studio.misses_of(pin).is_empty())

  fn fit_the_pins() {
    shrink()
    fitting.look()
  }

  <p class="tally" class.missed={@missed > 0 and fitting.offer is none} role="status">
    if fitting.offer is not none {
      "Showing the offer"
    } else if @missed > 0 {
      "{@missed} of {@pins.size} pins missed"
    } else if not @pins.is_empty() {
      "Every pin is met"
    }
  </p>
  if @missed > 0 and not fitting.is_looking and fitting.offer is none {
    <button class="small fit" on.click={fit_the_pins()}>"Fit the pins"</button>
  }
}
