// The large picture, where the loop plays.
import icons { Icon }
import ./picture { Hoops }
import ./pins { Pin }
import ./playback
import ./scene { Layout, hoops_at, outward }
import ./studio

live pin_on_stage: Pin? = if playback.is_on_beat {
  studio.design.pins.on_beat(playback.beat)
} else {
  none
}

pub var is_expanded = false

pub fn shrink() { @is_expanded = false }

pub view Stage() {
  live style = studio.design.style

  <section id="stage" class="stage" class.expanded={@is_expanded} aria-label="Stage">
    <svg viewBox="-500 -500 1000 1000" role="img" aria-label="{studio.design.hoops} hoops">
      <Tracks layout={@style.layout} hoops={studio.design.hoops}/>
      <Hoops hoops={hoops_at(studio.motions, playback.tick, @style)} style={@style}/>
      if @pin_on_stage is some(pin) { <MissMarks pin={pin} layout={@style.layout}/> }
    </svg>
    <Caption/>
    <Tally/>
    <button
      class="ghost icon expand"
      aria-label="Show only the stage"
      data-tip="Show only the stage"
      aria-pressed={@is_expanded}
      on.click={@is_expanded = not @is_expanded}
    >
      <Icon name={if @is_expanded { icons.minimize_2 } else { icons.maximize_2 }}/>
    </button>
  </section>
}

// The path that each hoop's center follows.
view Tracks(layout: Layout, hoops: Int) {
  <g class="tracks">
    for hoop in 0..hoops {
      rightmost = layout.circle(outward(hoop, hoops), 90.0)
      match layout {
        :rings => <circle r={rightmost.x}/>
        :rows => <line x1={-rightmost.x} x2={rightmost.x} y1={rightmost.y} y2={rightmost.y}/>
        :petals => {}
      }
    }
  </g>
}

// An outline stands where each missing hoop should be, and a line leads to where it is.
view MissMarks(pin: Pin, layout: Layout) {
  <g class="misses">
    for miss in studio.misses_of(pin) {
      out = outward(miss.hoop, studio.design.hoops)
      wanted = layout.circle(out, F64(miss.wanted))
      reached = layout.circle(out, F64(miss.reached))
      <line x1={wanted.x} y1={wanted.y} x2={reached.x} y2={reached.y}/>
      <circle cx={wanted.x} cy={wanted.y} r={wanted.radius}/>
    }
  </g>
}

view Caption() {
  <p class="caption">
    if @pin_on_stage is some(pin) {
      <small>"Pinned here"</small> " " <strong>{pin.formation.label}</strong>
    } else if studio.design.pins.next_after(playback.beat) is some(pin) {
      <small>"Coming up"</small> " " <strong>{pin.formation.label}</strong>
    }
  </p>
}

view Tally() {
  live pins = studio.design.pins.all
  live missed = @pins.count(pin => not studio.misses_of(pin).is_empty())

  <p class="tally" class.missed={@missed > 0} role="status">
    if @missed > 0 {
      "{@missed} of {@pins.size} pins missed"
    } else if not @pins.is_empty() {
      "Every pin is met"
    }
  </p>
}
