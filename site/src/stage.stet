// The large picture, where the loop plays.
import ./picture { Hoops }
import ./playback
import ./scene { Layout, hoops_at, outward }
import ./studio

pub view Stage() {
  live style = studio.design.style

  <section class="stage" aria-label="Stage">
    <svg viewBox="-500 -500 1000 1000" role="img" aria-label="{studio.design.hoops} hoops">
      <Tracks layout={@style.layout} hoops={studio.design.hoops}/>
      <Hoops hoops={hoops_at(studio.motions, playback.tick, @style)} style={@style}/>
    </svg>
  </section>
}

// The path that each hoop's center follows.
view Tracks(layout: Layout, hoops: Int) {
  <g class="tracks">
    for hoop in 0..hoops {
      rightmost = layout.circle(outward(hoop, hoops), 90.0)
      match layout {
        :rings => <circle r={rightmost.x}/>
        :rows => <line x1={-rightmost.x} x2={rightmost.x} y1={rightmost.y} y2={rightmost.y}/>
        :petals => {}
      }
    }
  </g>
}
