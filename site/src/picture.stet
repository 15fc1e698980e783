// Draws hoops, on the stage and in small pictures.
import ./pins { Pin }
import ./scene { Hoop, Style, arrange, thread_points }

const emblem_hoops = 30

pub view Hoops(hoops: List<Hoop>, style: Style) {
  <g class="hoops layout-{style.layout.name}">
    if style.has_thread { <polyline class="thread" points={thread_points(hoops)}/> }
    for i, hoop in hoops key i {
      <circle
        class="hoop"
        cx={hoop.circle.x}
        cy={hoop.circle.y}
        r={hoop.circle.radius}
        stroke="hsl({hoop.hue} 90% {hoop.circle.lightness}%)"
        fill="hsl({hoop.hue} 90% 60%)"
      />
    }
  </g>
}

pub view Thumbnail(hoops: List<Hoop>, style: Style) {
  <svg class="thumbnail" viewBox="-520 -520 1040 1040" aria-hidden="true">
    <Hoops hoops={hoops} style={style}/>
  </svg>
}

// What a pin asks for, whether or not the hoops get there.
pub view Emblem(pin: Pin, style: Style) {
  live plain = Style { ..style, has_thread: false }
  live hoops = pin.deal?.arms.size else emblem_hoops
  live angles = List.filled_by(@hoops, hoop => F64(pin.place(hoop, @hoops)))

  // An emblem's outlines are so thick that the near side of a row would hide the far.
  live palest_on_top = arrange(@angles, @plain).sorted_by(hoop => hoop.circle.lightness)

  <span class="emblem"><Thumbnail hoops={@palest_on_top} style={@plain}/></span>
}
