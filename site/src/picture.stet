// Draws hoops, on the stage and in small pictures.
import ./scene { Hoop, Style, thread_points }

pub view Hoops(hoops: List<Hoop>, style: Style) {
  <g class="hoops layout-{style.layout.name}">
    if style.has_thread { <polyline class="thread" points={thread_points(hoops)}/> }
    for i, hoop in hoops key i {
      <circle
        class="hoop"
        cx={hoop.circle.x}
        cy={hoop.circle.y}
        r={hoop.circle.radius}
        stroke="hsl({hoop.hue} 90% 68%)"
        fill="hsl({hoop.hue} 90% 60%)"
      />
    }
  </g>
}
