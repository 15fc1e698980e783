// The pins above the timeline.
import icons { Icon }
import ./dragging
import ./motion { beats_per_loop }
import ./picture { Emblem }
import ./pinning
import ./pins { Pin }
import ./spacing { spread_out }
import ./studio

// `along` is where the head is drawn, in beats.
data Head { pin: Pin, along: Int }

// How many beats a head covers, in a window that's this many pixels wide.
table head_room(window_width: Int) -> Int {
  0..=519    => 16
  520..=1199 => 11
  else       => 7
}

var window_width = Window.size().0

task follow_window {
  loop {
    await Window.wait_for(["resize"])
    @window_width = Window.size().0
  }
}

// They're in the order of their ids, since an element that moves in the page loses the pointer.
fn place_heads(pins: [Pin], room: Int) -> List<Head> {
  along = spread_out(pins.map(pin => Int(pin.beat)), room)
  List.filled_by(pins.size, i => Head { pin: pins[i], along: along[i] }).sorted_by(it => it.pin.id)
}

pub view PinHeads() {
  live heads = place_heads(studio.design.pins.in_time_order(), head_room(@window_width))

  <div class="heads" tabindex="-1">
    if @heads.is_empty() {
      <p class="muted">"Nothing is pinned. Pick a formation to begin."</p>
    }
    for head in @heads key head.pin.id { <PinHead pin={head.pin} along={head.along}/> }
  </div>
  <svg class="stems" viewBox="0 0 {beats_per_loop} 1" preserveAspectRatio="none" aria-hidden="true">
    for head in @heads key head.pin.id { <line x1={head.along} y1="0" x2={head.pin.beat} y2="1"/> }
  </svg>
}

view PinHead(pin: Pin, along: Int) {
  live misses = studio.misses_of(pin).size
  live lock = if pin.is_locked { ", locked" } else { "" }
  live deal = if pin.deal is none { "" } else { ", arms dealt" }
  live verdict = if @misses > 0 { ", missed" } else { "" }

  <button
    class="plain pin"
    class.missed={@misses > 0}
    style.left="{F64(along * 100) / F64(beats_per_loop)}%"
    aria-label="{pin.formation.label} on beat {pin.beat}{@lock}{@deal}{@verdict}"
    aria-pressed={pinning.selected == pin}
    on.click={pinning.select(pin)}
    on.pointerdown={dragging.grab(pin, event)}
    on.pointermove={dragging.follow(event)}
    on.pointerup={dragging.let_go(event)}
    on.pointercancel={dragging.cancel()}
    on.keydown={press_key(pin, event)}
  >
    <Emblem pin={pin} style={studio.design.style}/>
    if pin.is_locked { <span class="mark locked"><Icon name={icons.lock}/></span> }
    if pin.deal is not none {
      <span class="mark dealt"><Icon name={icons.shuffle}/></span>
    }
    if @misses > 0 { <span class="miss-count">"{@misses}"</span> }
  </button>
}

fn press_key(pin: Pin, event: KeyEvent) {
  // With these held, a key is the browser's, such as Alt+Left for Back.
  if event.alt or event.ctrl or event.meta { return }

  stride = if event.shift { 10 } else { 1 }
  match event.key {
    "Escape" => dragging.cancel()
    _ if dragging.is_holding => return
    "ArrowLeft" => pinning.nudge(pin, -stride)
    "ArrowRight" => pinning.nudge(pin, stride)
    "Delete" | "Backspace" => pinning.remove(pin)
    else => return
  }

  event.prevent_default()
}
