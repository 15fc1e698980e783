// Dragging a pin along the timeline.
import page
import ./beat_field
import ./design { Design }
import ./motion { Beat, beats_per_loop }
import ./pinning
import ./pins { Pin }
import ./studio

// A hand that shakes by fewer pixels than this is clicking, and not dragging.
const click_slop = 4.0

data Grip {
  // This is the pin as it was drawn under the pointer. A typed beat may have moved it since.
  pin: Pin,
  pointer: Int,
  from_x: F64,
  pixels_per_beat: F64,
  // What the drag starts from.
  design: Design,
  has_moved: Bool = false,
}

var grip: Grip? = none
pub live is_holding = @grip is not none

// Any other change ends the drag, since the pin may be gone.
task release_on_change {
  restart on studio.settled

  if @grip is some(held) and held.design != studio.settled { @grip = none }
}

fn Grip.beat_at(self, x: F64) -> Beat {
  (F64(@pin.beat) + (x - @from_x) / @pixels_per_beat).round().to_int_clamped(0, beats_per_loop - 1)
}

pub action grab(pin: Pin, event: PointerEvent) {
  restart if running

  track = page.rect("#track") else return
  if event.button != 0 { return }
  cancel()

  // A typed beat is a change of its own, so it comes first. The page takes no input in this wait.
  await beat_field.leave()
  @grip = Grip {
    pin,
    pointer: event.id,
    from_x: event.client_x,
    pixels_per_beat: track.width / F64(beats_per_loop),
    design: studio.settled,
  }

  select(pin.id)
}

fn select(id: Int) {
  if studio.design.pins.with_id(id) is some(pin) { pinning.select(pin) }
}

pub fn follow(event: PointerEvent) {
  held = @grip else return
  if held.pointer != event.id { return }

  // Near its start, a press that hasn't yet moved is a click, and must leave a typed beat alone.
  // A drag that has come back there puts the pin back, though on a phone the slop is over a beat.
  is_near_start = (event.client_x - held.from_x).abs() < click_slop
  if is_near_start and not held.has_moved { return }
  @grip = Grip { ..held, has_moved: true }
  moved = if is_near_start {
    held.pin
  } else {
    Pin { ..held.pin, beat: held.beat_at(event.client_x) }
  }

  // Over a beat that's taken, the pin stays where it last was.
  if studio.ranked.with_pin(moved) is some(design) {
    studio.preview(design)
    pinning.select(moved)
  }
}

pub fn let_go(event: PointerEvent) {
  if @grip?.pointer != event.id { return }
  @grip = none
  studio.keep_draft()
}

pub fn cancel() {
  held = @grip.take() else return
  studio.drop_draft()
  select(held.pin.id)
}
