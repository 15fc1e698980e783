// Dragging a pin along the timeline.
import browser
import page
import ./design { Design }
import ./motion { Beat, beats_per_loop }
import ./pinning
import ./pins { Pin }
import ./studio

// A hand that shakes by fewer pixels than this is clicking, and not dragging.
const click_slop = 4.0

data Grip {
  // This is the pin as it was drawn under the pointer. A typed beat may have moved it since.
  pin: Pin,
  pointer: Int,
  from_x: F64,
  pixels_per_beat: F64,
  has_moved: Bool = false,
  // What the drag starts from. It's none until any typed beat has taken effect.
  design: Design? = none,
}

var grip: Grip? = none
pub live is_holding = @grip is not none

// Any other change ends the drag, since the pin may be gone.
task release_on_change {
  restart on studio.settled

  if @grip?.design is some(design) and design != studio.settled { @grip = none }
}

fn Grip.is_near_start(self, x: F64) -> Bool { (x - @from_x).abs() < click_slop }

fn Grip.beat_at(self, x: F64) -> Beat {
  if @is_near_start(x) { return @pin.beat }
  (F64(@pin.beat) + (x - @from_x) / @pixels_per_beat).round().to_int_clamped(0, beats_per_loop - 1)
}

pub fn grab(pin: Pin, event: PointerEvent) {
  track = page.rect("#track") else return
  if event.button != 0 { return }
  cancel()
  leave_field_and_select(pin.id)
  pixels_per_beat = track.width / F64(beats_per_loop)
  @grip = Grip { pin, pointer: event.id, from_x: event.client_x, pixels_per_beat }
}

// Selecting a pin replaces the Beat field. That has to lose the focus first, or it would never send
// what was typed in it.
action leave_field_and_select(id: Int) {
  restart if running

  if document.query_selector("#beat") is some(field) { field.blur() }
  await next_draw()
  if edit @grip is some(held) { held.design = studio.settled }
  select(id)
}

fn select(id: Int) {
  if studio.design.pins.with_id(id) is some(pin) { pinning.select(pin) }
}

pub fn follow(event: PointerEvent) {
  held = @grip else return
  if held.pointer != event.id { return }
  if not held.has_moved and held.is_near_start(event.client_x) { return }
  @grip = Grip { ..held, has_moved: true }

  // Over a beat that's taken, the pin stays where it last was.
  moved = Pin { ..held.pin, beat: held.beat_at(event.client_x) }
  if studio.ranked.with_pin(moved) is some(design) {
    studio.preview(design)
    pinning.select(moved)
  }
}

pub fn let_go(event: PointerEvent) {
  if @grip?.pointer != event.id { return }
  @grip = none
  studio.keep_draft()
}

pub fn cancel() {
  held = @grip.take() else return
  studio.drop_draft()
  select(held.pin.id)
}
