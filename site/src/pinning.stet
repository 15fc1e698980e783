// The selected pin, and what the designer does with pins.
import widgets/toasts
import ./fitting
import ./formations { Formation }
import ./motion { Beat, beats_per_loop }
import ./pins { Pin }
import ./placing { best_placing, green_beats }
import ./playback
import ./ranking { Ranked }
import ./studio

// This lets a view notice when the pin that's already selected is pressed again.
pub var times_selected = 0

var selected_id: Int? = none

pub live selected: Pin? = if @selected_id is some(id) {
  studio.design.pins.with_id(id)
} else {
  none
}

live is_sliding =
  studio.design.limits != studio.settled.limits or studio.design.hoops != studio.settled.hoops

// The marks follow a slider as it moves. While a pin is dragged they go by the design before the
// drag, since a pin that's dragged back to its beat hasn't changed.
pub live fitting_beats = match @selected_id {
  none => List<Beat>()
  some(id) if @is_sliding => green_beats(Ranked(studio.design), id)
  some(id) => green_beats(studio.ranked, id)
}

// The stage stops on the pin, to show how the hoops meet it. An offer may have it on another beat.
pub fn select(pin: Pin) {
  @selected_id = pin.id
  @times_selected += 1
  playback.stop_at(fitting.offer?.after.pins.with_id(pin.id)?.beat else pin.beat)
}

pub fn deselect() { @selected_id = none }

pub fn add(formation: Formation) { _ = put(best_placing(studio.ranked, formation)) }

// Returns false if the timeline refuses the pin.
pub fn put(pin: Pin) -> Bool {
  design = studio.ranked.with_pin(pin) else return false
  studio.apply(design)
  select(pin)
  true
}

// Moves a pin by so many beats, hopping over other pins and round the end of the loop.
pub fn nudge(pin: Pin, beats: Int) {
  var beat = (pin.beat + beats).floor_mod(beats_per_loop)
  while not put(Pin { ..pin, beat }) { beat = (beat + beats).floor_mod(beats_per_loop) }
}

pub fn change_formation(pin: Pin, formation: Formation) {
  if formation == pin.formation { return }
  changed = pin.with_formation(formation)
  if put(changed) and changed.deal != pin.deal {
    toasts.show("A deal is made for one number of arms, so this pin's is off. Undo brings it back.")
  }
}

pub fn toggle_lock(pin: Pin) {
  studio.apply(studio.settled.with_lock(pin.id, not pin.is_locked))
}

pub fn remove(pin: Pin) { studio.apply(studio.design.without_pin(pin.id)) }
