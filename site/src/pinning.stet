// The selected pin, and what the designer does with pins.
import ./formations { Formation }
import ./leeway { Leeway }
import ./motion { Beat, beats_per_loop }
import ./pins { Pin }
import ./playback
import ./studio

// This lets a view notice when the pin that's already selected is pressed again.
pub var times_selected = 0

var selected_id: Int? = none

pub live selected: Pin? = if @selected_id is some(id) {
  studio.design.pins.with_id(id)
} else {
  none
}

pub live fitting_beats = if @selected is some(pin) { beats_that_fit(pin) } else { List<Beat>() }

// Moving a pin puts it behind the others, so its own beat is judged by how things stand.
fn beats_that_fit(pin: Pin) -> List<Beat> {
  var beats = Leeway.without(studio.design, pin.id).fitting_beats(pin).filter(it => it != pin.beat)
  if studio.misses_of(pin).is_empty() { beats.push(pin.beat) }
  beats
}

// The stage stops on the pin, to show how the hoops meet it.
pub fn select(pin: Pin) {
  @selected_id = pin.id
  @times_selected += 1
  playback.stop_at(pin.beat)
}

pub fn deselect() { @selected_id = none }

pub fn add(formation: Formation) {
  pin = Pin { id: studio.design.pins.unused_id(), formation, beat: 0 }
  _ = put(Leeway(studio.design).best_placing(pin))
}

// Returns false if the timeline refuses the pin.
pub fn put(pin: Pin) -> Bool {
  design = studio.design.with_pin(pin) else return false
  studio.apply(design)
  select(pin)
  true
}

// Moves a pin by so many beats, hopping over other pins and round the end of the loop.
pub fn nudge(pin: Pin, beats: Int) {
  var beat = (pin.beat + beats).floor_mod(beats_per_loop)
  while not put(Pin { ..pin, beat }) { beat = (beat + beats).floor_mod(beats_per_loop) }
}

pub fn remove(pin: Pin) { studio.apply(studio.design.without_pin(pin.id)) }
