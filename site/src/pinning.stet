// The selected pin, and what the designer does with pins.
import ./pins { Pin }
import ./playback
import ./studio

var selected_id: Int? = none

pub live selected: Pin? = if @selected_id is some(id) {
  studio.design.pins.with_id(id)
} else {
  none
}

// The stage stops on the pin, to show how the hoops meet it.
pub fn select(pin: Pin) {
  @selected_id = pin.id
  playback.stop_at(pin.beat)
}
