// The field where the selected pin's beat is typed. Typing moves nothing until it's entered.
import browser
import ./keys { shortcut_of }
import ./motion { Beat, beats_per_loop }
import ./pinning
import ./pins { Pin }
import ./studio

const field_id = "beat"

// Leaves the field, and returns once anything that was typed has taken effect. Await this before
// selecting another pin, which replaces the field, since one that's removed loses its typing.
pub fn leave() {
  if document.query_selector("#{field_id}") is some(field) { field.blur() }
  await next_draw()
}

// `complaint` says why a beat was refused, until the pin changes. It's too long to show in here.
pub view BeatField(pin: Pin, edit complaint: Text) {
  // What's been typed and not yet entered, and what the Undo key took out of the field.
  var typing: Text? = none
  var taken_back: Text? = none

  task forget_complaint {
    restart on pin

    @complaint = ""
  }

  fn move_to(typed: Str) {
    beat = parse_beat(typed) else {
      @complaint = "Choose a whole beat from 0 to {beats_per_loop - 1}."
      return
    }

    @complaint = if pinning.put(Pin { ..pin, beat }) {
      ""
    } else {
      "Beat {beat} already has a pin."
    }
  }

  // This takes the typing, so calling it again does nothing.
  fn enter() {
    @taken_back = none
    if @typing.take() is some(typed) and typed != "{pin.beat}" { move_to(typed) }
  }

  fn undo() {
    @taken_back = @typing.take()
    if @taken_back is none { studio.undo() }
  }

  fn redo() {
    if @typing is not none { return }
    @typing = @taken_back.take()
    if @typing is none { studio.redo() }
  }

  // The browser's own undo would go back past a beat that's entered, and leave the pin behind.
  fn press_key(event: KeyEvent) {
    match shortcut_of(event) {
      some(:undo) => undo()
      some(:redo) => redo()
      else => return
    }

    event.prevent_default()
  }

  // A beat is entered by Enter, by leaving the field, or by its arrows, which only send a change.
  // A change can't stand for all three, since the browser may send none after the undo keys.
  <input
    id={field_id}
    type="number"
    min="0"
    max={beats_per_loop - 1}
    value={@typing else "{pin.beat}"}
    on.input={@typing = value}
    on.keydown.enter={enter()}
    on.blur={enter()}
    on.change={enter()}
    on.keydown={press_key(event)}
  />
}

fn parse_beat(typed: Str) -> Beat? { Beat.of(try typed.trim().to_int()) }
