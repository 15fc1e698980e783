// The selected pin's controls.
import icons { Icon }
import widgets/menus
import ./beat_field { BeatField }
import ./formations { Formation }
import ./keys { shortcut_of }
import ./motion { wrap }
import ./pinning
import ./pins { Pin, turn_step }
import ./playback
import ./verdict { Verdict }

pub view Inspector() {
  <section class="inspector" aria-label="Selected pin" tabindex="-1">
    if pinning.selected is some(pin) {
      <header>
        <h2>{pin.formation.label}</h2>
        <button
          class="ghost small"
          data-tip="No offer moves a locked pin"
          aria-pressed={pin.is_locked}
          on.click={pinning.toggle_lock(pin)}
        >
          <Icon name={if pin.is_locked { icons.lock } else { icons.lock_open }}/>"Lock"
        </button>
        <button class="ghost small" on.click={pinning.remove(pin)}>
          <Icon name={icons.x}/>"Remove"
        </button>
      </header>
      <FormationPicker key={pin.id} pin={pin}/>
      <PinControls key={pin.id} pin={pin}/>
      <Verdict pin={pin}/>
    } else {
      <h2>"How it works"</h2>
      <ol>
        <li>"Pick a formation. It lands on the beat that suits it best."</li>
        <li>"Drag its pin along the timeline. On a green beat, every hoop can make it."</li>
        <li>
          "Press Play. Each hoop takes the slowest whole number of turns that meets every pin."
        </li>
      </ol>
    }
  </section>
}

// A plain <select> changes at each arrow key, so the formations on the way would take a deal off.
view FormationPicker(pin: Pin) {
  <div class="picker">
    <label for="formation">"Formation"</label>
    <menus.Select id="formation" popup_label="Formation" on.keydown={play_on_k(event)}>
      view label() { {pin.formation.label} }
      for formation in Formation.all {
        <menus.Option
          selected={formation == pin.formation}
          on.click={pinning.change_formation(pin, formation)}
        >
          {formation.label}
        </menus.Option>
      }
    </menus.Select>
  </div>
}

view PinControls(pin: Pin) {
  var complaint = ""

  fn turn_by(degrees: Int) {
    _ = pinning.put(Pin { ..pin, turn: wrap(pin.turn + degrees) })
  }

  <div class="controls">
    <label>"Beat" <BeatField pin={pin} complaint={edit @complaint}/></label>
    <div class="turn" role="group" aria-label="Turn">
      <button class="icon" aria-label="Turn left" on.click={turn_by(-turn_step)}>
        <Icon name={icons.rotate_ccw}/>
      </button>
      <output>"{pin.turn}°"</output>
      <button class="icon" aria-label="Turn right" on.click={turn_by(turn_step)}>
        <Icon name={icons.rotate_cw}/>
      </button>
    </div>
    <button
      aria-pressed={pin.is_mirrored}
      on.click={_ = pinning.put(Pin { ..pin, is_mirrored: not pin.is_mirrored })}
    >
      "Mirror"
    </button>
  </div>
  if pin.deal is not none {
    <div class="deal">
      <p class="hint">"A fit dealt its hoops among its arms."</p>
      <button class="small" on.click={_ = pinning.put(Pin { ..pin, deal: none })}>
        "Usual arms"
      </button>
    </div>
  }
  if not @complaint.is_empty() { <p class="danger" role="alert">{@complaint}</p> }
}

// The closed list takes every letter as the start of a name, so the page would never hear its K.
fn play_on_k(event: KeyEvent) {
  if shortcut_of(event) != :play { return }
  menus.close_menu()
  playback.toggle()
}
