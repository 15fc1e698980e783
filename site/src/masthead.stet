// The title, and the buttons that act on the whole design.
import icons { Icon }
import widgets/menus
import ./earlier_loops { name_of }
import ./examples { Example }
import ./keeping
import ./opening
import ./studio

pub view Masthead() {
  <header class="masthead">
    <h1>"Hoops in Step"</h1>
    <p class="muted">
      "Pin figures to the timeline. Every hoop finds a steady speed that gets it there."
    </p>
    <div class="actions">
      <button
        class="ghost icon"
        aria-label="Undo"
        data-tip="Undo"
        disabled={not studio.can_undo}
        on.click={studio.undo()}
      >
        <Icon name={icons.undo_2}/>
      </button>
      <button
        class="ghost icon"
        aria-label="Redo"
        data-tip="Redo"
        disabled={not studio.can_redo}
        on.click={studio.redo()}
      >
        <Icon name={icons.redo_2}/>
      </button>
      <button
        class="ghost icon"
        aria-label="Copy link"
        data-tip="Copy a link to this loop"
        on.click={opening.copy_link()}
      >
        <Icon name={icons.link}/>
      </button>
      <menus.Menu>
        view label() { "Start from" <Icon name={icons.chevron_down}/> }
        for example in Example.all {
          <menus.MenuItem on.click={_ = opening.open(example.design())}>
            {example.label}
          </menus.MenuItem>
        }
        if not keeping.earlier.is_empty() { <EarlierItems/> }
      </menus.Menu>
    </div>
  </header>
}

view EarlierItems() {
  <hr/>
  <div class="earlier" role="group" aria-labelledby="earlier">
    <p id="earlier" class="hint">"Your earlier loops, newest first"</p>
    for i, design in keeping.earlier key i {
      <menus.MenuItem on.click={_ = opening.open(design)}>{name_of(design)}</menus.MenuItem>
    }
  </div>
}
