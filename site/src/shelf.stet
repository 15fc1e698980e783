// The formations to pick from.
import ./formations { Formation }
import ./picture { Emblem }
import ./pinning
import ./pins { Pin, max_pins }
import ./placing { fitting_formations }
import ./studio

pub view Shelf() {
  live fitting = fitting_formations(studio.ranked)
  live is_full = studio.design.pins.all.size == max_pins

  <div class="shelf">
    for formation in Formation.all {
      sample = Pin { id: 0, formation, beat: 0 }
      <button
        class="plain formation"
        aria-label="Pin {formation.label}"
        disabled={@is_full}
        on.click={pinning.add(formation)}
      >
        <span class="sample"><Emblem pin={sample} style={studio.design.style}/></span>
        {formation.label}
        if @fitting.has(formation) { <span class="fit-dot"></span> }
      </button>
    }
  </div>
  <p class="hint">
    if @is_full {
      "The timeline holds {max_pins} pins. Remove one to add another."
    } else {
      "Pick one to pin it. " <span class="fit-dot"></span> " has a free beat where it fits."
    }
  </p>
}
