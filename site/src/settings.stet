// The controls for the number of hoops, the loop's length and the limits on the search.
import widgets/range_slider { Range }
import widgets/toasts
import ./design { Design, max_seconds, min_seconds }
import ./formations { max_hoops, min_hoops }
import ./limits { Direction, Limits, max_tolerance }
import ./motion { top_speed }
import ./studio

fn preview_limits(limits: Limits) { studio.preview(Design { ..studio.design, limits }) }

fn keep_change() {
  before = studio.settled
  if studio.design.hoops != before.hoops and before.pins.all.any(pin => pin.deal is not none) {
    toasts.show("A deal is made for one number of hoops, so every deal is off.")
  }

  studio.keep_draft()
}

// Each control previews as it moves. Its change bubbles up here, so a whole slide is one change.
// A slide that ends where it began sends no change, so letting go counts too.
pub view Settings() {
  live design = studio.design
  live limits = @design.limits

  <div
    class="settings"
    on.change={keep_change()}
    on.pointerup={keep_change()}
    on.pointercancel={keep_change()}
  >
    <Setting
      name="Speeds"
      shown="{@limits.slowest} to {@limits.fastest} turns"
      hint="Whole turns in one loop. A wider range meets more pins."
    >
      <SpeedRange limits={@limits}/>
    </Setting>
    <div class="segmented" role="group" aria-label="Direction">
      for direction in Direction.all {
        <button
          aria-pressed={direction == @limits.direction}
          on.click={studio.apply(Design { ..@design, limits: Limits { ..@limits, direction } })}
        >
          {direction.label}
        </button>
      }
    </div>
    <Setting
      name="Tolerance"
      shown="{@limits.tolerance}°"
      hint="How far from its place a hoop may be, and still meet a pin."
    >
      <input
        type="range"
        aria-label="Tolerance"
        min="0"
        max={max_tolerance}
        value={@limits.tolerance}
        on.input={preview_limits(Limits { ..@limits, tolerance: value })}
      />
    </Setting>
    <Setting
      name="Hoops"
      shown="{@design.hoops}"
      hint="More hoops draw finer figures, and need more speeds."
    >
      <input
        type="range"
        aria-label="Hoops"
        min={min_hoops}
        max={max_hoops}
        value={@design.hoops}
        on.input={studio.preview(studio.settled.with_hoops(value))}
      />
    </Setting>
    <Setting
      name="Loop length"
      shown="{@design.seconds} s"
      hint="This sets the pace, and changes no figure."
    >
      <input
        type="range"
        aria-label="Loop length"
        min={min_seconds}
        max={max_seconds}
        step="6"
        value={@design.seconds}
        on.input={studio.preview(Design { ..@design, seconds: value })}
      />
    </Setting>
  </div>
}

view Setting(name: Str, shown: Str, hint: Str, children: view()) {
  <div class="setting">
    <p class="reading">{name} <output>{shown}</output></p>
    children()
    <p class="hint">{hint}</p>
  </div>
}

// The slider has to be tied to a var, which follows the design when something else changes that.
view SpeedRange(limits: Limits) {
  var range = Range { low: limits.slowest, high: limits.fastest }

  task follow_design {
    restart on limits

    @range = Range { low: limits.slowest, high: limits.fastest }
  }

  <range_slider.Slider
    aria-label="Speeds"
    low_label="Slowest"
    high_label="Fastest"
    max={top_speed}
    value={edit @range}
    on.input={preview_limits(Limits { ..limits, slowest: @range.low, fastest: @range.high })}
  />
}
