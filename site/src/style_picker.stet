// The controls for how the hoops are drawn, which change nothing about how they move.
import ./design { Design }
import ./scene { Colors, Layout, Style }
import ./studio

fn restyle(style: Style) { studio.apply(Design { ..studio.design, style }) }

pub view StylePicker() {
  live style = studio.design.style

  <div class="style-picker">
    <div class="segmented" role="group" aria-label="Layout">
      for layout in Layout.all {
        <button
          aria-pressed={layout == @style.layout}
          on.click={restyle(Style { ..@style, layout })}
        >
          {layout.label}
        </button>
      }
    </div>
    <div class="swatches" role="group" aria-label="Colors">
      for colors in Colors.all {
        <button
          class="plain swatch of-{colors.name}"
          aria-label={colors.label}
          data-tip={colors.label}
          aria-pressed={colors == @style.colors}
          on.click={restyle(Style { ..@style, colors })}
        ></button>
      }
    </div>
    <label>
      <input
        type="checkbox"
        checked={@style.has_thread}
        on.change={restyle(Style { ..@style, has_thread: checked })}
      />
      "Thread"
    </label>
  </div>
}
