// The loop's most orderly moments, side by side.
import browser
import icons { Icon }
import ./motion { ticks_per_beat }
import ./order { Reading }
import ./picture { Thumbnail }
import ./playback
import ./scene { hoops_at }
import ./studio
import ./svg_files { loop_svg, sheet_svg }

fn download_sheet() {
  frames = studio.frames
  if frames.is_empty() { return }
  svg = sheet_svg(studio.design, studio.motions, frames)
  Files.download(File([svg], "hoops-contact-sheet.svg"))
}

fn download_loop() {
  Files.download(File([loop_svg(studio.design, studio.motions)], "hoops-loop.svg"))
}

pub view ContactSheet() {
  <section class="chapter" aria-label="Contact sheet">
    <header>
      <hgroup>
        <h2>"Contact sheet"</h2>
        <p>
          "The loop's most orderly figures, each at its best beat. Press one to see it on the stage."
        </p>
      </hgroup>
      <div class="row">
        <button disabled={studio.frames.is_empty()} on.click={download_sheet()}>
          <Icon name={icons.download}/>"Download sheet"
        </button>
        <button on.click={download_loop()}>
          <Icon name={icons.download}/>"Download animated loop"
        </button>
      </div>
    </header>
    if studio.frames.is_empty() {
      <p class="no-frames muted">
        "No beat is orderly enough to show. A tighter tolerance sharpens the figures."
      </p>
    }
    <div class="frames">
      for frame in studio.frames { <Frame frame={frame}/> }
    </div>
  </section>
}

view Frame(frame: Reading) {
  live style = studio.design.style

  fn show_on_stage() {
    playback.stop_at(frame.beat)
    Window.scroll_into_view("stage")
  }

  <button class="plain frame" on.click={show_on_stage()}>
    <Thumbnail
      hoops={hoops_at(studio.motions, frame.beat * ticks_per_beat, @style)}
      style={@style}
    />
    <span class="figure">{frame.figure.describe()}</span>
    <span class="details">
      <span class="when">{studio.design.describe_beat(frame.beat)}</span>
      <span class="order">"{frame.order}% order"</span>
    </span>
  </button>
}
