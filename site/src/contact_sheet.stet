// The loop's most orderly moments, side by side.
import browser
import icons { Icon }
import ./frames { Frame }
import ./picture { Thumbnail }
import ./playback
import ./scene { hoops_at }
import ./studio
import ./svg_files { loop_svg, sheet_svg }

fn download_sheet() {
  svg = sheet_svg(studio.design, studio.motions, studio.sheet)
  Files.download(File([svg], "hoops-contact-sheet.svg"))
}

fn download_loop() {
  Files.download(File([loop_svg(studio.design, studio.motions)], "hoops-loop.svg"))
}

pub view ContactSheet() {
  <section class="chapter" aria-label="Contact sheet">
    <header>
      <hgroup>
        <h2>"Contact sheet"</h2>
        <p>
          "Every met pin, and the loop's most orderly figures at their best. Press one to see it on the stage."
        </p>
      </hgroup>
      <div class="row">
        <button on.click={download_sheet()}>
          <Icon name={icons.download}/>"Download sheet"
        </button>
        <button on.click={download_loop()}>
          <Icon name={icons.download}/>"Download animated loop"
        </button>
      </div>
    </header>
    <div class="frames">
      for frame in studio.sheet.frames key frame.reading.tick { <FrameButton frame={frame}/> }
    </div>
  </section>
}

view FrameButton(frame: Frame) {
  live reading = frame.reading
  live style = studio.design.style

  fn show_on_stage() {
    playback.stop_at_tick(@reading.tick)
    Window.scroll_into_view("stage")
  }

  <button class="plain frame" on.click={show_on_stage()}>
    <Thumbnail hoops={hoops_at(studio.motions, @reading.tick, @style)} style={@style}/>
    <span class="figure">{@reading.figure.describe()}</span>
    <span class="details">
      <span class="when">{studio.design.describe_moment(@reading.tick)}</span>
      <span class="order">"{@reading.order}% order"</span>
    </span>
    if frame.mark is some(formation) { <span class="pinned">"Pinned: {formation.label}"</span> }
  </button>
}
