// The buttons and the clock above the timeline.
import icons { Icon }
import ./playback
import ./studio
import ./style_picker { StylePicker }

pub view Transport() {
  <div class="transport">
    <button
      class="primary play"
      data-tip="Play or pause"
      data-tip-keys="K"
      on.click={playback.toggle()}
    >
      if playback.is_playing {
        <Icon name={icons.pause}/>"Pause"
      } else {
        <Icon name={icons.play}/>"Play"
      }
    </button>
    <span class="clock">{studio.design.describe_moment(playback.clock)}</span>
    <StylePicker/>
  </div>
}
