// The loop from left to right: its pins, how orderly each beat is, and the playhead.
import ./motion { beats_per_loop, ticks_per_loop }
import ./pin_heads { PinHeads }
import ./pinning
import ./playback
import ./studio

pub view Timeline() {
  <div class="timeline">
    <PinHeads/>
    <div id="track" class="track">
      <FittingBeats/>
      <OrderBars/>
      <div class="playhead" style.left="{F64(playback.tick * 100) / F64(ticks_per_loop)}%"></div>
      <input
        type="range"
        aria-label="Playhead"
        min="0"
        max={beats_per_loop - 1}
        value={playback.beat}
        on.pointerdown={playback.stop_at(playback.beat)}
        on.input={playback.stop_at(value)}
      />
    </div>
    <div class="ruler" aria-hidden="true">
      for beat in 0..=beats_per_loop by 10 { <span>"{beat}"</span> }
    </div>
  </div>
  <p class="legend">
    <span class="of-order">"How orderly each beat is"</span>
    if pinning.selected is not none { <span class="of-fits">"Where the selected pin fits"</span> }
  </p>
}

view FittingBeats() {
  <svg class="fits" viewBox="0 0 {beats_per_loop} 1" preserveAspectRatio="none" aria-hidden="true">
    for beat in pinning.fitting_beats { <rect x={F64(beat) - 0.5} width="1" height="1"/> }
  </svg>
}

view OrderBars() {
  <svg
    class="order-bars"
    viewBox="0 0 {beats_per_loop} 100"
    preserveAspectRatio="none"
    aria-hidden="true"
  >
    for beat, reading in studio.readings {
      <rect
        class.perfect={reading.order == 100}
        x={F64(beat) - 0.35}
        y={100 - reading.order}
        width="0.7"
        height={reading.order}
      />
    }
  </svg>
}
