// The playhead.
import ./motion { Beat, Tick, beats_per_loop, ticks_per_beat, ticks_per_loop }
import ./studio

// A hidden tab gets no frames, and shouldn't leap ahead when it comes back.
const longest_frame_ms = 250.0

pub var tick: Tick = 0
pub var is_playing = is_motion_welcome()
pub live beat: Beat = @tick / ticks_per_beat % beats_per_loop
pub live is_on_beat = not @is_playing and @tick % ticks_per_beat == 0

// The clock counts whole beats, unless the stage is on the very moment that it was sent to.
var sent_to: Tick = 0
pub live clock: Tick = if @tick == @sent_to { @tick } else { @beat * ticks_per_beat }

fn is_motion_welcome() -> Bool { not Window.matches_media("(prefers-reduced-motion: reduce)") }

pub fn toggle() { @is_playing = not @is_playing }

pub fn play_if_welcome() {
  if is_motion_welcome() { @is_playing = true }
}

pub fn rewind() { @tick = 0 }

pub fn stop_at(wanted: Beat) { stop_at_tick(wanted * ticks_per_beat) }

pub fn stop_at_tick(wanted: Tick) {
  @is_playing = false
  @tick = wanted
  @sent_to = wanted
}

task play {
  run while @is_playing

  var last_frame = await Window.next_frame()
  var ticks_due = 0.0
  loop {
    now = await Window.next_frame()
    seconds = min(now - last_frame, longest_frame_ms) / 1000.0
    last_frame = now
    ticks_due += seconds * F64(ticks_per_loop) / F64(studio.design.seconds)
    ticks = ticks_due.to_int_clamped(0, ticks_per_loop)
    ticks_due -= F64(ticks)
    @tick = (@tick + ticks) % ticks_per_loop
  }
}
