// How one hoop moves. Time and angles are whole numbers, so nothing drifts however long it plays.

pub const beats_per_loop = 120
pub const ticks_per_beat = 1000
pub const ticks_per_loop = beats_per_loop * ticks_per_beat
pub const top_speed = 60

// This is how far a hoop of speed 1 goes in a beat.
const degrees_per_beat = 360 / beats_per_loop

// Degrees clockwise from the top.
pub type Angle = Int where 0 <= it < 360

// A moment that a formation can be pinned to.
pub type Beat = Int where 0 <= it < beats_per_loop

// A moment of playback, from the start of the loop to its very end.
pub type Tick = Int where 0 <= it <= ticks_per_loop

// An angle as it's played, in thousandths of a degree. As an Int, it takes twice as long to read.
pub type Phase = i32 where 0 <= it < 360_000

// Whole turns in one loop. A negative speed is counterclockwise.
pub type Speed = Int where -top_speed <= it <= top_speed

pub data Motion { speed: Speed, start: Angle }

// A speed beats a faster one, whichever way each goes, and clockwise wins a tie.
pub spec fn is_preferred(speed: Speed, other: Speed) -> Bool {
  speed.abs() < other.abs() or speed.abs() == other.abs() and speed >= other
}

pub fn wrap(degrees: Int) -> Angle { degrees.floor_mod(360) }

// The shorter way round from one angle to another, which is negative if it's counterclockwise.
pub fn offset(from: Angle, to: Angle) -> Int {
  claim -180 <= result < 180
  claim (from + result).floor_mod(360) == to

  wrap(to - from + 180) - 180
}

// How many degrees apart two angles are.
pub fn gap(a: Angle, b: Angle) -> Int {
  claim result == min((a - b).abs(), 360 - (a - b).abs())

  offset(a, b).abs()
}

// How far round a hoop of this speed has come by this beat.
pub fn travel(speed: Speed, beat: Beat) -> Angle { wrap(speed * beat * degrees_per_beat) }

pub fn Motion.angle_at(self, beat: Beat) -> Angle { wrap(@start + travel(@speed, beat)) }

pub fn Motion.phase_at(self, tick: Tick) -> Phase {
  i32((@start * 1000 + @speed * tick * degrees_per_beat).floor_mod(360_000))
}

pub proof fn returns_to_its_start(motion: Motion) {
  claim motion.phase_at(0) == motion.start * 1000
  claim motion.phase_at(ticks_per_loop) == motion.start * 1000
}

// Every tick moves a hoop by the same amount, even the one on which the loop starts over.
pub proof fn never_jumps(motion: Motion, tick: Tick) {
  require tick < ticks_per_loop
  claim motion.phase_at((tick + 1) % ticks_per_loop)
    == (motion.phase_at(tick) + motion.speed * degrees_per_beat).floor_mod(360_000)
}

// The search works in beats, and what it finds is what's played.
pub proof fn plays_what_was_planned(motion: Motion, beat: Beat) {
  claim motion.phase_at(beat * ticks_per_beat) == motion.angle_at(beat) * 1000
}
