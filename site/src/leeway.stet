// Where one more pin could go, given what the others already ask of the hoops.
import ./choice { keep_in_order }
import ./design { Design }
import ./motion { Beat, Speed, beats_per_loop, top_speed }
import ./pins { Pin }
import ./plan { targets_for }
import ./search { Target, solution_at }

// The targets that a hoop is bound to, and the speeds that they leave it.
data HoopLeeway { kept: List<Target>, speeds: List<Speed> }

pub type Leeway { design: Design, hoops: List<HoopLeeway> }

pub fn Leeway.new(design: Design) -> Leeway {
  Leeway { design, hoops: List.filled_by(design.hoops, hoop => leeway_of(design, hoop)) }
}

// The leeway for moving a pin that's already on the timeline.
pub fn Leeway.without(take design: Design, id: Int) -> Leeway {
  design.pins.remove(id)
  Leeway(design)
}

fn leeway_of(design: Design, hoop: Size) -> HoopLeeway {
  kept = keep_in_order(targets_for(design.pins.all, hoop, design.hoops), design.limits)
  var speeds = List<Speed>()
  for speed in -top_speed..=top_speed {
    if solution_at(speed, kept, design.limits) is not none { speeds.push(speed) }
  }

  HoopLeeway { kept, speeds }
}

fn Leeway.can_meet(self, hoop: Size, pin: Pin) -> Bool {
  added = Target { beat: pin.beat, angle: pin.place(hoop, @design.hoops) }
  targets = @hoops[hoop].kept + [added]
  @hoops[hoop].speeds.any(speed => solution_at(speed, targets, @design.limits) is not none)
}

// How many hoops would miss this pin.
pub fn Leeway.misses(self, pin: Pin) -> Int {
  var misses = 0
  for hoop in 0..@hoops.size {
    if not @can_meet(hoop, pin) { misses += 1 }
  }

  misses
}

// This stops at the first hoop that would miss, so it's far quicker than counting them.
pub fn Leeway.fits(self, pin: Pin) -> Bool {
  for hoop in reverse 0..@hoops.size {
    if not @can_meet(hoop, pin) { return false }
  }

  true
}

// The pin as it would be on each free beat.
fn Leeway.placings(self, pin: Pin) -> List<Pin> {
  everywhere = List.filled_by(beats_per_loop, beat => Pin { ..pin, beat })
  everywhere.filter(it => @design.pins.on_beat(it.beat) is none)
}

fn Leeway.placings_either_way(self, pin: Pin) -> List<Pin> {
  @placings(Pin { ..pin, is_mirrored: false }) + @placings(Pin { ..pin, is_mirrored: true })
}

pub fn Leeway.fitting_beats(self, pin: Pin) -> List<Beat> {
  @placings(pin).filter(it => @fits(it)).map(it => it.beat)
}

pub fn Leeway.fits_somewhere(self, pin: Pin) -> Bool {
  @placings_either_way(pin).any(it => @fits(it))
}

// A new pin goes where the fewest hoops miss it, and then as far from the others as it can.
pub fn Leeway.best_placing(self, pin: Pin) -> Pin {
  placings = @placings_either_way(pin).sorted_by(it => -@clearance(it.beat))
  if placings.first_where(it => @fits(it)) is some(fitting) { return fitting }
  placings.min_by(it => @misses(it)) else panic("there are more beats than pins")
}

fn Leeway.clearance(self, beat: Beat) -> Int {
  @design.pins.all.map(pin => beats_apart(pin.beat, beat)).min() else beats_per_loop
}

// The loop's last beat is next to its first.
pub fn beats_apart(a: Beat, b: Beat) -> Int { min((a - b).abs(), beats_per_loop - (a - b).abs()) }
