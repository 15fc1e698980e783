// Deals the hoops among the pins' arms, once each pin has its beat.
import ./deals { Arm, Deal, max_arms }
import ./formations { HoopCount }
import ./limits { Limits }
import ./motion { Angle, Speed, offset, top_speed, travel, wrap }
import ./pins { Pin }

// One arm of each pin, as a number in base 6. A pin's digit counts the arms on from the hoop's
// usual one, and the digits go in timeline order. So the smallest combination wins a tie.
type Combination = Int

// A pin, and what a 1 in its digit is worth.
data Seat { pin: Pin, unit: Int }

fn Seat.arm_in(self, combination: Combination, hoop: Size) -> Arm {
  (@pin.formation.usual_arm(hoop) + combination / @unit % max_arms) % @pin.formation.arms
}

// At this speed, any start from `from` to `from + spare` takes a hoop to these arms.
data Way { speed: Speed, from: Angle, spare: Int, arms: Combination }

// Before there's a pin, every start will do.
const any_start = 359

// What's left of a way, if its start also has to be from `from` to `from + spare`.
fn Way.narrowed(self, from: Angle, spare: Int, arms: Combination) -> Way? {
  if @spare == any_start { return Way { speed: @speed, from, spare, arms } }
  shift = offset(@from, from)
  (low, high) = (max(0, shift), min(@spare, shift + spare))
  if low > high { return none }
  Way { speed: @speed, from: wrap(@from + low), spare: high - low, arms }
}

// Every way for each hoop to meet some pins, on any of their arms. Pins are added one at a time, so
// that a search can give up on a timing as soon as a part of it is hopeless.
pub type Dealer { hoops: HoopCount, limits: Limits, seats: List<Seat>, ways: List<List<Way>> }

pub fn Dealer.new(hoops: HoopCount, limits: Limits) -> Dealer {
  var ways = List<Way>()
  for speed in -top_speed..=top_speed {
    if limits.allows(speed) { ways.push(Way { speed, from: 0, spare: any_start, arms: 0 }) }
  }

  Dealer { hoops, limits, seats: [], ways: List.filled(hoops, ways) }
}

// `pins_after` counts the pins that follow this one on the timeline. The result is none if no deal
// could work, since a hoop can't meet the pins, or an arm of this one is bound to be thin.
pub fn Dealer.with_pin(self, pin: Pin, pins_after: Size) -> Dealer? {
  seat = Seat { pin, unit: max_arms.pow(pins_after) }
  var ways = List<List<Way>>(), waits = List.filled(pin.formation.arms, 0)
  for hoop in reverse 0..@hoops {
    narrowed = @ways_with(seat, hoop)
    for edit wait in waits { wait += 1 }
    for way in narrowed { waits[seat.arm_in(way.arms, hoop)] = 0 }
    if narrowed.is_empty() or waits.has(2 * pin.formation.arms) { return none }
    ways.push(narrowed)
  }

  ways.reverse()
  Dealer { hoops: @hoops, limits: @limits, seats: @seats + [seat], ways }
}

fn Dealer.ways_with(self, seat: Seat, hoop: Size) -> List<Way> {
  var ways = List<Way>()
  for digit in 0..seat.pin.formation.arms {
    arm = digit * seat.unit
    earliest = seat.pin.place_on(seat.arm_in(arm, hoop), hoop, @hoops) - @limits.tolerance
    for way in @ways[hoop] {
      from = wrap(earliest - travel(way.speed, seat.pin.beat))
      if way.narrowed(from, 2 * @limits.tolerance, way.arms + arm) is some(it) { ways.push(it) }
    }
  }

  ways
}

// The pins with fresh deals, in the order that they were added. It's none if an arm comes out thin.
pub fn Dealer.deal(self) -> List<Pin>? {
  var waits = @seats.map(seat => List.filled(seat.pin.formation.arms, 0))
  var chosen: List<Combination> = List.filled(@hoops, 0)
  for hoop in reverse 0..@hoops {
    best = try @ways[hoop].min_by(way => (-@total_wait(waits, way.arms, hoop), way.arms))
    chosen[hoop] = best.arms
    for i, seat in @seats {
      for edit wait in waits[i] { wait += 1 }
      waits[i][seat.arm_in(best.arms, hoop)] = 0
      if waits[i].has(2 * seat.pin.formation.arms) { return none }
    }
  }

  @seats.map(seat => seat.dealt(chosen))
}

fn Dealer.total_wait(self, waits: [List<Int>], arms: Combination, hoop: Size) -> Int {
  var total = 0
  for i, seat in @seats { total += waits[i][seat.arm_in(arms, hoop)] }
  total
}

// A deal that comes out as the usual arms is no deal.
fn Seat.dealt(self, chosen: [Combination]) -> Pin {
  formation = @pin.formation
  arms = List.filled_by(chosen.size, hoop => @arm_in(chosen[hoop], hoop))
  if arms == List.filled_by(chosen.size, hoop => formation.usual_arm(hoop)) {
    return Pin { ..@pin, deal: none }
  }

  Pin {
    ..@pin,
    deal: Deal.of(formation.arms, arms) else panic("no arm waited long enough to be thin"),
  }
}
