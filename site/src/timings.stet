// The search for a fit: the timing that moves the pins least, under the tightest limits that work.
import ./dealing { Dealer }
import ./design { Design }
import ./fit { Fit, keeps_clear, longest_move, loosest_tolerance }
import ./limits { Limits }
import ./motion { beats_per_loop, top_speed }
import ./pins { Pin, Pins }
import ./solvable { is_solvable }

pub fn find_fit(design: Design) -> Fit? {
  claim if result is some(found) { found.before == design }

  for limits in limits_to_try(design.limits) {
    fitted = best_timing(Design { ..design, limits }) else continue
    return Fit.of(design, fitted) else panic("the search proposed a fit that breaks a rule")
  }

  none
}

fn limits_to_try(limits: Limits) -> List<Limits> {
  faster = Limits { ..limits, fastest: top_speed }
  var tries: List<Limits> = if faster == limits { [limits] } else { [limits, faster] }
  for tolerance in limits.tolerance + 1..=loosest_tolerance {
    tries.push(Limits { ..faster, tolerance })
  }

  tries
}

// Each pin's move, in timeline order.
type Timing = List<Int>

// The lower wins: the fewest beats in total, and then pin by pin the smaller move, or the backward.
fn cost_of(timing: [Int]) -> (Int, List<(Int, Int)>) {
  (timing.sum(move => move.abs()), timing.map(move => (move.abs(), move)))
}

fn moves_for(pin: Pin) -> List<Int> {
  reach = if pin.is_locked { 0 } else { longest_move }
  List.filled_by(2 * reach + 1, i => i - reach).sorted_by(move => move.abs())
}

data Found { timing: Timing, design: Design }

// Eight pins have millions of timings. So the pins are placed one by one, and a branch is dropped
// once it's hopeless, or can't beat the best so far.
data Search {
  design: Design,
  // The pins in timeline order, and their positions there in the order that they're placed.
  pins: List<Pin>,
  order: List<Int>,
  // A pin that isn't placed yet has a move of 0, which costs the least.
  timing: Timing,
  best: Found? = none,
}

fn best_timing(design: Design) -> Design? {
  pins = design.pins.in_time_order()

  // The pins with the least freedom go first, since they rule out the most.
  order = List
    .filled_by(pins.size, at => at)
    .sorted_by(at => (not pins[at].is_locked, pins[at].formation.arms))
  var search = Search { design, pins, order, timing: List.filled(pins.size, 0) }
  search.place_from(0, Dealer(design.hoops, design.limits))
  search.best?.design
}

// The dealer has the pins that are placed already, of which there are `placed`.
fn Search.place_from(edit self, placed: Size, dealer: Dealer) {
  at = @order.get(placed) else {
    if @meet_every_pin(dealer) is some(design) { @best = Found { timing: @timing, design } }
    return
  }

  for move in moves_for(@pins[at]) {
    @timing[at] = move
    if @best is some(best) and cost_of(@timing) >= cost_of(best.timing) { continue }
    if @order[..placed].any(other => not @are_clear(at, other)) { continue }
    if dealer.with_pin(@moved(at), @pins.size - 1 - at) is some(next) {
      @place_from(placed + 1, next)
    }
  }

  @timing[at] = 0
}

fn Search.are_clear(self, at: Int, other: Int) -> Bool {
  keeps_clear(@pins[at].beat, @timing[at], @pins[other].beat, @timing[other])
}

fn Search.moved(self, at: Int) -> Pin {
  Pin { ..@pins[at], beat: (@pins[at].beat + @timing[at]).floor_mod(beats_per_loop) }
}

fn Search.meet_every_pin(self, dealer: Dealer) -> Design? {
  moved = with_pins(@design, @order.map(at => @moved(at)))
  if is_solvable(moved, moved.limits) { moved } else { with_pins(@design, try dealer.deal()) }
}

// Each of these pins takes the rank of the one that has its id.
fn with_pins(design: Design, pins: [Pin]) -> Design {
  ranked = design.pins.all.flat_map(it => pins.filter(pin => pin.id == it.id))
  Design { ..design, pins: Pins.from(ranked) }
}
