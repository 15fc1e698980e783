// How orderly the hoops look at a moment, and what figure they make.
//
// Multiplying every angle by three folds a three-armed figure into one arm. So the hoops are
// orderly if some fold leaves each of them close to its neighbor.
import ./motion { Motion, Phase, Tick, beats_per_loop, ticks_per_beat }

// Between beats the hoops aren't on whole degrees, so they're read in the stage's own units.
const degree = 1000
const full_turn = 360 * degree

const most_arms = 6
const clear_lead = 10

// Hoops that are strewn at random are this far apart on average.
const random_gap = 90 * degree

// An arm still looks straight if its hoops stray by this much.
const straight_slack = 10 * degree

pub type Shape = straight | spiral | curved
pub data Figure { arms: Int, shape: Shape }

pub fn Figure.describe(self) -> Text { @arms.with_noun("{@shape.name} arm", "{@shape.name} arms") }

// The order is 100 for perfectly straight arms, and 0 for no more order than chance would give.
pub data Reading { key tick: Tick, order: Int, figure: Figure }

pub fn read_loop(motions: [Motion]) -> List<Reading> {
  claim result.size == beats_per_loop
  claim every beat, reading in result { reading == read_moment(motions, beat * ticks_per_beat) }
  claim if every it in motions { it.start == 0 } { result[0].order >= 100 }

  List.filled_by(beats_per_loop, beat => read_moment(motions, beat * ticks_per_beat))
}

pub fn read_moment(motions: [Motion], tick: Tick) -> Reading {
  claim result.tick == tick and result.order == order_at(motions, tick)

  // Hoops that are all in line are in perfect order.
  claim if every it in motions { it.phase_at(tick) == 0 } { result.order >= 100 }

  read_angles(tick, phases_at(motions, tick))
}

// This is far quicker than a whole reading, since it doesn't work out the figure.
pub fn order_at(motions: [Motion], tick: Tick) -> Int { best_look(phases_at(motions, tick)).order }

fn phases_at(motions: [Motion], tick: Tick) -> List<Phase> { motions.map(it => it.phase_at(tick)) }

fn read_angles(tick: Tick, angles: [Phase]) -> Reading {
  look = best_look(angles)
  figure = match look.way {
    :folded(fold) => folded_figure(angles, fold)
    :alternating => alternating_figure(angles)
  }

  Reading { tick, order: look.order, figure }
}

type Fold = Int where 1 <= it <= most_arms

// No fold finds two arms that bend different ways, as a heart's do. Taking every other hoop does.
type Way = folded(Fold) | alternating
data Look { way: Way, order: Int }

fn best_look(angles: [Phase]) -> Look {
  // The first of equals wins, which is the simplest figure.
  var best = Look { way: :folded(1), order: smoothness(angles, 1, 1) }
  for fold in 2..=most_arms {
    order = smoothness(angles, fold, 1)
    if order > best.order { best = Look { way: :folded(fold), order } }
  }

  // Any ragged arm reads a little better as two, so that reading has to win clearly.
  order = smoothness(angles, 1, 2)
  if order > best.order + clear_lead { Look { way: :alternating, order } } else { best }
}

// How close each hoop is to the one that's `stride` inside it, once they're folded.
fn smoothness(angles: [Phase], fold: Fold, stride: Size) -> Int {
  var total = 0
  for i in stride..angles.size { total += bend(angles[i - stride], angles[i], fold).abs() }
  max(0, 100 - (100 * total).ceil_div(random_gap * (angles.size - stride)))
}

// The shorter way round from one folded angle to another. It's negative if it's counterclockwise.
fn bend(from: Phase, to: Phase, fold: Fold) -> Int {
  ((to - from + full_turn) * fold + full_turn / 2) % full_turn - full_turn / 2
}

fn folded_figure(angles: [Phase], fold: Fold) -> Figure {
  bends = List.filled_by(angles.size - 1, i => bend(angles[i], angles[i + 1], fold))
  shape: Shape = if angles.all(it => bend(it, angles[0], fold).abs() <= straight_slack * fold) {
    :straight
  } else if bends_one_way(bends) {
    :spiral
  } else {
    :curved
  }

  Figure { arms: count_arms(angles, bends, fold), shape }
}

fn alternating_figure(angles: [Phase]) -> Figure {
  strays = List.filled_by(angles.size, i => bend(angles[i], angles[i % 2], 1).abs())
  Figure {
    arms: 2,
    shape: if strays.all(it => it <= straight_slack) { :straight } else { :curved },
  }
}

fn bends_one_way(bends: [Int]) -> Bool { bends.sum().abs() * 5 >= bends.sum(it => it.abs()) * 4 }

// A fold has room for that many arms, but one only counts if it holds a tenth of the hoops.
fn count_arms(angles: [Phase], bends: [Int], fold: Int) -> Int {
  var held = List.filled(fold, 0), arm = 0
  held[arm] += 1
  for i, folded_bend in bends {
    arms_crossed = ((angles[i + 1] - angles[i]) * fold - folded_bend) / full_turn
    arm = (arm + arms_crossed).floor_mod(fold)
    held[arm] += 1
  }

  held.count(hoops => hoops * 10 >= angles.size)
}
