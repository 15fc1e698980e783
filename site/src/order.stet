// How orderly the hoops look at a moment, and what figure they make.
//
// Multiplying every angle by three folds a three-armed figure into one arm. So the hoops are
// orderly if some fold leaves each of them close to its neighbor.
import ./motion { Motion, Phase, Tick, beats_per_loop, ticks_per_beat }

// Between beats the hoops aren't on whole degrees, so they're read in the stage's own units.
const degree = 1000
const full_turn = 360 * degree

const most_arms = 6
const clear_lead = 10

// Hoops that are strewn at random are this far apart on average.
const random_gap = 90 * degree

// An arm still looks straight if its hoops stray by this much.
const straight_slack = 10 * degree

pub type Shape = straight | spiral | curved
pub data Figure { arms: Int, shape: Shape }

pub fn Figure.describe(self) -> Text { @arms.with_noun("{@shape.name} arm", "{@shape.name} arms") }

// The order is 100 for perfectly straight arms, and 0 for no more order than chance would give.
pub data Reading { key tick: Tick, order: Int, figure: Figure }

pub fn read_loop(motions: [Motion]) -> List<Reading> {
  List.filled_by(beats_per_loop, beat => read_moment(motions, beat * ticks_per_beat))
}

pub fn read_moment(motions: [Motion], tick: Tick) -> Reading {
  read_angles(tick, motions.map(it => it.phase_at(tick)))
}

fn read_angles(tick: Tick, angles: [Phase]) -> Reading {
  // The first of equals wins, which is the simplest figure.
  folds = List.filled_by(most_arms, i => read_folded(tick, angles, i + 1))
  best = folds.min_by(reading => -reading.order) else panic("there are folds")

  // Any ragged arm reads a little better as two, so that reading has to win clearly.
  alternating = read_alternating(tick, angles)
  if alternating.order > best.order + clear_lead { alternating } else { best }
}

fn read_folded(tick: Tick, angles: [Phase], fold: Int) -> Reading {
  folded: List<Phase> = angles.map(angle => angle * fold % full_turn)
  bends = bends_between(folded, 1)
  shape: Shape = if folded.all(angle => bend(angle, folded[0]).abs() <= straight_slack * fold) {
    :straight
  } else if bends_one_way(bends) {
    :spiral
  } else {
    :curved
  }

  Reading {
    tick,
    order: smoothness(bends),
    figure: Figure { arms: count_arms(angles, bends, fold), shape },
  }
}

// No fold finds two arms that bend different ways, as a heart's do.
fn read_alternating(tick: Tick, angles: [Phase]) -> Reading {
  strays = List.filled_by(angles.size, i => bend(angles[i], angles[i % 2]).abs())
  shape: Shape = if strays.all(it => it <= straight_slack) { :straight } else { :curved }
  Reading { tick, order: smoothness(bends_between(angles, 2)), figure: Figure { arms: 2, shape } }
}

// The shorter way round from one angle to another, which is negative if it's counterclockwise.
fn bend(from: Phase, to: Phase) -> Int {
  (to - from + full_turn / 2).floor_mod(full_turn) - full_turn / 2
}

fn bends_between(angles: [Phase], stride: Int) -> List<Int> {
  List.filled_by(angles.size - stride, i => bend(angles[i], angles[i + stride]))
}

fn bends_one_way(bends: [Int]) -> Bool { bends.sum().abs() * 5 >= bends.sum(it => it.abs()) * 4 }

fn smoothness(bends: [Int]) -> Int {
  max(0, 100 - (100 * bends.sum(it => it.abs())).ceil_div(random_gap * bends.size))
}

// A fold has room for that many arms, but one only counts if it holds a tenth of the hoops.
fn count_arms(angles: [Phase], bends: [Int], fold: Int) -> Int {
  var held = List.filled(fold, 0), arm = 0
  held[arm] += 1
  for i, folded_bend in bends {
    arms_crossed = ((angles[i + 1] - angles[i]) * fold - folded_bend) / full_turn
    arm = (arm + arms_crossed).floor_mod(fold)
    held[arm] += 1
  }

  held.count(hoops => hoops * 10 >= angles.size)
}
