// How orderly the hoops look at a moment, and what figure they make.
//
// Multiplying every angle by three folds a three-armed figure into one arm. So the hoops are
// orderly if some fold leaves each of them close to its neighbor.
import ./motion { Angle, Beat, Motion, beats_per_loop, gap, offset, wrap }

const most_arms = 6
const clear_lead = 10

// Hoops that are strewn at random are this many degrees apart on average.
const random_gap = 90

// An arm still looks straight if its hoops stray by this many degrees.
const straight_slack = 10

pub type Shape = straight | spiral | curved
pub data Figure { arms: Int, shape: Shape }

pub fn Figure.describe(self) -> Text { @arms.with_noun("{@shape.name} arm", "{@shape.name} arms") }

// The order is 100 for perfectly straight arms, and 0 for no more order than chance would give.
pub data Reading { key beat: Beat, order: Int, figure: Figure }

pub fn read_loop(motions: [Motion]) -> List<Reading> {
  List.filled_by(beats_per_loop, beat => read_angles(beat, motions.map(it => it.angle_at(beat))))
}

fn read_angles(beat: Beat, angles: [Angle]) -> Reading {
  // The first of equals wins, which is the simplest figure.
  folds = List.filled_by(most_arms, i => read_folded(beat, angles, i + 1))
  best = folds.min_by(reading => -reading.order) else panic("there are folds")

  // Any ragged arm reads a little better as two, so that reading has to win clearly.
  alternating = read_alternating(beat, angles)
  if alternating.order > best.order + clear_lead { alternating } else { best }
}

fn read_folded(beat: Beat, angles: [Angle], fold: Int) -> Reading {
  folded = angles.map(angle => wrap(angle * fold))
  bends = bends_between(folded, 1)
  shape: Shape = if folded.all(angle => gap(angle, folded[0]) <= straight_slack * fold) {
    :straight
  } else if bends_one_way(bends) {
    :spiral
  } else {
    :curved
  }

  Reading {
    beat,
    order: smoothness(bends),
    figure: Figure { arms: count_arms(angles, bends, fold), shape },
  }
}

// No fold finds two arms that bend different ways, as a heart's do.
fn read_alternating(beat: Beat, angles: [Angle]) -> Reading {
  strays = List.filled_by(angles.size, i => gap(angles[i], angles[i % 2]))
  shape: Shape = if strays.all(it => it <= straight_slack) { :straight } else { :curved }
  Reading { beat, order: smoothness(bends_between(angles, 2)), figure: Figure { arms: 2, shape } }
}

fn bends_between(angles: [Angle], stride: Int) -> List<Int> {
  List.filled_by(angles.size - stride, i => offset(angles[i], angles[i + stride]))
}

fn bends_one_way(bends: [Int]) -> Bool { bends.sum().abs() * 5 >= bends.sum(it => it.abs()) * 4 }

fn smoothness(bends: [Int]) -> Int {
  max(0, 100 - (100 * bends.sum(it => it.abs())).ceil_div(random_gap * bends.size))
}

// A fold has room for that many arms, but one only counts if it holds a tenth of the hoops.
fn count_arms(angles: [Angle], bends: [Int], fold: Int) -> Int {
  var held = List.filled(fold, 0), arm = 0
  held[arm] += 1
  for i, bend in bends {
    arms_crossed = ((angles[i + 1] - angles[i]) * fold - bend) / 360
    arm = (arm + arms_crossed).floor_mod(fold)
    held[arm] += 1
  }

  held.count(hoops => hoops * 10 >= angles.size)
}
