import ./formations { HoopCount }
import ./limits { Limits }
import ./motion { Beat }
import ./order { Figure }
import ./pins { Pins }
import ./samples { pins_of }

fn reading(beat: Int, order: Int, arms: Int) -> Reading {
  Reading { tick: beat * 1000, order, figure: Figure { arms, shape: :straight } }
}

fn beats(readings: [Reading], pin_beats: [Int]) -> List<Int> {
  most_orderly(readings, pin_beats.map(beat => beat * 1000)).map(it => it.tick / 1000).sorted()
}

test "each figure is shown at its best, if that's at least 75%" {
  readings = [reading(0, 80, 1), reading(1, 75, 2), reading(2, 90, 1), reading(3, 74, 3)]
  expect beats(readings, [0]) == [1, 2]
}

test "a tie goes to a pinned beat, and then to the earlier" {
  readings = [reading(0, 90, 1), reading(1, 90, 1), reading(2, 90, 1)]
  expect beats(readings, [1]) == [1] and beats(readings, []) == [0]
}

test "of too many figures, the least orderly are left out" {
  readings = List.filled_by(14, beat => reading(beat, 80 + beat, beat))
  expect beats(readings, []) == [2, 3, 4, 5, 6, 7, 8, 9, 10, 11, 12, 13]
}

test "a pinned beat also wins a tie for the last place on a full sheet" {
  readings = List.filled_by(13, beat => reading(beat, 80, beat))
  expect beats(readings, [12]) == [0, 1, 2, 3, 4, 5, 6, 7, 8, 9, 10, 12]
}

fn own_figure(formation: Formation) -> Figure {
  straight = [Formation.line, :bar, :three_star, :cross, :five_star, :snowflake]
  spirals = [Formation.spiral, :galaxy, :pinwheel]
  if straight.find(formation) is some(at) { return Figure { arms: at + 1, shape: :straight } }
  if spirals.find(formation) is some(at) { return Figure { arms: at + 1, shape: :spiral } }
  Figure { arms: if formation == :wave { 1 } else { 2 }, shape: :curved }
}

// This follows the README's rules a sentence at a time, and reads all 1,200 tenths in full.
fn slow_sheet(design: Design) -> List<Frame> {
  motions = plan_motions(design)
  met = design.pins.all.filter(pin => find_misses(design, motions, pin).is_empty())
  var tenths = List.filled_by(1201, tenth => read_moment(motions, tenth * 100))
  for pin in met { tenths[pin.beat * 10].figure = own_figure(pin.formation) }
  var rivals = List.filled_by(120, beat => tenths[beat * 10])
  for beat in 0..120 {
    if met.any(pin => pin.beat == beat or pin.beat == (beat + 1) % 120) { continue }
    peak = tenths[beat * 10 + 1..beat * 10 + 10].sorted_by(it => (-it.order, it.tick))[0]
    if peak.order > tenths[beat * 10].order and peak.order > tenths[beat * 10 + 10].order {
      rivals.push(peak)
    }
  }

  rivals.sort_by(it => (-it.order, design.pins.all.all(pin => pin.beat * 1000 != it.tick), it.tick))
  var frames = List<Frame>()
  for rival in rivals {
    if frames.size == 12 or rival.order < 75 { break }
    if frames.any(frame => frame.reading.figure == rival.figure) { continue }
    frames.push(Frame { reading: rival, mark: none })
  }

  for pin in met {
    frames.retain(frame => frame.reading.tick != pin.beat * 1000)
    frames.push(Frame { reading: tenths[pin.beat * 10], mark: pin.formation })
  }

  frames.sorted_by(frame => frame.reading.tick)
}

type PinCount = Int where 0 <= it <= 4

test "the sheet matches a slow model" (
  picks: [(Formation, Beat); 4],
  count: PinCount,
  hoops: HoopCount,
  limits: Limits,
) {
  set_time_limit(120s)
  design = Design { pins: Pins.from(pins_of(picks[..count])), hoops, limits }
  expect Sheet(design).frames == slow_sheet(design)
}
