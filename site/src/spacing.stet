// Keeps the heads of pins from covering each other. Their stems still point at their true beats.
import ./motion { beats_per_loop }

// Given beats in rising order, this returns where along the timeline each one's head goes.
pub fn spread_out(beats: [Int], room: Int) -> List<Int> {
  claim result.size == beats.size

  var heads = beats.map(it => it)
  for i in 1..heads.size { heads[i] = max(heads[i], heads[i - 1] + room) }

  var limit: Int = beats_per_loop
  for i in reverse 0..heads.size {
    heads[i] = min(heads[i], limit)
    limit = heads[i] - room
  }

  heads
}

expect spread_out([0, 40, 80], 7) == [0, 40, 80]
expect spread_out([0, 1, 10], 7) == [0, 7, 14]
expect spread_out([50, 118, 119], 7) == [50, 113, 120]
expect spread_out([], 7) == []
