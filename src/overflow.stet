// Counts a night's outcomes without visiting each one. All that the later steps need to know of the
// earlier ones is how many rooms' worth of guests are still waiting, so outcomes that agree on that
// are counted together.
part proofs/overflow

import big { Integer }
import ./meaning { Score, total_from }
import ./night { Booking, Rooms, Step }

const zero = Integer.from_int(0)

// Reads a table of counts, in which every position beyond either end counts 0.
pub fn count_at(counts: [Integer], position: Int) -> read Integer {
  claim result.value() == value_at(values(counts), position)

  counts.get(position) else zero
}

// `ways[n]` is how many of the equally likely ways so far leave n rooms waiting.
pub type Overflow { pub readonly ways: List<Integer> }

pub fn Overflow.new() -> Overflow {
  claim result.is_after([])

  Overflow { ways: [Integer.from_int(1)] }
}

pub fn Overflow.advance(edit self, steps: [Step]) {
  claim values(@ways) == advanced(values(old @ways), steps)

  for step in steps {
    @ways = match step {
      :party(booking) => after_party(@ways, booking)
      :rooms(rooms) => after_rooms(@ways, rooms)
    }
  }
}

fn after_party(ways: [Integer], booking: Booking) -> List<Integer> {
  claim values(result) == with_party(values(ways), booking)

  List.filled_by(ways.size + booking.size, waiting => {
    arrived = count_at(ways, waiting - booking.size).mul_int(booking.chance.yes)
    canceled = count_at(ways, waiting).mul_int(booking.chance.no)
    arrived.add(canceled)
  })
}

fn after_rooms(ways: [Integer], rooms: Rooms) -> List<Integer> {
  claim values(result) == with_rooms(values(ways), rooms)

  first_over = min(rooms + 1, ways.size)
  var all_placed = zero
  for at, count in ways[..first_over] {
    invariant all_placed.value() == values(ways)[..at].sum()

    all_placed = all_placed.add(count)
  }

  var after: List<Integer> = [all_placed]
  after.extend(ways[first_over..])
  after
}

// The rest is the same in plain numbers, for claims.

pub spec fn Overflow.is_after(self, passed: [Step]) -> Bool { values(@ways) == ways_after(passed) }

pub spec fn values(counts: [Integer]) -> [Int] { counts.map(count => count.value()) }

pub spec fn value_at(counts: [Int], position: Int) -> Int { counts.get(position) else 0 }

pub spec fn ways_after(passed: [Step]) -> [Int] { advanced([1], passed) }

pub spec fn advanced(ways: [Int], steps: [Step]) -> [Int] {
  last = steps.last() else return ways
  before = advanced(ways, steps[..steps.size - 1])
  match last {
    :party(booking) => with_party(before, booking)
    :rooms(rooms) => with_rooms(before, rooms)
  }
}

spec fn with_party(ways: [Int], booking: Booking) -> [Int] {
  range_list(0, ways.size + booking.size).map(
    waiting => booking.chance.yes * value_at(ways, waiting - booking.size)
      + booking.chance.no * value_at(ways, waiting)
  )
}

spec fn with_rooms(ways: [Int], rooms: Rooms) -> [Int] {
  first_over = min(rooms + 1, ways.size)
  [ways[..first_over].sum()] + ways[first_over..]
}
