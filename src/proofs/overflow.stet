// Why an Overflow can stand in for the steps that it has passed.
part of overflow

// Adds up the totals of `rest` for the first `count` numbers of waiting rooms, each as many times
// as there are ways to reach it. `more` rooms are waiting besides.
pub spec fn mix(ways: [Int], count: Int, more: Int, rest: [Step], score: Score) -> Int {
  if count <= 0 { return 0 }
  mix(ways, count - 1, more, rest, score)
    + value_at(ways, count - 1) * total_from(count - 1 + more, rest, score)
}

proof fn mix_past_end(ways: [Int], count: Int, more: Int, rest: [Step], score: Score) {
  require count >= ways.size
  claim mix(ways, count, more, rest, score) == mix(ways, ways.size, more, rest, score)
}

pub proof fn mix_splits_on_party(
  ways: [Int],
  count: Int,
  more: Int,
  booking: Booking,
  rest: [Step],
  score: Score,
) {
  claim mix(ways, count, more, [Step.party(booking)] + rest, score)
    == booking.chance.yes * mix(ways, count, more + booking.size, rest, score)
      + booking.chance.no * mix(ways, count, more, rest, score)

  if count > 0 {
    mix_splits_on_party(ways, count - 1, more, booking, rest, score)
  }
}

proof fn mix_after_party(ways: [Int], count: Int, booking: Booking, rest: [Step], score: Score) {
  require count <= ways.size + booking.size
  claim mix(with_party(ways, booking), count, 0, rest, score)
    == booking.chance.yes * mix(ways, count - booking.size, booking.size, rest, score)
      + booking.chance.no * mix(ways, count, 0, rest, score)

  if count > 0 {
    mix_after_party(ways, count - 1, booking, rest, score)
    prove value_at(with_party(ways, booking), count - 1)
      == booking.chance.yes * value_at(ways, count - 1 - booking.size)
        + booking.chance.no * value_at(ways, count - 1)
  }
}

proof fn mix_of_those_placed(ways: [Int], count: Int, rooms: Rooms, rest: [Step], score: Score) {
  require 0 <= count <= min(rooms + 1, ways.size)
  claim mix(ways, count, 0, [Step.rooms(rooms)] + rest, score)
    == ways[..count].sum() * total_from(0, rest, score)

  if count > 0 { mix_of_those_placed(ways, count - 1, rooms, rest, score) }
}

proof fn mix_after_rooms(ways: [Int], count: Int, rooms: Rooms, rest: [Step], score: Score) {
  require 1 <= count <= with_rooms(ways, rooms).size
  claim mix(with_rooms(ways, rooms), count, 0, rest, score)
    == mix(ways, min(count + rooms, ways.size), 0, [Step.rooms(rooms)] + rest, score)

  if count == 1 {
    mix_of_those_placed(ways, min(rooms + 1, ways.size), rooms, rest, score)
  } else {
    mix_after_rooms(ways, count - 1, rooms, rest, score)
    prove total_from(count - 1 + rooms, [Step.rooms(rooms)] + rest, score)
      == total_from(count - 1, rest, score)
  }
}

// Whatever steps follow, the ways after `passed` give the whole night's total.
pub proof fn stands_in(passed: [Step], rest: [Step], score: Score) {
  decreases passed.size
  claim mix(ways_after(passed), ways_after(passed).size, 0, rest, score)
    == total_from(0, passed + rest, score)

  if passed.last() is some(step) {
    earlier = passed[..passed.size - 1]
    ways = ways_after(earlier)
    stands_in(earlier, [step] + rest, score)
    match step {
      :party(booking) => {
        mix_after_party(ways, ways.size + booking.size, booking, rest, score)
        mix_past_end(ways, ways.size + booking.size, 0, rest, score)
        mix_splits_on_party(ways, ways.size, 0, booking, rest, score)
      }
      :rooms(rooms) => mix_after_rooms(ways, with_rooms(ways, rooms).size, rooms, rest, score)
    }
  }
}

pub proof fn advances_join(ways: [Int], first: [Step], second: [Step]) {
  claim advanced(advanced(ways, first), second) == advanced(ways, first + second)
}
