// The mirror image of an Overflow: it counts from the best grade down.
part proofs/safety

import big { Integer }
import ./meaning { total_from }
import ./night { Booking, Rooms, Step }
import ./outcome { supply }
import ./overflow { Overflow, count_at, mix, value_at, values }

// `ways[n]` is how many ways the night's last steps can go with nobody refused, if n rooms are
// waiting when they begin.
pub type Safety { ways: List<Integer>, pub readonly steps: ProofOnly<List<Step>> }
  claim is_safe_table(@ways, @steps)

pub fn Safety.new() -> Safety {
  claim result.steps == []

  Safety { ways: [Integer.from_int(1)], steps: proof_only([]) }
}

pub fn Safety.prepend(edit self, earlier: [Step]) {
  claim @steps == earlier + old @steps

  for step in reverse earlier {
    proof zero_past_end(@ways, @steps)
    @ways = match step {
      :party(booking) => before_party(@ways, booking)
      :rooms(rooms) => before_rooms(@ways, rooms)
    }

    @steps = proof_only([step] + @steps)
  }
}

fn before_party(ways: [Integer], booking: Booking) -> List<Integer> {
  List.filled_by(ways.size, waiting => {
    arrived = count_at(ways, waiting + booking.size).mul_int(booking.chance.yes)
    canceled = ways[waiting].mul_int(booking.chance.no)
    arrived.add(canceled)
  })
}

fn before_rooms(ways: [Integer], rooms: Rooms) -> List<Integer> {
  List.filled_by(ways.size + rooms, waiting => ways[max(waiting - rooms, 0)])
}

// `joined[n]` is how many ways the whole night refuses nobody, if n more rooms are demanded between
// the steps below and these. Each entry is costly, so this adds just those that `most` rooms need.
pub fn Safety.join(self, below: Overflow, edit joined: List<Integer>, most: Size) {
  proved require is_joined(joined, values(below.ways), @steps)
  claim is_joined(joined, values(below.ways), @steps) and reaches(joined, most, @steps)
  claim joined.size <= max(old joined.size, most + 1)

  while joined.size <= most and joined.size < @ways.size {
    joined.push(@safe_ways(below, joined.size))
  }
}

pub spec fn is_joined(joined: [Integer], ways: [Int], above: [Step]) -> Bool {
  every more in 0..joined.size {
    joined[more].value() == mix(ways, ways.size, more, above, :nobody_refused)
  }
}

// Whether the table goes as far as `most` more rooms, or else as far as any could be placed.
pub spec fn reaches(joined: [Integer], most: Int, above: [Step]) -> Bool {
  joined.size > min(most, supply(above))
}

fn Safety.safe_ways(self, below: Overflow, more: Size) -> Integer {
  claim result.value() == mix(values(below.ways), below.ways.size, more, @steps, :nobody_refused)

  var total = Integer.from_int(0)
  for waiting, ways in below.ways {
    invariant total.value() == mix(values(below.ways), waiting, more, @steps, :nobody_refused)

    proof zero_past_end(@ways, @steps)
    total = total.add(ways.mul(count_at(@ways, waiting + more)))
  }

  total
}
