// Counts a night's outcomes without visiting each one. All that the later steps need to know of the
// earlier ones is how many rooms' worth of guests are still waiting, so outcomes that agree on that
// are counted together.
import big { Integer }
import ./night { Booking, Rooms, Step }

const zero = Integer.from_int(0)

// Reads a table of counts, in which every position beyond either end counts 0.
pub fn count_at(counts: [Integer], position: Int) -> read Integer { counts.get(position) else zero }

// `ways[n]` is how many of the equally likely ways so far leave n rooms waiting.
pub type Overflow { pub readonly ways: List<Integer> }

pub fn Overflow.new() -> Overflow { Overflow { ways: [Integer.from_int(1)] } }

pub fn Overflow.advance(edit self, steps: [Step]) {
  for step in steps {
    @ways = match step {
      :party(booking) => after_party(@ways, booking)
      :rooms(rooms) => after_rooms(@ways, rooms)
    }
  }
}

fn after_party(ways: [Integer], booking: Booking) -> List<Integer> {
  List.filled_by(ways.size + booking.size, waiting => {
    arrived = count_at(ways, waiting - booking.size).mul_int(booking.chance.yes)
    canceled = count_at(ways, waiting).mul_int(booking.chance.no)
    arrived.add(canceled)
  })
}

fn after_rooms(ways: [Integer], rooms: Rooms) -> List<Integer> {
  first_over = min(rooms + 1, ways.size)
  var all_placed = zero
  for count in ways[..first_over] { all_placed = all_placed.add(count) }
  var after: List<Integer> = [all_placed]
  after.extend(ways[first_over..])
  after
}
