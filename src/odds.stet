// The exact chance of turning guests away, and the rooms that are refused on average.
import big { Integer }
import ./fraction { Fraction }
import ./night { Night, Step }
import ./overflow { Overflow }

pub data Odds { risk: Fraction, rooms_refused: Fraction }

pub fn odds_of(night: Night) -> Odds {
  steps = night.steps()
  var overflow = Overflow()
  overflow.advance(steps)

  var bad_ways = Integer.from_int(0), rooms_refused = Integer.from_int(0)
  for refused, ways in overflow.ways {
    if refused > 0 { bad_ways = bad_ways.add(ways) }
    rooms_refused = rooms_refused.add(ways.mul_int(refused))
  }

  denominator = count_all_ways(steps)
  Odds {
    risk: Fraction { numerator: bad_ways, denominator },
    rooms_refused: Fraction { numerator: rooms_refused, denominator },
  }
}

pub fn count_all_ways(steps: [Step]) -> Integer {
  var ways = Integer.from_int(1)
  for step in steps {
    if step is :party(booking) { ways = ways.mul_int(booking.chance.ways()) }
  }

  ways
}
