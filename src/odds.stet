// The exact chance of turning guests away, and the rooms that are refused on average.
import big { Integer }
import ./fraction { Fraction }
import ./meaning { all_ways, only_waiting_matters, total }
import ./night { Night, Step, steps_of }
import ./overflow { Overflow, mix, stands_in, values }

pub data Odds { risk: Fraction, rooms_refused: Fraction }

pub fn odds_of(night: Night) -> Odds {
  spec night_steps = steps_of(night.grades)
  claim result.risk.is_ratio(total(night_steps, :anyone_refused), all_ways(night_steps))
  claim result.rooms_refused.is_ratio(total(night_steps, :rooms_refused), all_ways(night_steps))

  steps = night.steps()
  var overflow = Overflow()
  overflow.advance(steps)

  var bad_ways = Integer.from_int(0), rooms_refused = Integer.from_int(0)
  for refused, ways in overflow.ways {
    invariant bad_ways.value() == mix(values(overflow.ways), refused, 0, [], :anyone_refused)
    invariant rooms_refused.value() == mix(values(overflow.ways), refused, 0, [], :rooms_refused)

    if refused > 0 { bad_ways = bad_ways.add(ways) }
    rooms_refused = rooms_refused.add(ways.mul_int(refused))
  }

  proof stands_in(steps, [], :anyone_refused)
  proof stands_in(steps, [], :rooms_refused)
  proof only_waiting_matters([], steps, :anyone_refused)
  proof only_waiting_matters([], steps, :rooms_refused)
  denominator = count_all_ways(steps)
  Odds {
    risk: Fraction { numerator: bad_ways, denominator },
    rooms_refused: Fraction { numerator: rooms_refused, denominator },
  }
}

pub fn count_all_ways(steps: [Step]) -> Integer {
  claim result.value() == all_ways(steps)

  var ways = Integer.from_int(1)
  for step in reverse steps {
    if step is :party(booking) { ways = ways.mul_int(booking.chance.ways()) }
  }

  ways
}
