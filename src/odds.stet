// The exact chance of turning guests away, and what's refused and paid on average.
import big { Integer }
import ./compensation { Compensation }
import ./forecast { Scenario }
import ./fraction { Fraction, ratios, sum }
import ./meaning {
  all_ways, average, expected_compensation, expected_compensation_shares, only_waiting_matters,
  overall, overall_expected_compensation, score_shares,
}
import ./night { Night, Step, steps_of }
import ./overflow { Overflow, mix, stands_in, values }

pub data Odds { risk: Fraction, rooms_refused: Fraction, expected_compensation: Fraction }

pub spec fn Odds.are_for(self, night: Night, compensation: Compensation) -> Bool {
  @risk.ratio() == average(steps_of(night.grades), :anyone_refused)
    and @rooms_refused.ratio() == average(steps_of(night.grades), :rooms_refused)
    and @expected_compensation.ratio() == expected_compensation(night, compensation)
}

pub fn odds_of(night: Night, compensation: Compensation) -> Odds {
  claim result.are_for(night, compensation)

  steps = night.steps()
  var overflow = Overflow()
  overflow.advance(steps)

  var bad_ways = Integer.from_int(0), rooms_refused = Integer.from_int(0)
  for refused, ways in overflow.ways {
    invariant bad_ways.value() == mix(values(overflow.ways), refused, 0, [], :anyone_refused)
    invariant rooms_refused.value() == mix(values(overflow.ways), refused, 0, [], :rooms_refused)

    if refused > 0 { bad_ways = bad_ways.add(ways) }
    rooms_refused = rooms_refused.add(ways.mul_int(refused))
  }

  proof stands_in(steps, [], :anyone_refused)
  proof stands_in(steps, [], :rooms_refused)
  proof only_waiting_matters([], steps, :anyone_refused)
  proof only_waiting_matters([], steps, :rooms_refused)
  denominator = count_all_ways(steps)
  average_refused = Fraction { numerator: rooms_refused, denominator }
  Odds {
    risk: Fraction { numerator: bad_ways, denominator },
    rooms_refused: average_refused,
    expected_compensation: average_refused.times(compensation.cents, 100),
  }
}

pub spec fn Odds.are_across(self, scenarios: [Scenario], compensation: Compensation) -> Bool {
  @risk.ratio().equals(overall(scenarios, :anyone_refused))
    and @rooms_refused.ratio().equals(overall(scenarios, :rooms_refused))
    and @expected_compensation.ratio()
      .equals(overall_expected_compensation(scenarios, compensation))
}

pub data AllOdds { whole_night: Odds, by_scenario: List<Odds> }

// `compensation` is for the scenarios that don't give their own.
pub fn odds_across(scenarios: [Scenario], compensation: Compensation) -> AllOdds {
  claim result.by_scenario.size == scenarios.size
  claim every at, own in result.by_scenario {
    own.are_for(scenarios[at].night, scenarios[at].compensation else compensation)
  }

  claim result.whole_night.are_across(scenarios, compensation)

  by_scenario =
    scenarios.map(scenario => odds_of(scenario.night, scenario.compensation else compensation))
  risks = shares(by_scenario.map(own => own.risk), scenarios)
  rooms = shares(by_scenario.map(own => own.rooms_refused), scenarios)
  expected = shares(by_scenario.map(own => own.expected_compensation), scenarios)
  prove ratios(risks) == score_shares(scenarios, :anyone_refused)
  prove ratios(rooms) == score_shares(scenarios, :rooms_refused)
  prove ratios(expected) == expected_compensation_shares(scenarios, compensation)
  whole_night = Odds {
    risk: sum(risks),
    rooms_refused: sum(rooms),
    expected_compensation: sum(expected),
  }

  AllOdds { whole_night, by_scenario }
}

// Weights each scenario's figure by its chance.
fn shares(figures: [Fraction], scenarios: [Scenario]) -> List<Fraction> {
  require figures.size == scenarios.size
  claim result.size == figures.size
  claim every at, share in result {
    share.ratio() == figures[at].ratio().weighted(scenarios[at].chance)
  }

  List.filled_by(figures.size, at => figures[at].weighted(scenarios[at].chance))
}

pub fn count_all_ways(steps: [Step]) -> Integer {
  claim result.value() == all_ways(steps)

  var ways = Integer.from_int(1)
  for step in reverse steps {
    if step is :party(booking) { ways = ways.mul_int(booking.chance.ways()) }
  }

  ways
}
