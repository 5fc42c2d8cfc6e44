// How many more one-room bookings each grade can take, if no other grade takes any. The desk takes
// them before it knows the scenario, so it's the whole night's risk that has to be within the
// limit.
//
// `is_most` says what the answer is. `extra_bookings` finds it for each grade, from the best down,
// by the search in `most_bookings`. headroom_total.stet is about several grades at once.
part headroom_total, proofs/headroom, proofs/spread

import ./chance { Chance, Limit, NewChance }
import ./cut { Cut, singles, ways_with_extras, with_extras }
import ./forecast { Forecast, Scenario, possibilities_of }
import ./fraction { Fraction, ratios }
import ./meaning { all_ways, average, only_waiting_matters, overall, score_shares, total_from }
import ./night { Booking, Grade, Step, grade_steps, steps_of }
import ./ratio { Ratio, equals_compare_alike, larger_terms_make_a_larger_sum, ratio_of, sum_of }

// `new_chance` is for the scenarios that don't give their own.
pub data Policy { limit: Limit, new_chance: NewChance }

pub spec fn is_within(risk: Ratio, limit: Chance) -> Bool { risk.is_at_most(ratio_of(limit)) }

// A scenario's part in the whole night's risk, if the grade `at` takes `count` more bookings.
spec fn share_of_risk(scenario: Scenario, at: Int, count: Int, policy: Policy) -> Ratio {
  new_chance = scenario.new_chance else policy.new_chance
  steps = with_extras(scenario.night.grades, at, count, new_chance)
  average(steps, :anyone_refused).weighted(scenario.chance)
}

spec fn risk_shares(scenarios: [Scenario], at: Int, count: Int, policy: Policy) -> [Ratio] {
  scenarios.map(scenario => share_of_risk(scenario, at, count, policy))
}

spec fn can_take(scenarios: [Scenario], at: Int, count: Int, policy: Policy) -> Bool {
  is_within(sum_of(risk_shares(scenarios, at, count, policy)), policy.limit)
}

// Any number of extra bookings up to `most` keeps the risk within the limit, and no larger one
// does.
pub spec fn is_most(most: Int, scenarios: [Scenario], at: Int, policy: Policy) -> Bool {
  most >= 0 and every count: Size {
    if count > 0 { can_take(scenarios, at, count, policy) == (count <= most) }
  }
}

// Returns a number for each grade. They're all 0 if the risk is already over the limit.
pub fn extra_bookings(forecast: Forecast, policy: Policy) -> List<Int> {
  claim result.size == forecast.night.grades.size
  claim every at, most in result { is_most(most, possibilities_of(forecast), at, policy) }

  // A desk that's already over its limit is never told to sell more.
  claim is_within(overall(possibilities_of(forecast), :anyone_refused), policy.limit)
    or every most in result { most == 0 }

  scenarios = scenarios_that_can_happen(forecast)
  var extras = List.filled(forecast.night.grades.size, 0)
  var cuts = scenarios.map(scenario => Cut(scenario.night))
  for at in reverse 0..extras.size {
    invariant are_cut_at(cuts, scenarios, at)

    // The better grades have their answers.
    invariant every done in at..extras.size { is_most(extras[done], scenarios, done, policy) }

    for edit cut in cuts { cut.move_down() }
    extras[at] = most_bookings(edit cuts, scenarios, proof_only(at), policy)
    proof search_is_enough(extras[at], scenarios, at, policy)
  }

  spec all = possibilities_of(forecast)
  prove every at, most in extras { is_most(most, all, at, policy) } by {
    what_ifs_change_no_suggestion(most, all, at, policy)
  }

  prove every at, most in extras {
    most == 0 or is_within(overall(all, :anyone_refused), policy.limit)
  } by {
    no_room_when_over(most, all, at, policy)
  }

  extras
}

// A scenario of 0% can't change a suggestion, but it could make the search far slower. The other
// scenarios may allow a huge number of bookings, and its risk would be worked out for that many.
fn scenarios_that_can_happen(forecast: Forecast) -> List<Scenario> {
  claim result == without_what_ifs(possibilities_of(forecast))

  forecast.possibilities().filter(scenario => scenario.chance.yes > 0)
}

spec fn are_cut_at(cuts: [Cut], scenarios: [Scenario], at: Int) -> Bool {
  cuts.size == scenarios.size
    and every index, cut in cuts { cut.grades == scenarios[index].night.grades and cut.at == at }
}

// Doubles the number until it's too many, and then halves the gap.
fn most_bookings(
  edit cuts: [Cut],
  scenarios: [Scenario],
  at: ProofOnly<Int>,
  policy: Policy,
) -> Int {
  proved require are_cut_at(cuts, scenarios, at)

  // The desk is never kept waiting for a scenario that can't happen.
  proved require every scenario in scenarios { scenario.chance.yes > 0 }

  claim are_cut_at(cuts, scenarios, at)
  claim result == 0 or (result > 0 and can_take(scenarios, at, result, policy))
  claim not can_take(scenarios, at, result + 1, policy)

  var allowed = 0, too_many = 1
  while policy.allows(too_many, edit cuts, scenarios, at) {
    invariant 0 <= allowed < too_many

    allowed = too_many
    too_many *= 2
  }

  while too_many - allowed > 1 {
    // The answer stays between the two.
    invariant allowed == 0 or can_take(scenarios, at, allowed, policy)
    invariant not can_take(scenarios, at, too_many, policy)

    middle = allowed + (too_many - allowed) / 2
    if policy.allows(middle, edit cuts, scenarios, at) {
      allowed = middle
    } else {
      too_many = middle
    }
  }

  allowed
}

fn Policy.allows(
  self,
  bookings: Size,
  edit cuts: [Cut],
  scenarios: [Scenario],
  at: ProofOnly<Int>,
) -> Bool {
  proved require are_cut_at(cuts, scenarios, at)
  claim are_cut_at(cuts, scenarios, at)
  claim result == can_take(scenarios, at, bookings, self)

  var shares = List<Fraction>()
  for index, scenario in scenarios {
    invariant are_cut_at(cuts, scenarios, at) and shares.size == index
    invariant every done, share in shares {
      share.ratio() == share_of_risk(scenarios[done], at, bookings, self)
    }

    own_risk = cuts[index].risk_with(bookings, scenario.new_chance else @new_chance)
    shares.push(own_risk.weighted(scenario.chance))
  }

  risk = fraction.sum(shares)
  prove ratios(shares) == risk_shares(scenarios, at, bookings, self)
  proof equals_compare_alike(risk.ratio(), sum_of(ratios(shares)), ratio_of(@limit))
  @limit.is_at_least(risk.numerator, risk.denominator)
}
