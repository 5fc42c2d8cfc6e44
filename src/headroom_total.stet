// What the Total row's extra bookings mean. No code searches for them, because they're always the
// lowest grade's. Only claims use this part.
part of headroom

// The night's steps, if each grade takes its own count of extra bookings.
spec fn with_spread(grades: [Grade], counts: [Size], chance: Chance) -> [Step] {
  decreases grades.size

  if grades.size == 0 or counts.size == 0 { return steps_of(grades) }
  singles(counts[0], chance)
    + grade_steps(grades[0])
    + with_spread(grades[1..], counts[1..], chance)
}

spec fn spread_share(scenario: Scenario, counts: [Size], policy: Policy) -> Ratio {
  steps = with_spread(scenario.night.grades, counts, scenario.new_chance else policy.new_chance)
  average(steps, :anyone_refused).weighted(scenario.chance)
}

spec fn spread_shares(scenarios: [Scenario], counts: [Size], policy: Policy) -> [Ratio] {
  scenarios.map(scenario => spread_share(scenario, counts, policy))
}

// The lowest grade's number is the most that the hotel can take in all: any more put the night over
// the limit, however they're spread among the grades.
pub proof fn no_spread_takes_more(
  most: Int,
  more: Size,
  counts: [Size],
  scenarios: [Scenario],
  policy: Policy,
) {
  require is_most(most, scenarios, 0, policy), most < more, counts.sum() == more
  require every scenario in scenarios { scenario.night.grades.size == counts.size }
  claim not is_within(sum_of(spread_shares(scenarios, counts, policy)), policy.limit)

  lowest = risk_shares(scenarios, 0, more, policy)
  spread = spread_shares(scenarios, counts, policy)
  prove every index, share in lowest { share.is_at_most(spread[index]) } by {
    the_lowest_grade_is_safest(scenarios[index], counts, policy)
  }

  larger_terms_make_a_larger_sum(lowest, spread)
}
