// Why the tables at the cut give the whole night's risk, and why a search by halving is enough.
part of headroom

proof fn too_many_at_cut(ways: [Int], count: Int, more: Int, above: [Step]) {
  require more > supply(above)
  claim mix(ways, count, more, above, :nobody_refused) == 0

  if count > 0 {
    too_many_at_cut(ways, count - 1, more, above)
    too_many_waiting(count - 1 + more, above)
  }
}

proof fn extras_at_cut(
  joined: [Integer],
  ways: [Int],
  above: [Step],
  arrived: Int,
  count: Int,
  chance: Chance,
) {
  require is_joined(joined, ways, above), reaches(joined, arrived + count, above)
  require arrived >= 0, count >= 0
  decreases count
  claim binomial.one_by_one(values(joined), arrived, count, chance)
    == mix(ways, ways.size, arrived, singles(count, chance) + above, :nobody_refused)

  if count > 0 {
    rest = singles(count - 1, chance) + above
    booking = Booking { size: 1, chance }
    extras_at_cut(joined, ways, above, arrived, count - 1, chance)
    extras_at_cut(joined, ways, above, arrived + 1, count - 1, chance)
    mix_splits_on_party(ways, ways.size, arrived, booking, rest, :nobody_refused)
  } else {
    if arrived >= joined.size { too_many_at_cut(ways, ways.size, arrived, above) }
  }
}

proof fn ways_of_singles(count: Int, chance: Chance) {
  claim all_ways(singles(count, chance)) == big.power(chance.yes + chance.no, count)

  if count > 0 { ways_of_singles(count - 1, chance) }
}

proof fn ways_with_extras(below: [Step], above: [Step], count: Int, chance: Chance) {
  claim all_ways(below + singles(count, chance) + above)
    == all_ways(below + above) * big.power(chance.yes + chance.no, count)

  ways_of_singles(count, chance)
  all_ways_multiply(below, singles(count, chance))
}

// What `Policy.allows` works out.
spec fn table_passes(policy: Policy, count: Int, joined: [Integer], night_ways: Int) -> Bool {
  chance = policy.new_chance
  ways = night_ways * big.power(chance.yes + chance.no, count)
  bad_ways = ways - binomial.one_by_one(values(joined), 0, count, chance)
  policy.limit.covers(bad_ways, ways)
}

// What the search knows of the night.
spec data Cut { passed_up: List<Int>, above: List<Step>, night_ways: Int }

spec fn cut_between(below: [Step], above: [Step]) -> Cut {
  Cut { passed_up: ways_after(below), above, night_ways: all_ways(below + above) }
}

// The same as `table_passes`, however much of the table has been worked out.
spec fn passes(policy: Policy, count: Int, cut: Cut) -> Bool {
  chance = policy.new_chance
  ways = cut.night_ways * big.power(chance.yes + chance.no, count)
  rest = singles(count, chance) + cut.above
  policy.limit.covers(ways - mix(cut.passed_up, cut.passed_up.size, 0, rest, :nobody_refused), ways)
}

proof fn table_is_enough(policy: Policy, count: Int, joined: [Integer], cut: Cut) {
  require count >= 0, is_joined(joined, cut.passed_up, cut.above), reaches(joined, count, cut.above)
  claim table_passes(policy, count, joined, cut.night_ways) == passes(policy, count, cut)

  extras_at_cut(joined, cut.passed_up, cut.above, 0, count, policy.new_chance)
}

proof fn passes_if_within(policy: Policy, count: Int, below: [Step], above: [Step]) {
  claim passes(policy, count, cut_between(below, above))
    == is_within(below + singles(count, policy.new_chance) + above, policy.limit)

  extras = singles(count, policy.new_chance)
  stands_in(below, extras + above, :nobody_refused)
  ways_with_extras(below, above, count, policy.new_chance)
  every_way_counts_once(0, below + extras + above)
  only_waiting_matters([], below + extras + above, :anyone_refused)
}

proof fn more_waiting_is_riskier(fewer: Int, more: Int, steps: [Step]) {
  require fewer <= more
  decreases steps.size
  claim total_from(fewer, steps, :anyone_refused) <= total_from(more, steps, :anyone_refused)

  match steps.first() {
    some(:party(booking)) => {
      more_waiting_is_riskier(fewer + booking.size, more + booking.size, steps[1..])
      more_waiting_is_riskier(fewer, more, steps[1..])
    }
    some(:rooms(rooms)) =>
      more_waiting_is_riskier(max(fewer - rooms, 0), max(more - rooms, 0), steps[1..])
    none => {}
  }
}

proof fn a_booking_adds_risk(waiting: Int, below: [Step], extra: Booking, above: [Step]) {
  decreases below.size
  claim total_from(waiting, below + [Step.party(extra)] + above, :anyone_refused)
    >= (extra.chance.yes + extra.chance.no) * total_from(waiting, below + above, :anyone_refused)

  if below.first() is some(step) {
    match step {
      :party(booking) => {
        a_booking_adds_risk(waiting + booking.size, below[1..], extra, above)
        a_booking_adds_risk(waiting, below[1..], extra, above)
      }
      :rooms(rooms) => a_booking_adds_risk(max(waiting - rooms, 0), below[1..], extra, above)
    }
  } else {
    more_waiting_is_riskier(waiting, waiting + extra.size, above)
  }
}

proof fn cancel_factor(limit: Chance, factor: Int, part: Int, larger_part: Int, whole: Int) {
  require factor > 0, larger_part >= factor * part, limit.covers(larger_part, factor * whole)
  claim limit.covers(part, whole)
}

proof fn one_fewer_is_within(policy: Policy, below: [Step], above: [Step], count: Int) {
  require count > 0, is_within(below + singles(count, policy.new_chance) + above, policy.limit)
  claim is_within(below + singles(count - 1, policy.new_chance) + above, policy.limit)

  chance = policy.new_chance
  extra = Booking { size: 1, chance }
  longer = below + singles(count, chance) + above
  shorter = below + singles(count - 1, chance) + above
  rest = singles(count - 1, chance) + above
  a_booking_adds_risk(0, below, extra, rest)
  only_waiting_matters([], longer, :anyone_refused)
  prove all_ways(longer) == (chance.yes + chance.no) * all_ways(shorter) by {
    ways_with_extras(below, above, count, chance)
    ways_with_extras(below, above, count - 1, chance)
  }

  cancel_factor(
    policy.limit,
    chance.yes + chance.no,
    total(shorter, :anyone_refused),
    total(longer, :anyone_refused),
    all_ways(shorter),
  )
}

proof fn fewer_are_within(policy: Policy, below: [Step], above: [Step], fewer: Int, more: Int) {
  require 0 <= fewer <= more
  decreases more
  claim if is_within(below + singles(more, policy.new_chance) + above, policy.limit) {
    is_within(below + singles(fewer, policy.new_chance) + above, policy.limit)
  }

  if fewer < more and is_within(below + singles(more, policy.new_chance) + above, policy.limit) {
    one_fewer_is_within(policy, below, above, more)
    fewer_are_within(policy, below, above, fewer, more - 1)
  }
}

proof fn search_is_enough(policy: Policy, most: Int, below: [Step], above: [Step]) {
  require most == 0 or (most > 0 and passes(policy, most, cut_between(below, above)))
  require not passes(policy, most + 1, cut_between(below, above))
  claim is_most(most, below, above, policy)

  // The search has tried both sides of the edge.
  passes_if_within(policy, most, below, above)
  passes_if_within(policy, most + 1, below, above)
  prove every count: Size {
    if count > 0 {
      is_within(below + singles(count, policy.new_chance) + above, policy.limit) == (count <= most)
    }
  } by {
    // Risk only grows with the count, so the two sides settle all the other counts.
    if count <= most {
      fewer_are_within(policy, below, above, count, most)
    } else {
      fewer_are_within(policy, below, above, most + 1, count)
    }
  }
}

proof fn no_room_when_over(policy: Policy, most: Int, grades: [Grade], at: Int) {
  require 0 <= at <= grades.size
  require is_most(most, steps_of(grades[..at]), steps_of(grades[at..]), policy)
  claim most == 0 or is_within(steps_of(grades), policy.limit)

  below = steps_of(grades[..at])
  above = steps_of(grades[at..])
  if most > 0 { one_fewer_is_within(policy, below, above, 1) }
}
