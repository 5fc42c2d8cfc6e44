// Why a search by halving is enough.
part of headroom

proof fn more_waiting_is_riskier(fewer: Int, more: Int, steps: [Step]) {
  require fewer <= more
  decreases steps.size
  claim total_from(fewer, steps, :anyone_refused) <= total_from(more, steps, :anyone_refused)

  match steps.first() {
    some(:party(booking)) => {
      more_waiting_is_riskier(fewer + booking.size, more + booking.size, steps[1..])
      more_waiting_is_riskier(fewer, more, steps[1..])
    }
    some(:rooms(rooms)) =>
      more_waiting_is_riskier(max(fewer - rooms, 0), max(more - rooms, 0), steps[1..])
    none => {}
  }
}

proof fn a_booking_adds_risk(waiting: Int, below: [Step], extra: Booking, above: [Step]) {
  decreases below.size
  claim total_from(waiting, below + [Step.party(extra)] + above, :anyone_refused)
    >= (extra.chance.yes + extra.chance.no) * total_from(waiting, below + above, :anyone_refused)

  if below.first() is some(step) {
    match step {
      :party(booking) => {
        a_booking_adds_risk(waiting + booking.size, below[1..], extra, above)
        a_booking_adds_risk(waiting, below[1..], extra, above)
      }
      :rooms(rooms) => a_booking_adds_risk(max(waiting - rooms, 0), below[1..], extra, above)
    }
  } else {
    more_waiting_is_riskier(waiting, waiting + extra.size, above)
  }
}

proof fn cancel_factor(limit: Chance, factor: Int, part: Int, larger_part: Int, whole: Int) {
  require factor > 0, larger_part >= factor * part, limit.covers(larger_part, factor * whole)
  claim limit.covers(part, whole)
}

proof fn one_fewer_is_within(policy: Policy, below: [Step], above: [Step], count: Int) {
  require count > 0, is_within(below + singles(count, policy.new_chance) + above, policy.limit)
  claim is_within(below + singles(count - 1, policy.new_chance) + above, policy.limit)

  chance = policy.new_chance
  extra = Booking { size: 1, chance }
  longer = below + singles(count, chance) + above
  shorter = below + singles(count - 1, chance) + above
  rest = singles(count - 1, chance) + above
  a_booking_adds_risk(0, below, extra, rest)
  only_waiting_matters([], longer, :anyone_refused)
  prove all_ways(longer) == (chance.yes + chance.no) * all_ways(shorter) by {
    ways_with_extras(below, above, count, chance)
    ways_with_extras(below, above, count - 1, chance)
  }

  cancel_factor(
    policy.limit,
    chance.yes + chance.no,
    total(shorter, :anyone_refused),
    total(longer, :anyone_refused),
    all_ways(shorter),
  )
}

proof fn fewer_are_within(policy: Policy, below: [Step], above: [Step], fewer: Int, more: Int) {
  require 0 <= fewer <= more
  decreases more
  claim if is_within(below + singles(more, policy.new_chance) + above, policy.limit) {
    is_within(below + singles(fewer, policy.new_chance) + above, policy.limit)
  }

  if fewer < more and is_within(below + singles(more, policy.new_chance) + above, policy.limit) {
    one_fewer_is_within(policy, below, above, more)
    fewer_are_within(policy, below, above, fewer, more - 1)
  }
}

proof fn search_is_enough(policy: Policy, most: Int, below: [Step], above: [Step]) {
  require most >= 0
  require most == 0 or is_within(below + singles(most, policy.new_chance) + above, policy.limit)
  require not is_within(below + singles(most + 1, policy.new_chance) + above, policy.limit)
  claim is_most(most, below, above, policy)

  prove every count: Size {
    if count > 0 {
      is_within(below + singles(count, policy.new_chance) + above, policy.limit) == (count <= most)
    }
  } by {
    // Risk only grows with the count, so the two sides settle all the other counts.
    if count <= most {
      fewer_are_within(policy, below, above, count, most)
    } else {
      fewer_are_within(policy, below, above, most + 1, count)
    }
  }
}

proof fn no_room_when_over(policy: Policy, most: Int, grades: [Grade], at: Int) {
  require 0 <= at <= grades.size
  require is_most(most, steps_of(grades[..at]), steps_of(grades[at..]), policy)
  claim most == 0 or is_within(steps_of(grades), policy.limit)

  below = steps_of(grades[..at])
  above = steps_of(grades[at..])
  if most > 0 { one_fewer_is_within(policy, below, above, 1) }
}
