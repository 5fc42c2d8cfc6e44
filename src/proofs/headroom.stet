// Why a search by halving is enough, and can leave out the scenarios of 0%.
part of headroom

proof fn more_waiting_is_riskier(fewer: Int, more: Int, steps: [Step]) {
  require fewer <= more
  decreases steps.size
  claim total_from(fewer, steps, :anyone_refused) <= total_from(more, steps, :anyone_refused)

  match steps.first() {
    some(:party(booking)) => {
      more_waiting_is_riskier(fewer + booking.size, more + booking.size, steps[1..])
      more_waiting_is_riskier(fewer, more, steps[1..])
    }
    some(:rooms(rooms)) =>
      more_waiting_is_riskier(max(fewer - rooms, 0), max(more - rooms, 0), steps[1..])
    none => {}
  }
}

proof fn a_booking_adds_risk(waiting: Int, below: [Step], extra: Booking, above: [Step]) {
  decreases below.size
  claim total_from(waiting, below + [Step.party(extra)] + above, :anyone_refused)
    >= (extra.chance.yes + extra.chance.no) * total_from(waiting, below + above, :anyone_refused)

  if below.first() is some(step) {
    match step {
      :party(booking) => {
        a_booking_adds_risk(waiting + booking.size, below[1..], extra, above)
        a_booking_adds_risk(waiting, below[1..], extra, above)
      }
      :rooms(rooms) => a_booking_adds_risk(max(waiting - rooms, 0), below[1..], extra, above)
    }
  } else {
    more_waiting_is_riskier(waiting, waiting + extra.size, above)
  }
}

proof fn cancel_factor(low: Ratio, high: Ratio, factor: Int, chance: Chance) {
  require high.whole == factor * low.whole, high.part >= factor * low.part
  claim low.weighted(chance).is_at_most(high.weighted(chance))
}

proof fn one_fewer_is_safer(scenario: Scenario, at: Int, count: Int, policy: Policy) {
  require count > 0
  claim share_of_risk(scenario, at, count - 1, policy)
    .is_at_most(share_of_risk(scenario, at, count, policy))

  grades = scenario.night.grades
  if 0 <= at <= grades.size {
    chance = scenario.new_chance else policy.new_chance
    below = steps_of(grades[..at])
    above = steps_of(grades[at..])
    a_booking_adds_risk(0, below, Booking { size: 1, chance }, singles(count - 1, chance) + above)
    only_waiting_matters([], with_extras(grades, at, count, chance), :anyone_refused)
    fewer = average(with_extras(grades, at, count - 1, chance), :anyone_refused)
    more = average(with_extras(grades, at, count, chance), :anyone_refused)
    prove more.whole == (chance.yes + chance.no) * fewer.whole by {
      ways_with_extras(below, above, count, chance)
      ways_with_extras(below, above, count - 1, chance)
    }

    cancel_factor(fewer, more, chance.yes + chance.no, scenario.chance)
  }
}

proof fn one_fewer_is_within(scenarios: [Scenario], at: Int, count: Int, policy: Policy) {
  require count > 0, can_take(scenarios, at, count, policy)
  claim can_take(scenarios, at, count - 1, policy)

  fewer = risk_shares(scenarios, at, count - 1, policy)
  more = risk_shares(scenarios, at, count, policy)
  prove every index, share in fewer { share.is_at_most(more[index]) } by {
    one_fewer_is_safer(scenarios[index], at, count, policy)
  }

  larger_terms_make_a_larger_sum(fewer, more)
}

proof fn fewer_are_within(scenarios: [Scenario], at: Int, fewer: Int, more: Int, policy: Policy) {
  require 0 <= fewer <= more
  decreases more
  claim if can_take(scenarios, at, more, policy) { can_take(scenarios, at, fewer, policy) }

  if fewer < more and can_take(scenarios, at, more, policy) {
    one_fewer_is_within(scenarios, at, more, policy)
    fewer_are_within(scenarios, at, fewer, more - 1, policy)
  }
}

proof fn search_is_enough(most: Int, scenarios: [Scenario], at: Int, policy: Policy) {
  require most == 0 or (most > 0 and can_take(scenarios, at, most, policy))
  require not can_take(scenarios, at, most + 1, policy)
  claim is_most(most, scenarios, at, policy)

  prove every count: Size {
    if count > 0 { can_take(scenarios, at, count, policy) == (count <= most) }
  } by {
    // Risk only grows with the count, so the two sides of the edge settle all the other counts.
    if count <= most {
      fewer_are_within(scenarios, at, count, most, policy)
    } else {
      fewer_are_within(scenarios, at, most + 1, count, policy)
    }
  }
}

proof fn no_room_when_over(most: Int, scenarios: [Scenario], at: Int, policy: Policy) {
  require is_most(most, scenarios, at, policy)
  claim most == 0 or is_within(overall(scenarios, :anyone_refused), policy.limit)

  if most > 0 { one_fewer_is_within(scenarios, at, 1, policy) }

  prove risk_shares(scenarios, at, 0, policy) == score_shares(scenarios, :anyone_refused)
}

spec fn without_what_ifs(scenarios: [Scenario]) -> [Scenario] {
  scenarios.filter(scenario => scenario.chance.yes > 0)
}

proof fn what_ifs_add_no_risk(scenarios: [Scenario], at: Int, count: Int, policy: Policy) {
  decreases scenarios.size
  claim sum_of(risk_shares(without_what_ifs(scenarios), at, count, policy))
    .equals(sum_of(risk_shares(scenarios, at, count, policy)))

  if scenarios.last() is some(last) {
    earlier = scenarios[..scenarios.size - 1]
    what_ifs_add_no_risk(earlier, at, count, policy)
    share = share_of_risk(last, at, count, policy)
    all = risk_shares(earlier, at, count, policy)
    kept = risk_shares(without_what_ifs(earlier), at, count, policy)
    prove risk_shares(scenarios, at, count, policy) == all + [share]
    prove sum_of(all + [share]) == sum_of(all).plus(share)
    if last.chance.yes > 0 {
      prove risk_shares(without_what_ifs(scenarios), at, count, policy) == kept + [share]
      ratio.adding_to_equals(sum_of(kept), sum_of(all), share, sum_of(kept).plus(share))
    } else {
      // A what-if's share is 0, so the sum is the same without it.
      prove share.part == 0
    }
  }
}

proof fn what_ifs_change_no_suggestion(most: Int, scenarios: [Scenario], at: Int, policy: Policy) {
  require is_most(most, without_what_ifs(scenarios), at, policy)
  claim is_most(most, scenarios, at, policy)

  prove every count: Size {
    can_take(scenarios, at, count, policy)
      == can_take(without_what_ifs(scenarios), at, count, policy)
  } by {
    what_ifs_add_no_risk(scenarios, at, count, policy)
  }
}
