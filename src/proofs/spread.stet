// Why extra bookings are safest in the lowest grade: moving one down never adds risk.
part of headroom

spec fn bad_ways(waiting: Int, steps: [Step]) -> Int { total_from(waiting, steps, :anyone_refused) }

proof fn first_is_safest(waiting: Int, extra: Booking, passed: [Step], above: [Step]) {
  decreases passed.size
  claim extra.chance.yes * bad_ways(waiting + extra.size, passed + above)
      + extra.chance.no * bad_ways(waiting, passed + above)
    <= bad_ways(waiting, passed + [Step.party(extra)] + above)

  match passed.first() {
    some(:party(booking)) => {
      first_is_safest(waiting + booking.size, extra, passed[1..], above)
      first_is_safest(waiting, extra, passed[1..], above)
    }
    some(:rooms(rooms)) => {
      left = max(waiting - rooms, 0)
      first_is_safest(left, extra, passed[1..], above)
      more_waiting_is_riskier(
        max(waiting + extra.size - rooms, 0),
        left + extra.size,
        passed[1..] + above,
      )
    }
    none => {}
  }
}

proof fn one_moves_down(
  waiting: Int,
  below: [Step],
  extra: Booking,
  passed: [Step],
  above: [Step],
) {
  decreases below.size
  claim bad_ways(waiting, below + [Step.party(extra)] + passed + above)
    <= bad_ways(waiting, below + passed + [Step.party(extra)] + above)

  match below.first() {
    some(:party(booking)) => {
      one_moves_down(waiting + booking.size, below[1..], extra, passed, above)
      one_moves_down(waiting, below[1..], extra, passed, above)
    }
    some(:rooms(rooms)) => one_moves_down(max(waiting - rooms, 0), below[1..], extra, passed, above)
    none => first_is_safest(waiting, extra, passed, above)
  }
}

proof fn many_move_down(below: [Step], count: Int, chance: Chance, passed: [Step], above: [Step]) {
  decreases count
  claim bad_ways(0, below + singles(count, chance) + passed + above)
    <= bad_ways(0, below + passed + singles(count, chance) + above)

  if count > 0 {
    extra = Booking { size: 1, chance }
    one_moves_down(0, below, extra, passed, singles(count - 1, chance) + above)
    many_move_down(below + [Step.party(extra)], count - 1, chance, passed, above)
  }
}

proof fn singles_join(first: Int, second: Int, chance: Chance) {
  require first >= 0, second >= 0
  decreases first
  claim singles(first, chance) + singles(second, chance) == singles(first + second, chance)

  if first > 0 { singles_join(first - 1, second, chance) }
}

proof fn all_move_down(below: [Step], grades: [Grade], counts: [Size], chance: Chance) {
  require grades.size == counts.size
  decreases grades.size

  spec lowest = below + singles(counts.sum(), chance) + steps_of(grades)
  spec spread = below + with_spread(grades, counts, chance)
  claim bad_ways(0, lowest) <= bad_ways(0, spread)
  claim all_ways(lowest) == all_ways(spread)

  if grades.size > 0 {
    own = below + singles(counts[0], chance)
    passed = grade_steps(grades[0])
    above = steps_of(grades[1..])
    others = counts[1..].sum()
    all_move_down(own + passed, grades[1..], counts[1..], chance)
    many_move_down(own, others, chance, passed, above)
    singles_join(counts[0], others, chance)

    // With the other grades' extra bookings moved down past this one, they're all in the lowest.
    prove lowest == own + singles(others, chance) + passed + above
    ways_with_extras(own, passed + above, others, chance)
  }
}

proof fn the_lowest_grade_is_safest(scenario: Scenario, counts: [Size], policy: Policy) {
  require scenario.night.grades.size == counts.size
  claim share_of_risk(scenario, 0, counts.sum(), policy)
    .is_at_most(spread_share(scenario, counts, policy))

  grades = scenario.night.grades
  chance = scenario.new_chance else policy.new_chance
  lowest = with_extras(grades, 0, counts.sum(), chance)
  spread = with_spread(grades, counts, chance)
  all_move_down([], grades, counts, chance)
  only_waiting_matters([], spread, :anyone_refused)
  cancel_factor(
    average(lowest, :anyone_refused),
    average(spread, :anyone_refused),
    1,
    scenario.chance,
  )
}
