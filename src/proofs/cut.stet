// Why the tables at the cut give the whole night's risk.
part of cut

proof fn too_many_at_cut(ways: [Int], count: Int, more: Int, above: [Step]) {
  require more > supply(above)
  claim mix(ways, count, more, above, :nobody_refused) == 0

  if count > 0 {
    too_many_at_cut(ways, count - 1, more, above)
    too_many_waiting(count - 1 + more, above)
  }
}

proof fn extras_at_cut(
  joined: [Integer],
  ways: [Int],
  above: [Step],
  arrived: Int,
  count: Int,
  chance: Chance,
) {
  require is_joined(joined, ways, above), reaches(joined, arrived + count, above)
  require arrived >= 0, count >= 0
  decreases count
  claim binomial.one_by_one(values(joined), arrived, count, chance)
    == mix(ways, ways.size, arrived, singles(count, chance) + above, :nobody_refused)

  if count > 0 {
    rest = singles(count - 1, chance) + above
    booking = Booking { size: 1, chance }
    extras_at_cut(joined, ways, above, arrived, count - 1, chance)
    extras_at_cut(joined, ways, above, arrived + 1, count - 1, chance)
    mix_splits_on_party(ways, ways.size, arrived, booking, rest, :nobody_refused)
  } else {
    if arrived >= joined.size { too_many_at_cut(ways, ways.size, arrived, above) }
  }
}

proof fn ways_of_singles(count: Int, chance: Chance) {
  claim all_ways(singles(count, chance)) == big.power(chance.yes + chance.no, count)

  if count > 0 { ways_of_singles(count - 1, chance) }
}

pub proof fn ways_with_extras(below: [Step], above: [Step], count: Int, chance: Chance) {
  claim all_ways(below + singles(count, chance) + above)
    == all_ways(below + above) * big.power(chance.yes + chance.no, count)

  ways_of_singles(count, chance)
  all_ways_multiply(below, singles(count, chance))
}

proof fn table_is_enough(
  joined: [Integer],
  below: [Step],
  above: [Step],
  count: Int,
  chance: Chance,
) {
  require count >= 0, is_joined(joined, ways_after(below), above), reaches(joined, count, above)

  spec steps = below + singles(count, chance) + above
  claim total(steps, :anyone_refused)
    == all_ways(steps) - binomial.one_by_one(values(joined), 0, count, chance)

  extras_at_cut(joined, ways_after(below), above, 0, count, chance)
  stands_in(below, singles(count, chance) + above, :nobody_refused)
  every_way_counts_once(0, steps)
  only_waiting_matters([], steps, :anyone_refused)
}
