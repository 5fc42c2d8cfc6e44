// How many more one-room bookings each grade can take, if no other grade takes any.
//
// The night is cut where a grade begins. Below the cut, an Overflow says how many rooms may be
// passed up. Above it, a Safety says how safe each number of waiting rooms is. Extra bookings go in
// at the cut, so trying a number of them doesn't need the whole night to be counted again.
part proofs/headroom

import big { Integer }
import ./binomial
import ./chance { Chance }
import ./meaning {
  all_ways, all_ways_multiply, every_way_counts_once, only_waiting_matters, total, total_from,
}
import ./night { Booking, Grade, Night, Step, grade_steps, steps_of }
import ./odds { count_all_ways }
import ./outcome { supply }
import ./overflow {
  Overflow, advances_join, mix, mix_splits_on_party, stands_in, values, ways_after,
}
import ./safety { Safety, is_joined, reaches, too_many_waiting }

// Without these two conditions, a grade could take bookings without end.
pub type Limit = Chance where it.no > 0, "must be below 100%"
pub type NewChance = Chance where it.yes > 0, "must be above 0%"

pub data Policy { limit: Limit, new_chance: NewChance }

pub spec fn is_within(steps: [Step], limit: Chance) -> Bool {
  limit.covers(total(steps, :anyone_refused), all_ways(steps))
}

pub spec fn singles(count: Int, chance: Chance) -> [Step] {
  if count <= 0 {
    []
  } else {
    [Step.party(Booking { size: 1, chance })] + singles(count - 1, chance)
  }
}

// Any number of extra bookings up to `most` keeps the risk within the limit, and no larger one
// does.
pub spec fn is_most(most: Int, below: [Step], above: [Step], policy: Policy) -> Bool {
  most >= 0 and every count: Size {
    if count > 0 {
      is_within(below + singles(count, policy.new_chance) + above, policy.limit) == (count <= most)
    }
  }
}

// Returns a number for each grade. They're all 0 if the risk is already over the limit.
pub fn extra_bookings(night: Night, policy: Policy) -> List<Int> {
  claim result.size == night.grades.size
  claim every at, most in result {
    is_most(most, steps_of(night.grades[..at]), steps_of(night.grades[at..]), policy)
  }

  // A desk that's already over its limit is never told to sell more.
  claim is_within(night.steps(), policy.limit) or every most in result { most == 0 }

  passed_up = overflow_into_each_grade(night)
  night_ways = count_all_ways(night.steps())
  var extras = List.filled(night.grades.size, 0)
  var safety = Safety()
  for at, grade in reverse night.grades {
    invariant safety.steps == steps_of(night.grades[at..])

    // The better grades have their answers.
    invariant every done in at..extras.size {
      is_most(extras[done], steps_of(night.grades[..done]), steps_of(night.grades[done..]), policy)
    }

    spec below = steps_of(night.grades[..at])
    spec above = steps_of(night.grades[at..])
    safety.prepend(grade.steps())
    extras[at] = most_bookings(passed_up[at], safety, night_ways, policy)
    proof search_is_enough(policy, extras[at], below, above)
  }

  prove every at, most in extras {
    most == 0 or is_within(steps_of(night.grades), policy.limit)
  } by {
    no_room_when_over(policy, most, night.grades, at)
  }

  extras
}

fn overflow_into_each_grade(night: Night) -> List<Overflow> {
  claim result.size == night.grades.size
  claim every at, overflow in result { overflow.is_after(steps_of(night.grades[..at])) }

  var passed_up = List<Overflow>(), overflow = Overflow()
  for at, grade in night.grades {
    invariant passed_up.size == at and overflow.is_after(steps_of(night.grades[..at]))

    passed_up.push(overflow)
    overflow.advance(grade.steps())
    proof advances_join([1], steps_of(night.grades[..at]), grade_steps(grade))
  }

  passed_up
}

// Doubles the number until it's too many, and then halves the gap.
fn most_bookings(below: Overflow, above: Safety, night_ways: Integer, policy: Policy) -> Int {
  spec cut = Cut {
    passed_up: values(below.ways),
    above: above.steps,
    night_ways: night_ways.value(),
  }

  claim result == 0 or (result > 0 and passes(policy, result, cut))
  claim not passes(policy, result + 1, cut)

  var allowed = 0, too_many = 1, joined = List<Integer>()
  above.join(below, edit joined, too_many)
  while policy.allows(too_many, joined, night_ways) {
    invariant 0 <= allowed < too_many

    // The table keeps up with the number that's tried.
    invariant reaches(joined, too_many, cut.above)

    proof table_is_enough(policy, too_many, joined, cut)
    allowed = too_many
    too_many *= 2
    above.join(below, edit joined, too_many)
  }

  proof table_is_enough(policy, too_many, joined, cut)
  while too_many - allowed > 1 {
    // The answer stays between the two.
    invariant allowed == 0 or passes(policy, allowed, cut)
    invariant not passes(policy, too_many, cut)
    invariant reaches(joined, too_many, cut.above)

    middle = allowed + (too_many - allowed) / 2
    proof table_is_enough(policy, middle, joined, cut)
    if policy.allows(middle, joined, night_ways) { allowed = middle } else { too_many = middle }
  }

  allowed
}

fn Policy.allows(self, bookings: Size, joined: [Integer], night_ways: Integer) -> Bool {
  claim result == table_passes(self, bookings, joined, night_ways.value())

  ways = night_ways.mul(Integer.from_int(@new_chance.ways()).pow(bookings))
  bad_ways = ways.sub(binomial.total_score(joined, bookings, @new_chance))
  @limit.is_at_least(bad_ways, ways)
}
