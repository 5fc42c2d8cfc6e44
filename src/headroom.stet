// How many more one-room bookings each grade can take, if no other grade takes any.
part proofs/headroom

import ./chance { Chance }
import ./cut { Cut, singles, ways_with_extras, with_extras }
import ./meaning { all_ways, only_waiting_matters, total, total_from }
import ./night { Booking, Grade, Night, Step, steps_of }

// Without these two conditions, a grade could take bookings without end.
pub type Limit = Chance where it.no > 0, "must be below 100%"
pub type NewChance = Chance where it.yes > 0, "must be above 0%"

pub data Policy { limit: Limit, new_chance: NewChance }

pub spec fn is_within(steps: [Step], limit: Chance) -> Bool {
  limit.covers(total(steps, :anyone_refused), all_ways(steps))
}

// Any number of extra bookings up to `most` keeps the risk within the limit, and no larger one
// does.
pub spec fn is_most(most: Int, below: [Step], above: [Step], policy: Policy) -> Bool {
  most >= 0 and every count: Size {
    if count > 0 {
      is_within(below + singles(count, policy.new_chance) + above, policy.limit) == (count <= most)
    }
  }
}

// Returns a number for each grade. They're all 0 if the risk is already over the limit.
pub fn extra_bookings(night: Night, policy: Policy) -> List<Int> {
  claim result.size == night.grades.size
  claim every at, most in result {
    is_most(most, steps_of(night.grades[..at]), steps_of(night.grades[at..]), policy)
  }

  // A desk that's already over its limit is never told to sell more.
  claim is_within(night.steps(), policy.limit) or every most in result { most == 0 }

  var extras = List.filled(night.grades.size, 0)
  var cut = Cut(night)
  for at in reverse 0..night.grades.size {
    invariant cut.grades == night.grades and cut.at == at

    // The better grades have their answers.
    invariant every done in at..extras.size {
      is_most(extras[done], steps_of(night.grades[..done]), steps_of(night.grades[done..]), policy)
    }

    cut.move_down()
    extras[at] = most_bookings(edit cut, policy)
    proof search_is_enough(
      policy,
      extras[at],
      steps_of(night.grades[..at]),
      steps_of(night.grades[at..]),
    )
  }

  prove every at, most in extras {
    most == 0 or is_within(steps_of(night.grades), policy.limit)
  } by {
    no_room_when_over(policy, most, night.grades, at)
  }

  extras
}

spec fn passes(policy: Policy, count: Int, cut: Cut) -> Bool {
  is_within(with_extras(cut.grades, cut.at, count, policy.new_chance), policy.limit)
}

// Doubles the number until it's too many, and then halves the gap.
fn most_bookings(edit cut: Cut, policy: Policy) -> Int {
  claim cut.grades == old cut.grades and cut.at == old cut.at
  claim result == 0 or (result > 0 and passes(policy, result, cut))
  claim not passes(policy, result + 1, cut)

  var allowed = 0, too_many = 1
  while policy.allows(too_many, edit cut) {
    invariant 0 <= allowed < too_many

    allowed = too_many
    too_many *= 2
  }

  while too_many - allowed > 1 {
    // The answer stays between the two.
    invariant allowed == 0 or passes(policy, allowed, cut)
    invariant not passes(policy, too_many, cut)

    middle = allowed + (too_many - allowed) / 2
    if policy.allows(middle, edit cut) { allowed = middle } else { too_many = middle }
  }

  allowed
}

fn Policy.allows(self, bookings: Size, edit cut: Cut) -> Bool {
  claim cut.grades == old cut.grades and cut.at == old cut.at
  claim result == passes(self, bookings, cut)

  risk = cut.risk_with(bookings, @new_chance)
  @limit.is_at_least(risk.numerator, risk.denominator)
}
