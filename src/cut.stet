// A night that's cut where a grade begins, to try extra bookings in that grade.
//
// Below the cut, an Overflow says how many rooms may be passed up. Above it, a Safety says how safe
// each number of waiting rooms is. Extra bookings go in at the cut, so trying a number of them
// doesn't need the whole night to be counted again.
part proofs/cut

import big { Integer }
import ./binomial
import ./chance { Chance }
import ./fraction { Fraction }
import ./meaning {
  all_ways, all_ways_multiply, average, every_way_counts_once, only_waiting_matters, total,
}
import ./night { Booking, Grade, Night, Step, grade_steps, steps_of }
import ./odds { count_all_ways }
import ./outcome { supply }
import ./overflow {
  Overflow, advances_join, mix, mix_splits_on_party, stands_in, values, ways_after,
}
import ./safety { Safety, is_joined, reaches, too_many_waiting }

pub spec fn singles(count: Int, chance: Chance) -> [Step] {
  if count <= 0 {
    []
  } else {
    [Step.party(Booking { size: 1, chance })] + singles(count - 1, chance)
  }
}

// The night's steps, if the grade `at` takes `count` more one-room bookings.
pub spec fn with_extras(grades: [Grade], at: Int, count: Int, chance: Chance) -> [Step] {
  if at < 0 or at > grades.size { return steps_of(grades) }
  steps_of(grades[..at]) + singles(count, chance) + steps_of(grades[at..])
}

pub type Cut {
  pub readonly grades: List<Grade>,
  pub readonly at: Size,  // This many grades are below the cut.
  night_ways: Integer,
  passed_up: List<Overflow>,
  above: Safety,
  joined: List<Integer>,
}
  claim @at <= @grades.size and @night_ways.value() == all_ways(steps_of(@grades))
  claim are_passed_up(@passed_up, @grades)
  claim @above.steps == steps_of(@grades[@at..])
  claim is_joined(@joined, ways_after(steps_of(@grades[..@at])), @above.steps)

// The cut begins above the best grade.
pub fn Cut.new(night: Night) -> Cut {
  claim result.grades == night.grades and result.at == night.grades.size

  Cut {
    grades: night.grades,
    at: night.grades.size,
    night_ways: count_all_ways(night.steps()),
    passed_up: overflow_into_each_grade(night),
    above: Safety(),
    joined: [],
  }
}

pub fn Cut.move_down(edit self) {
  require @at > 0
  claim @grades == old @grades and @at == old @at - 1

  @at -= 1
  @above.prepend(@grades[@at].steps())
  @joined.clear()
}

// Returns the risk if the grade above the cut takes `count` more bookings, each with this chance.
pub fn Cut.risk_with(edit self, count: Size, chance: Chance) -> Fraction {
  require @at < @grades.size
  claim @grades == old @grades and @at == old @at
  claim result.ratio() == average(with_extras(@grades, @at, count, chance), :anyone_refused)

  @above.join(@passed_up[@at], edit @joined, count)
  proof table_is_enough(@joined, steps_of(@grades[..@at]), @above.steps, count, chance)
  proof ways_with_extras(steps_of(@grades[..@at]), @above.steps, count, chance)
  ways = @night_ways.mul(Integer.from_int(chance.ways()).pow(count))
  Fraction { numerator: ways.sub(binomial.total_score(@joined, count, chance)), denominator: ways }
}

spec fn are_passed_up(overflows: [Overflow], grades: [Grade]) -> Bool {
  overflows.size == grades.size
    and every at, overflow in overflows { overflow.is_after(steps_of(grades[..at])) }
}

fn overflow_into_each_grade(night: Night) -> List<Overflow> {
  claim are_passed_up(result, night.grades)

  var passed_up = List<Overflow>(), overflow = Overflow()
  for at, grade in night.grades {
    invariant passed_up.size == at and overflow.is_after(steps_of(night.grades[..at]))

    passed_up.push(overflow)
    overflow.advance(grade.steps())
    proof advances_join([1], steps_of(night.grades[..at]), grade_steps(grade))
  }

  passed_up
}
