// How many more one-room bookings each grade can take, if no other grade takes any.
//
// The night is cut where a grade begins. Below the cut, an Overflow says how many rooms may be
// passed up. Above it, a table says how safe each number of waiting rooms is. Extra bookings go in
// at the cut, so trying a number of them doesn't need the whole night to be counted again.
import big { Integer }
import ./binomial
import ./chance { Chance }
import ./night { Night, Step }
import ./odds { count_all_ways }
import ./overflow { Overflow, count_at }

// Without these two conditions, a grade could take bookings without end.
pub type Limit = Chance where it.no > 0, "must be below 100%"
pub type NewChance = Chance where it.yes > 0, "must be above 0%"

pub data Policy { limit: Limit, new_chance: NewChance }

// Returns a number for each grade. They're all 0 if the risk is already over the limit.
pub fn extra_bookings(night: Night, policy: Policy) -> List<Int> {
  var passed_up = List<Overflow>(), overflow = Overflow()
  for grade in night.grades {
    passed_up.push(overflow)
    overflow.advance(grade.steps())
  }

  all_ways = count_all_ways(night.steps())
  var extras = List.filled(night.grades.size, 0)
  var safe: List<Integer> = [Integer.from_int(1)]
  for at, grade in reverse night.grades {
    safe = safe_before(grade.steps(), safe)
    extras[at] = most_bookings(join(passed_up[at], safe), all_ways, policy)
  }

  extras
}

// `safe[n]` is how many ways some steps can go with nobody refused, if n rooms are waiting when
// they begin. Given that table for the steps that follow `steps`, this returns it for them all.
fn safe_before(steps: [Step], take later: List<Integer>) -> List<Integer> {
  var safe = later
  for step in reverse steps {
    safe = match step {
      :party(booking) => List.filled_by(safe.size, waiting => {
        arrived = count_at(safe, waiting + booking.size).mul_int(booking.chance.yes)
        canceled = safe[waiting].mul_int(booking.chance.no)
        arrived.add(canceled)
      })
      :rooms(rooms) => List.filled_by(safe.size + rooms, waiting => safe[max(waiting - rooms, 0)])
    }
  }

  safe
}

// For each n, returns how many ways the whole night refuses nobody, if n more rooms are demanded at
// the cut.
fn join(below: Overflow, safe: [Integer]) -> List<Integer> {
  List.filled_by(safe.size, more => {
    var total = Integer.from_int(0)
    for waiting, ways in below.ways { total = total.add(ways.mul(count_at(safe, waiting + more))) }
    total
  })
}

// Doubles the number until it's too many, and then halves the gap.
fn most_bookings(safe: [Integer], all_ways: Integer, policy: Policy) -> Int {
  var allowed = 0, too_many = 1
  while policy.allows(too_many, safe, all_ways) {
    allowed = too_many
    too_many *= 2
  }

  while too_many - allowed > 1 {
    middle = allowed + (too_many - allowed) / 2
    if policy.allows(middle, safe, all_ways) { allowed = middle } else { too_many = middle }
  }

  allowed
}

fn Policy.allows(self, bookings: Size, safe: [Integer], all_ways: Integer) -> Bool {
  ways = all_ways.mul(Integer.from_int(@new_chance.ways()).pow(bookings))
  bad_ways = ways.sub(binomial.total_score(safe, bookings, @new_chance))
  @limit.is_at_least(bad_ways, ways)
}
