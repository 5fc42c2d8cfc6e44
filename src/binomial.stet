// Counts the ways that many identical one-room bookings can go, without adding them one at a time.
import big { Integer }
import ./chance { Chance }

// Adds up `scores[n]` over all the ways, where n of the bookings show up. A number beyond the table
// scores 0, so there are no more terms than scores, however many bookings there are.
pub fn total_score(scores: [Integer], bookings: Size, chance: Chance) -> Integer {
  terms = min(bookings + 1, scores.size)
  var total = Integer.from_int(0)
  var arrivals = Integer.from_int(1)  // This is choose(bookings, n) * yes^n.
  for n in 0..terms {
    // Horner's rule supplies the powers of `no`.
    total = total.mul_int(chance.no).add(arrivals.mul(scores[n]))
    division = arrivals
        .mul_int(chance.yes)
        .mul_int(bookings - n)
        .div_rem_floor(Integer.from_int(n + 1))
      else panic("n + 1 isn't 0")
    arrivals = division.quotient
  }

  total.mul(Integer.from_int(chance.no).pow(bookings + 1 - terms))
}

test "three bookings at 3 in 5 go 8, 36, 54 and 27 ways" {
  scores = [1, 100, 10_000, 1_000_000, 7].map(score => Integer.from_int(score))
  chance = Chance { yes: 3, no: 2 }
  expect total_score(scores, 3, chance).to_int() == 27_54_36_08
  expect total_score(scores[..2], 3, chance).to_int() == 36_08
  expect total_score(scores, 0, chance).to_int() == 1
}
