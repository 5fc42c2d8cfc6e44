import ./night_file
import ./slow_model { AnyHotel, Hotel, SmallHotel }

fn Fraction.equals(self, numerator: Int, denominator: Int) -> Bool {
  @numerator.mul_int(denominator) == @denominator.mul_int(numerator)
}

fn odds_for(text: Str) -> Odds {
  odds_of(night_file.parse(text).night, Compensation { cents: 0 })
}

fn Fraction.is_average(self, hotel: Hotel, score: fn(Int) -> Int) -> Bool {
  @numerator.mul(hotel.all_ways()) == @denominator.mul(hotel.total(score))
}

fn check_odds(hotel: Hotel) {
  odds = odds_for(hotel.file())
  expect odds.risk.is_average(hotel, refused => min(refused, 1))
  expect odds.rooms_refused.is_average(hotel, refused => refused)
}

test "the odds match a visit to every outcome" (hotel: SmallHotel) { check_odds(hotel.model()) }

test "the odds match for one to six grades, and any chances" (hotel: AnyHotel) {
  check_odds(hotel.model())
}

test "a party of two isn't two parties of one" {
  expect odds_for("grade a 1\nbooking 2 a 50%").risk.equals(1, 2)
  expect odds_for("grade a 1\nbooking 1 a 50% x2").risk.equals(1, 4)
}

test "a spare room helps the grades below it, and not those above" {
  expect odds_for("grade a 1\ngrade b 1\nbooking 2 a 90%").risk.equals(0, 1)
  expect odds_for("grade a 1\ngrade b 1\nbooking 2 b 90%").risk.equals(9, 10)
}

test "a risk that's too small for a float is still exact" {
  risk = odds_for("grade a 99\nbooking 1 a 0.0001% x100").risk
  expect risk.numerator.mul(Integer.from_int(10).pow(600)) == risk.denominator
}
