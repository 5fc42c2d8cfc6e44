import ./chance { chance_of }
import ./compensation { Compensation }
import ./night_file
import ./odds { odds_across, odds_of }
import ./slow_model { AnyChance, AnyHotel, AnyScenarios, Hotel, Party, SmallHotel, percent }

fn extras_for(text: Str, limit: Str, new_chance: Str) -> List<Int> {
  policy = Policy { limit: chance_of(limit), new_chance: chance_of(new_chance) }
  extra_bookings(night_file.parse(text), policy)
}

type Sixteenths = Int where 0 <= it <= 15
type NewQuarters = Int where 1 <= it <= 4

fn check_extras(hotel: Hotel, limit: Int, new_chance: Int) {
  expect extras_for(hotel.file(), percent(limit), percent(new_chance))
    == List.filled_by(hotel.rooms.size, grade => hotel.most_extra(grade, new_chance, limit))
}

test "each suggestion is the last that the slow model finds within the limit" (
  hotel: SmallHotel,
  limit: Sixteenths,
  quarters: NewQuarters,
) {
  check_extras(hotel.model(), limit * 62_500, quarters * 250_000)
}

test "the suggestions match for one to six grades, and any chances" (
  hotel: AnyHotel,
  limit: AnyChance,
  new_chance: AnyChance,
) {
  set_time_limit(120s)
  check_extras(hotel.model(), limit.as_limit(), new_chance.as_new_chance())
}

test "with scenarios, each suggestion is the last that keeps the whole night within the limit" (
  hotel: SmallHotel,
  scenarios: AnyScenarios,
  limit: Sixteenths,
  quarters: NewQuarters,
) {
  set_time_limit(120s)
  check_extras(hotel.model().with_scenarios(scenarios), limit * 62_500, quarters * 250_000)
}

test "a risk that equals the limit is within it" {
  expect extras_for("grade a 1", "25%", "50%") == [2]
  expect extras_for("grade a 1", "24.9999%", "50%") == [1]
}

test "with no risk allowed, a grade can take the rooms that are sure to be free" {
  night = "grade a 5\ngrade b 3\ngrade c 2\nbooking 4 b 1%\nbooking 9 c 0%"
  expect extras_for(night, "0%", "90%") == [6, 1, 1]
}

test "a better grade can't sell the rooms that the overflow needs" {
  expect extras_for("grade a 1\ngrade b 3\nbooking 3 a 100%", "5%", "100%") == [1, 1]
}

test "no grade can take more when another is already over the limit" {
  expect extras_for("grade a 50\ngrade b 1\nbooking 2 b 50%", "5%", "90%") == [0, 0]
}

// 0.9999^6931 is 0.500006, and 0.9999^6932 is 0.499956.
test "unlikely bookings can far outnumber the rooms" {
  expect extras_for("grade a 0", "50%", "0.01%") == [6931]
}

test "booking a suggestion keeps a mid-sized hotel within the limit, and one more doesn't" {
  night = """
    grade g0 30
    grade g1 12
    grade g2 5
    booking 1 g0 88% x24
    booking 4 g0 62.5% x2
    booking 2 g1 93.25% x4
    booking 1 g2 97% x2

    """
  grade = each(0..3)
  extra = extras_for(night, "5%", "85%")[grade]
  for more in 0..=1 {
    booked = night_file.parse("{night}booking 1 g{grade} 85% x{extra + more}").night
    risk = odds_of(booked, Compensation { cents: 0 }).risk
    expect (risk.numerator.mul_int(20).compare(risk.denominator) <= 0) == (more == 0)
  }
}

test "booking a suggestion keeps the whole night within the limit, though not every scenario" {
  night = """
    scenario calm 85%
    scenario storm 10% new-chance 40%
    scenario fair 5% new-chance 99%
    scenario worst 0% new-chance 100%
    grade g0 30
    grade g1 13
    booking 1 g0 80% x32 if storm 50% if fair 98% if worst 100%
    booking 2 g1 75% x6 if fair 95% if worst 100%

    """
  grade = each(0..2)
  extra = extras_for(night, "6%", "85%")[grade]
  expect extra > 0
  for more in 0..=1 {
    taken = "booking 1 g{grade} 85% if storm 40% if fair 99% if worst 100%\n".repeat(extra + more)
    odds = odds_across(night_file.parse(night + taken).scenarios, Compensation { cents: 0 })
    limit = Chance { yes: 6, no: 94 }
    (whole, fair) = (odds.whole_night.risk, odds.by_scenario[2].risk)
    expect limit.is_at_least(whole.numerator, whole.denominator) == (more == 0)
    expect not limit.is_at_least(fair.numerator, fair.denominator)
  }
}

test "a whole night's risk that equals the limit is within it" {
  night = "scenario a 50% new-chance 50%\nscenario b 50%\ngrade a 1"
  expect extras_for(night, "62.5%", "100%") == [2]
  expect extras_for(night, "62.4999%", "100%") == [1]
}

test "a huge hotel that's nearly full gets its suggestions at once" {
  night = "grade a 50000\ngrade b 50000\nbooking 99990 a 50%"
  expect extras_for(night, "5%", "100%") == [10, 10]
}

// This runs out of time if the work grows with the rooms above a grade times the rooms passed up.
test "a large overflow is quick to allow for, wherever it begins and however far it goes" {
  grades = each(2, 3, 5)
  (from, spare) = (each(0..grades - 1), each(0, 9))
  rooms = List.filled_by(grades, grade => if grade < from { 0 } else { 100_000 / (grades - from) })
  party = Party { size: rooms.sum() - spare, grade: from, chance: 500_000 }
  expect extras_for(Hotel { rooms, parties: [party] }.file(), "5%", "100%")
    == List.filled(grades, spare)
}
