// A chance, as the desk writes it and as the arithmetic uses it.
import big { Integer }
import decimal

type Percent = Decimal(4)

const certain_units = 1_000_000  // This is 100%, in a Percent's units.

type Ways = Int where 0 <= it <= certain_units

// It happens in `yes` of `yes + no` equally likely ways, so 90% is 9 and 1. The two are in lowest
// terms, which keeps the products of many chances short.
pub data Chance { yes: Ways, no: Ways } where yes + no > 0

pub const certain = Chance { yes: 1, no: 0 }

// Without these two conditions, a grade could take bookings without end.
pub type Limit = Chance where it.no > 0, "must be below 100%"
pub type NewChance = Chance where it.yes > 0, "must be above 0%"

pub fn Chance.ways(self) -> Int { @yes + @no }

// Whether this chance is at least `part` out of `whole`.
pub spec fn Chance.covers(self, part: Int, whole: Int) -> Bool {
  part * (@yes + @no) <= whole * @yes
}

pub fn Chance.is_at_least(self, part: Integer, whole: Integer) -> Bool {
  claim result == @covers(part.value(), whole.value())

  part.mul_int(@ways()).compare(whole.mul_int(@yes)) <= 0
}

pub Chance is Shown, FromText {
  misfit = "must be from 0% to 100%, with a % sign and at most 4 decimal places"

  fn text(self) -> Text {
    percent = Percent.units(@yes * certain_units / @ways())
    "{percent.text().without_trailing_zeros()}%"
  }

  // The % sign is required, since a bare 0.9 could mean either 0.9% or 90%.
  fn read(text: Str) -> Chance? {
    claim (result is not none) == (millionths_in(text) is some(units) and 0 <= units <= 1_000_000)
    claim if result is some(chance) {
      millionths_in(text) is some(units)
        and chance.yes * 1_000_000 == units * (chance.yes + chance.no)
    }

    percent = try Percent.read(try text.strip_suffix("%"))
    from_units(try Ways.of(percent.units))
  }
}

// This doesn't use Percent, so that a change to its places can't change the claims too.
spec fn millionths_in(text: Str) -> Int? { decimal.read(try text.strip_suffix("%"), 4) }

fn from_units(units: Ways) -> Chance {
  claim result.yes * certain_units == units * (result.yes + result.no)

  common = units.gcd(certain_units)
  Chance { yes: units / common, no: (certain_units - units) / common }
}

expect Chance.read("90%") == Chance { yes: 9, no: 1 }
expect Chance.read("0%") == Chance { yes: 0, no: 1 }
expect Chance.read("100.0%") == certain
expect Chance.read("0.0001%") == Chance { yes: 1, no: 999_999 }
expect Chance.read(each("0.9", "%", "", "-1%", "100.0001%", "0.00001%", "ninety%")) is none

test "a chance reads back as it's printed" (units: Ways) {
  expect Chance.read("{from_units(units)}") == from_units(units)
}
