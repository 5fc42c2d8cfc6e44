import unicode
import ./chance { chance_of }
import ./forecast { Scenario }
import ./night { Night }
import ./night_file

fn two_parties(chance: Str) -> Night {
  night_file.parse("grade standard 1\nbooking 1 standard {chance} x2").night
}

fn report_on(scenarios: List<Scenario>) -> Text {
  policy = Policy { limit: chance_of("50%"), new_chance: chance_of("100%") }
  forecast = Forecast { night: two_parties("50%"), scenarios }
  report(forecast, Compensation { cents: 10_000 }, policy, :rounded, has_total: false)
}

test "each scenario has its line, and the first three lines weigh them by their chances" {
  calm = Scenario { name: "calm", chance: chance_of("80%"), night: two_parties("10%") }
  fair = Scenario {
    name: "Fair",
    chance: chance_of("20%"),
    night: two_parties("100%"),
    new_chance: chance_of("90%"),
    compensation: Compensation { cents: 30_000 },
  }

  expect report_on([calm, fair]) == """
    Chance of turning anyone away: 20.8%, within the limit of 50%
    Expected rooms refused: 0.2080
    Expected compensation: 60.80
    If everyone arrives: 2 rooms demanded, 1 filled, 1 refused

    If calm (80%): risk 1%, rooms refused 0.0100, compensation 1.00
    If Fair (20%): risk 100%, rooms refused 1.0000, compensation 300.00

    Grade     Rooms  Rooms booked  Extra bookings
    standard      1             2               1

    Each extra booking is for one room, and shows up with a chance of 100%.
    If Fair, that chance is 90%.
    A grade's number holds only if no other grade takes any.

    """
}

test "a scenario's name can't hide its figures on a terminal" {
  hiding = Scenario {
    name: "a\u{1b}[8m",
    chance: chance_of("100%"),
    night: two_parties("50%"),
    new_chance: chance_of("90%"),
  }

  text = report_on([hiding])
  expect text.contains("If a\u{fffd}[8m (100%): risk 25%") and not text.contains("\u{1b}")
}

// A character of each kind that Unicode's direction rules treat differently.
type Direction = left_to_right | right_to_left | weak

table Sample    | char: Char  | direction: Direction {
  latin         | 'a'         | :left_to_right
  wide          | '\u{5ba4}'  | :left_to_right
  hebrew        | '\u{5d0}'   | :right_to_left
  arabic        | '\u{628}'   | :right_to_left
  adlam         | '\u{1e900}' | :right_to_left
  question_mark | '\u{61f}'   | :right_to_left
  unassigned    | '\u{5ff}'   | :right_to_left
  digit         | '7'         | :weak
  arabic_digit  | '\u{663}'   | :weak
  vowel_point   | '\u{5b8}'   | :weak
  hyphen        | '-'         | :weak
  bracket       | '('         | :weak
  emoji         | '\u{1f6cf}' | :weak
  joiner        | '\u{200d}'  | :weak
  ltr_mark      | '\u{200e}'  | :left_to_right
  rtl_mark      | '\u{200f}'  | :right_to_left
  rtl_override  | '\u{202e}'  | :right_to_left
  rtl_isolate   | '\u{2067}'  | :right_to_left
}

// A line takes its direction from its first strong character, and a number takes its own from the
// nearest one before it. An override or an isolate would reach further, so there must be none.
fn shows_numbers_in_order(row: Str) -> Bool {
  samples = row.chars.filter_map(char => Sample.all.first_where(sample => sample.char == char))
  strong = samples.map(sample => sample.direction).filter(direction => direction is not :weak)
  strong.first() != some(:right_to_left)
    and strong.last() != some(:right_to_left)
    and not samples.any(sample => sample is :rtl_override | :rtl_isolate)
}

type AnyName = List<Sample> where 1 <= it.size <= 5

test "whatever a grade's name, its numbers are shown in order under their headings" (
  drawn: AnyName,
) {
  name = drawn.map(sample => "{sample.char}").join("")
  forecast = night_file.parse("grade {name} 40\nbooking 38 {name} 100%")
  policy = Policy { limit: chance_of("5%"), new_chance: chance_of("100%") }
  text = report(forecast, Compensation { cents: 0 }, policy, :rounded, has_total: false)
  (headings, row) = (text.lines()[5], text.lines()[6])

  expect shows_numbers_in_order(row)
  expect row.ends_with("     40            38               2")
  expect unicode.display_width(row) == unicode.display_width(headings)
}
