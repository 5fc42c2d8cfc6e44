// What a true report says. Only claims use this module.
import ./chance { Chance }
import ./compensation { Compensation }
import ./figures { Digits }
import ./forecast { Forecast, Scenario, possibilities_of }
import ./headroom { Policy, is_most, is_within }
import ./meaning { average, expected_compensation, overall, overall_expected_compensation }
import ./names { name_cell }
import ./night { Night, steps_of }
import ./numeral { equals_print_alike, is_exactly, is_rounded, places_in }
import ./outcome
import ./ratio { Ratio }
import ./sentences { scenario_opening }

// A risk is printed exactly, or else it says that it's rounded up.
pub spec fn shows_risk(text: [u8], risk: Ratio, digits: Digits) -> Bool {
  (number, note) = text.cut('%')
  if note is some(rest) and rest == " (rounded up)" {
    digits is :rounded
      and is_rounded(number, 100 * risk.part, risk.whole, 4, :ceiling)
      and not is_exactly(number, 100 * risk.part, risk.whole)
  } else {
    text == number + "%" and is_exactly(number, 100 * risk.part, risk.whole)
  }
}

pub spec fn shows_average(text: [u8], value: Ratio, decimals: Int, digits: Digits) -> Bool {
  match digits {
    :rounded =>
      is_rounded(text, value.part, value.whole, decimals, :half_up) and places_in(text) == decimals
    :exact => is_exactly(text, value.part, value.whole)
  }
}

// What a printed figure says of a ratio, it says of any equal one.
pub proof fn shows_equal_risk(text: [u8], a: Ratio, b: Ratio, digits: Digits) {
  require a.equals(b), shows_risk(text, a, digits)
  claim shows_risk(text, b, digits)
}

pub proof fn shows_equal_average(text: [u8], a: Ratio, b: Ratio, decimals: Int, digits: Digits) {
  require a.equals(b), decimals >= 0, shows_average(text, a, decimals, digits)
  claim shows_average(text, b, decimals, digits)

  equals_print_alike(text, a, b, decimals, :half_up)
}

// Whether `text` gives the whole night's true risk, verdict, expected rooms refused and
// compensation.
pub spec fn tells_odds(
  text: [u8],
  scenarios: [Scenario],
  compensation: Compensation,
  limit: Chance,
  digits: Digits,
) -> Bool {
  verdict = if is_within(overall(scenarios, :anyone_refused), limit) { "within" } else { "OVER" }
  any risk: Text, rooms: Text, expected: Text {
    text
        == "Chance of turning anyone away: {risk}, {verdict} the limit of {limit}\n"
          + "Expected rooms refused: {rooms}\nExpected compensation: {expected}\n"
      and shows_risk(risk, overall(scenarios, :anyone_refused), digits)
      and shows_average(rooms, overall(scenarios, :rooms_refused), 4, digits)
      and shows_average(expected, overall_expected_compensation(scenarios, compensation), 2, digits)
  }
}

// Whether `text` gives the true rooms demanded, filled and refused if no party cancels.
pub spec fn tells_everyone_arrives(text: [u8], night: Night) -> Bool {
  demanded = outcome.demand(steps_of(night.grades))
  refused = outcome.refused(steps_of(night.grades))
  rooms = if demanded == 1 { "room" } else { "rooms" }
  filled = demanded - refused
  text == "If everyone arrives: {demanded} {rooms} demanded, {filled} filled, {refused} refused\n"
}

// Whether `text` gives the true figures if this scenario happens.
pub spec fn tells_scenario(
  text: [u8],
  scenario: Scenario,
  compensation: Compensation,
  digits: Digits,
) -> Bool {
  steps = steps_of(scenario.night.grades)
  any risk: Text, rooms: Text, expected: Text {
    text
        == scenario_opening(scenario)
          + "risk {risk}, rooms refused {rooms}, compensation {expected}\n"
      and shows_risk(risk, average(steps, :anyone_refused), digits)
      and shows_average(rooms, average(steps, :rooms_refused), 4, digits)
      and shows_average(
        expected,
        expected_compensation(scenario.night, scenario.compensation else compensation),
        2,
        digits,
      )
  }
}

pub spec fn tells_scenarios(
  lines: [Text],
  scenarios: [Scenario],
  compensation: Compensation,
  digits: Digits,
) -> Bool {
  lines.size == scenarios.size
    and every at, line in lines { tells_scenario(line, scenarios[at], compensation, digits) }
}

// Whether `row` has this grade's name and numbers, and the most extra bookings that it can take.
spec fn is_row_for(row: [Text], forecast: Forecast, at: Int, policy: Policy) -> Bool {
  require 0 <= at < forecast.night.grades.size

  grade = forecast.night.grades[at]
  row.size == 4
    and row[0] == name_cell(grade.name)
    and parsed_int(row[1]) == Int(grade.rooms)
    and parsed_int(row[2]) == grade.bookings.sum(booking => booking.size)
    and parsed_int(row[3]) is some(most)
    and is_most(most, possibilities_of(forecast), at, policy)
}

// Whether `row` counts all the night's rooms and bookings, and has the lowest grade's extra
// bookings. `no_spread_takes_more` shows that those are the most for the whole hotel.
pub spec fn is_total_row(row: [Text], forecast: Forecast, policy: Policy) -> Bool {
  steps = steps_of(forecast.night.grades)
  row.size == 4
    and row[0] == "Total"
    and parsed_int(row[1]) == outcome.supply(steps)
    and parsed_int(row[2]) == outcome.demand(steps)
    and parsed_int(row[3]) is some(most)
    and is_most(most, possibilities_of(forecast), 0, policy)
}

// Whether `rows` is the headings, each grade's row, and then the hotel's if it was asked for.
pub spec fn are_rows_for(
  rows: [List<Text>],
  forecast: Forecast,
  policy: Policy,
  has_total: Bool,
) -> Bool {
  grades = forecast.night.grades
  rows.size == grades.size + (if has_total { 2 } else { 1 })
    and every at in 0..grades.size { is_row_for(rows[at + 1], forecast, at, policy) }
    and (not has_total or is_total_row(rows[grades.size + 1], forecast, policy))
}

pub spec fn is_gap(text: [u8]) -> Bool {
  text.size >= 2 and every byte in text { byte == ' ' }
}

// Whether `line` has the row's cells in order, with only spaces between them.
pub spec fn is_line_of(line: [u8], row: [Text]) -> Bool {
  row.size == 4 and any first: Text, second: Text, third: Text {
    line == "{row[0]}{first}{row[1]}{second}{row[2]}{third}{row[3]}\n"
      and is_gap(first)
      and is_gap(second)
      and is_gap(third)
  }
}

pub spec fn is_table_of(text: [u8], rows: [List<Text>]) -> Bool {
  any lines: List<Text> {
    text == lines.join("")
      and lines.size == rows.size
      and every at, line in lines { is_line_of(line, rows[at]) }
  }
}

// Whether `text` is the night's true rows, lined up.
pub spec fn is_grade_table(
  text: [u8],
  forecast: Forecast,
  policy: Policy,
  has_total: Bool,
) -> Bool {
  any rows: List<List<Text>> {
    is_table_of(text, rows) and are_rows_for(rows, forecast, policy, has_total)
  }
}
