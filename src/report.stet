// Words the answers for the desk.
part proofs/report

import printf { replace_control_chars }
import ./chance { Chance }
import ./columns { lined_up }
import ./compensation { Compensation }
import ./forecast { Forecast, Scenario, possibilities_of }
import ./fraction { Fraction, rounding_up }
import ./grade_name { printed_name }
import ./headroom { Policy, extra_bookings, is_most, is_within }
import ./meaning { expected_compensation, overall, overall_expected_compensation }
import ./night { Grade, Night, grade_steps, steps_of }
import ./numeral { equals_print_alike, is_at_least, is_exactly, is_rounded, places_in }
import ./odds { Odds, odds_across }
import ./outcome
import ./ratio { Ratio, equals_compare_alike, ratio_of }

const places = 4

const where_total_fits =
  "The Total's extra bookings are sure to fit only if they all go in the lowest grade.\n"

pub type Digits = rounded | exact

// A risk is printed exactly, or else it says that it's rounded up.
spec fn shows_risk(text: [u8], risk: Ratio, digits: Digits) -> Bool {
  (number, note) = text.cut('%')
  if note is some(rest) and rest == " (rounded up)" {
    digits is :rounded
      and is_rounded(number, 100 * risk.part, risk.whole, 4, :ceiling)
      and not is_exactly(number, 100 * risk.part, risk.whole)
  } else {
    text == number + "%" and is_exactly(number, 100 * risk.part, risk.whole)
  }
}

spec fn shows_average(text: [u8], value: Ratio, decimals: Int, digits: Digits) -> Bool {
  match digits {
    :rounded =>
      is_rounded(text, value.part, value.whole, decimals, :half_up) and places_in(text) == decimals
    :exact => is_exactly(text, value.part, value.whole)
  }
}

// Whether `text` gives the whole night's true risk, verdict, expected rooms refused and
// compensation.
pub spec fn tells_odds(
  text: [u8],
  scenarios: [Scenario],
  compensation: Compensation,
  limit: Chance,
  digits: Digits,
) -> Bool {
  verdict = if is_within(overall(scenarios, :anyone_refused), limit) { "within" } else { "OVER" }
  any risk: Text, rooms: Text, expected: Text {
    text
        == "Chance of turning anyone away: {risk}, {verdict} the limit of {limit}\n"
          + "Expected rooms refused: {rooms}\nExpected compensation: {expected}\n"
      and shows_risk(risk, overall(scenarios, :anyone_refused), digits)
      and shows_average(rooms, overall(scenarios, :rooms_refused), 4, digits)
      and shows_average(expected, overall_expected_compensation(scenarios, compensation), 2, digits)
  }
}

// Whether `text` gives the true figures if this scenario happens.
spec fn tells_scenario(
  text: [u8],
  scenario: Scenario,
  compensation: Compensation,
  digits: Digits,
) -> Bool {
  steps = steps_of(scenario.night.grades)
  any risk: Text, rooms: Text, expected: Text {
    text
        == scenario_heading(scenario)
          + "risk {risk}, rooms refused {rooms}, compensation {expected}\n"
      and shows_risk(risk, meaning.average(steps, :anyone_refused), digits)
      and shows_average(rooms, meaning.average(steps, :rooms_refused), 4, digits)
      and shows_average(
        expected,
        expected_compensation(scenario.night, scenario.compensation else compensation),
        2,
        digits,
      )
  }
}

spec fn tells_scenarios(
  lines: [Text],
  scenarios: [Scenario],
  compensation: Compensation,
  digits: Digits,
) -> Bool {
  lines.size == scenarios.size
    and every at, line in lines { tells_scenario(line, scenarios[at], compensation, digits) }
}

pub fn report(
  forecast: Forecast,
  compensation: Compensation,
  policy: Policy,
  digits: Digits,
  has_total: Bool,
) -> Text {
  claim any odds: Text, full_house: Text, scenarios: List<Text>, rows: List<List<Text>> {
    result == laid_out(odds, full_house, scenarios, rows, new_chances(forecast, policy), has_total)
      and tells_odds(odds, possibilities_of(forecast), compensation, policy.limit, digits)
      and tells_worst_case(full_house, forecast.night)
      and tells_scenarios(scenarios, forecast.scenarios, compensation, digits)
      and are_rows_for(rows, forecast, policy, has_total)
  }

  // The desk is never given a Total without being told where it fits.
  claim result.ends_with(where_total_fits) == has_total

  possibilities = forecast.possibilities()
  odds = odds_across(possibilities, compensation)
  laid_out(
    odds_lines(
      odds.whole_night,
      policy.limit,
      digits,
      proof_only(possibilities),
      proof_only(compensation),
    ),
    worst_case(forecast.night),
    scenario_lines(forecast.scenarios, odds.by_scenario, digits, proof_only(compensation)),
    grade_rows(forecast, policy, has_total),
    new_chances(forecast, policy),
    has_total,
  )
}

fn laid_out(
  odds: Str,
  full_house: Str,
  scenarios: [Text],
  rows: [List<Text>],
  footnote: Str,
  has_total: Bool,
) -> Text {
  claim result.starts_with(odds)
  claim result.contains(full_house)
  claim result.contains(scenarios.join(""))
  claim result.contains(lined_up(rows))
  claim result.ends_with(where_total_fits) == has_total

  gap = if scenarios.is_empty() { "" } else { "\n" }
  """
    {odds}If everyone arrives: {full_house}

    {scenarios.join("")}{gap}{lined_up(rows)}
    {footnote}A grade's number holds only if no other grade takes any.
    {if has_total { where_total_fits } else { "" }}
    """
}

fn odds_lines(
  odds: Odds,
  limit: Chance,
  digits: Digits,
  scenarios: ProofOnly<List<Scenario>>,
  compensation: ProofOnly<Compensation>,
) -> Text {
  proved require odds.are_across(scenarios, compensation)
  claim tells_odds(result, scenarios, compensation, limit, digits)

  is_within_limit = limit.is_at_least(odds.risk.numerator, odds.risk.denominator)
  verdict = if is_within_limit { "within" } else { "OVER" }
  risk = percent(odds.risk, digits)
  rooms = average(odds.rooms_refused, places, digits)
  expected = average(odds.expected_compensation, 2, digits)
  proof equals_compare_alike(
    odds.risk.ratio(),
    overall(scenarios, :anyone_refused),
    ratio_of(limit),
  )
  proof shows_equal_risk(risk, odds.risk.ratio(), overall(scenarios, :anyone_refused), digits)
  proof shows_equal_average(
    rooms,
    odds.rooms_refused.ratio(),
    overall(scenarios, :rooms_refused),
    4,
    digits,
  )
  proof shows_equal_average(
    expected,
    odds.expected_compensation.ratio(),
    overall_expected_compensation(scenarios, compensation),
    2,
    digits,
  )
  """
    Chance of turning anyone away: {risk}, {verdict} the limit of {limit}
    Expected rooms refused: {rooms}
    Expected compensation: {expected}

    """
}

fn scenario_lines(
  scenarios: [Scenario],
  odds: [Odds],
  digits: Digits,
  compensation: ProofOnly<Compensation>,
) -> List<Text> {
  proved require odds.size >= scenarios.size
  proved require every at, scenario in scenarios {
    odds[at].are_for(scenario.night, scenario.compensation else compensation)
  }

  claim tells_scenarios(result, scenarios, compensation, digits)

  List.filled_by(scenarios.size, at => scenario_line(scenarios[at], odds[at], digits, compensation))
}

fn scenario_line(
  scenario: Scenario,
  odds: Odds,
  digits: Digits,
  compensation: ProofOnly<Compensation>,
) -> Text {
  proved require odds.are_for(scenario.night, scenario.compensation else compensation)
  claim tells_scenario(result, scenario, compensation, digits)

  risk = percent(odds.risk, digits)
  rooms = average(odds.rooms_refused, places, digits)
  expected = average(odds.expected_compensation, 2, digits)
  scenario_heading(scenario) + "risk {risk}, rooms refused {rooms}, compensation {expected}\n"
}

// A name's control characters are replaced, as they are in the table, since they could hide a risk.
fn scenario_heading(scenario: Scenario) -> Text {
  "If {replace_control_chars(scenario.name)} ({scenario.chance}): "
}

fn new_chances(forecast: Forecast, policy: Policy) -> Text {
  var text =
    "Each extra booking is for one room, and shows up with a chance of {policy.new_chance}.\n"
  for scenario in forecast.scenarios {
    if scenario.new_chance is some(own) {
      text.add("If {replace_control_chars(scenario.name)}, that chance is {own}.\n")
    }
  }

  text
}

fn average(value: Fraction, rounded_places: Size, digits: Digits) -> Text {
  claim shows_average(result, value.ratio(), rounded_places, digits)

  match digits {
    :rounded => value.decimal(rounded_places, :half_up)
    :exact => value.exact_decimal()
  }
}

// A risk is rounded up, so that it never looks smaller than it is.
fn percent(risk: Fraction, digits: Digits) -> Text {
  claim shows_risk(result, risk.ratio(), digits)

  // The desk is never told of less risk than there is.
  claim is_at_least(result.bytes.cut('%').0, 100 * risk.numerator.value(), risk.denominator.value())

  hundredths = risk.times(100)
  if digits is :exact or hundredths.fits_in(places) { return "{hundredths.exact_decimal()}%" }
  number = hundredths.short_decimal(places, :ceiling)
  proof rounding_up(number, hundredths.numerator.value(), hundredths.denominator.value(), places)
  "{number}% (rounded up)"
}

// Whether `text` gives the true rooms demanded, filled and refused if no party cancels.
spec fn tells_worst_case(text: [u8], night: Night) -> Bool {
  demanded = outcome.demand(steps_of(night.grades))
  refused = outcome.refused(steps_of(night.grades))
  rooms = if demanded == 1 { "room" } else { "rooms" }
  text == "{demanded} {rooms} demanded, {demanded - refused} filled, {refused} refused"
}

fn worst_case(night: Night) -> Text {
  claim tells_worst_case(result, night)

  tally = outcome.place(night.steps())
  rooms = if tally.demanded == 1 { "room" } else { "rooms" }
  "{tally.demanded} {rooms} demanded, {tally.filled} filled, {tally.refused} refused"
}

// Whether `row` has this grade's name and numbers, and the most extra bookings that it can take.
spec fn is_row_for(row: [Text], forecast: Forecast, at: Int, policy: Policy) -> Bool {
  require 0 <= at < forecast.night.grades.size

  grade = forecast.night.grades[at]
  row.size == 4
    and row[0] == printed_name(grade.name)
    and parsed_int(row[1]) == Int(grade.rooms)
    and parsed_int(row[2]) == grade.bookings.sum(booking => booking.size)
    and parsed_int(row[3]) is some(most)
    and is_most(most, possibilities_of(forecast), at, policy)
}

// Whether `row` counts all the night's rooms and bookings, and has the lowest grade's extra
// bookings. `no_spread_takes_more` shows that those are the most for the whole hotel.
spec fn is_total_row(row: [Text], forecast: Forecast, policy: Policy) -> Bool {
  steps = steps_of(forecast.night.grades)
  row.size == 4
    and row[0] == "Total"
    and parsed_int(row[1]) == outcome.supply(steps)
    and parsed_int(row[2]) == outcome.demand(steps)
    and parsed_int(row[3]) is some(most)
    and is_most(most, possibilities_of(forecast), 0, policy)
}

// Whether `rows` is a heading, each grade's row, and then the hotel's if it was asked for.
spec fn are_rows_for(
  rows: [List<Text>],
  forecast: Forecast,
  policy: Policy,
  has_total: Bool,
) -> Bool {
  grades = forecast.night.grades
  rows.size == grades.size + (if has_total { 2 } else { 1 })
    and every at in 0..grades.size { is_row_for(rows[at + 1], forecast, at, policy) }
    and (not has_total or is_total_row(rows[grades.size + 1], forecast, policy))
}

fn grade_rows(forecast: Forecast, policy: Policy, has_total: Bool) -> List<List<Text>> {
  claim are_rows_for(result, forecast, policy, has_total)

  extras = extra_bookings(forecast, policy)
  var rows: List<List<Text>> = [["Grade", "Rooms", "Rooms booked", "Extra bookings"]]
  for at, grade in forecast.night.grades {
    name = printed_name(grade.name)
    rows.push([name, "{grade.rooms}", "{grade.rooms_booked()}", "{extras[at]}"])
  }

  if has_total {
    rows.push(total_row(forecast, extras[0], proof_only(policy)))
  }

  rows
}

// The grades share their spare rooms, so their extra bookings can't be added up. A guest in the
// lowest grade can use any room, which makes its number the most that the hotel can take.
fn total_row(forecast: Forecast, lowest_extras: Int, policy: ProofOnly<Policy>) -> List<Text> {
  proved require is_most(lowest_extras, possibilities_of(forecast), 0, policy)
  claim is_total_row(result, forecast, policy)

  rooms = forecast.night.grades.sum(grade => Int(grade.rooms))
  booked = forecast.night.grades.sum(grade => grade.rooms_booked())
  proof each_grade_counts_once(forecast.night.grades)
  ["Total", "{rooms}", "{booked}", "{lowest_extras}"]
}
