// Words the answers for the desk.
import unicode
import ./chance { Chance }
import ./compensation { Compensation }
import ./forecast { Forecast, possibilities_of }
import ./fraction { Fraction, rounding_up }
import ./headroom { Policy, extra_bookings, is_most, is_within }
import ./meaning { all_ways, total }
import ./night { Night, steps_of }
import ./numeral { is_at_least, is_exactly, is_rounded, places_in }
import ./odds { odds_of }
import ./outcome

const places = 4
const alignments: [unicode.Align] = [:left, :right, :right, :right]

pub type Digits = rounded | exact

// The risk is `bad_ways` out of `ways`. It's printed exactly, or else it says that it's rounded up.
spec fn shows_risk(text: [u8], bad_ways: Int, ways: Int, digits: Digits) -> Bool {
  (number, note) = text.cut('%')
  if note is some(rest) and rest == " (rounded up)" {
    digits is :rounded
      and is_rounded(number, 100 * bad_ways, ways, 4, :ceiling)
      and not is_exactly(number, 100 * bad_ways, ways)
  } else {
    text == number + "%" and is_exactly(number, 100 * bad_ways, ways)
  }
}

spec fn shows_average(text: [u8], part: Int, whole: Int, decimals: Int, digits: Digits) -> Bool {
  match digits {
    :rounded => is_rounded(text, part, whole, decimals, :half_up) and places_in(text) == decimals
    :exact => is_exactly(text, part, whole)
  }
}

// Whether `text` gives the true risk, verdict, expected rooms refused and compensation.
pub spec fn tells_odds(
  text: [u8],
  night: Night,
  compensation: Compensation,
  limit: Chance,
  digits: Digits,
) -> Bool {
  steps = steps_of(night.grades)
  ways = all_ways(steps)
  verdict = if is_within(meaning.average(steps, :anyone_refused), limit) {
    "within"
  } else {
    "OVER"
  }

  any risk: Text, rooms: Text, owed: Text {
    text
        == "Chance of turning anyone away: {risk}, {verdict} the limit of {limit}\n"
          + "Expected rooms refused: {rooms}\nExpected compensation: {owed}\n"
      and shows_risk(risk, total(steps, :anyone_refused), ways, digits)
      and shows_average(rooms, total(steps, :rooms_refused), ways, 4, digits)
      and shows_average(
        owed,
        total(steps, :rooms_refused) * compensation.cents,
        ways * 100,
        2,
        digits,
      )
  }
}

pub fn report(
  forecast: Forecast,
  compensation: Compensation,
  policy: Policy,
  digits: Digits,
) -> Text {
  claim any odds: Text, full_house: Text, rows: List<List<Text>> {
    result == laid_out(odds, full_house, rows, policy.new_chance)
      and tells_odds(odds, forecast.night, compensation, policy.limit, digits)
      and tells_worst_case(full_house, forecast.night)
      and are_rows_for(rows, forecast, policy)
  }

  odds = odds_lines(forecast.night, compensation, policy.limit, digits)
  laid_out(odds, worst_case(forecast.night), grade_rows(forecast, policy), policy.new_chance)
}

fn laid_out(odds: Str, full_house: Str, rows: [List<Text>], new_chance: Chance) -> Text {
  claim result.starts_with(odds)
  claim result.contains(full_house)
  claim result.contains(unicode.format_table(rows, alignments))

  """
    {odds}If everyone arrives: {full_house}

    {unicode.format_table(rows, alignments)}
    Each extra booking is for one room, and shows up with a chance of {new_chance}.
    A grade's number holds only if no other grade takes any.

    """
}

fn odds_lines(night: Night, compensation: Compensation, limit: Chance, digits: Digits) -> Text {
  claim tells_odds(result, night, compensation, limit, digits)

  odds = odds_of(night)
  is_within_limit = limit.is_at_least(odds.risk.numerator, odds.risk.denominator)
  verdict = if is_within_limit { "within" } else { "OVER" }
  risk = percent(odds.risk, digits)
  rooms = average(odds.rooms_refused, places, digits)
  owed = average(odds.rooms_refused.times(compensation.cents, 100), 2, digits)
  """
    Chance of turning anyone away: {risk}, {verdict} the limit of {limit}
    Expected rooms refused: {rooms}
    Expected compensation: {owed}

    """
}

fn average(value: Fraction, rounded_places: Size, digits: Digits) -> Text {
  claim shows_average(
    result,
    value.numerator.value(),
    value.denominator.value(),
    rounded_places,
    digits,
  )

  match digits {
    :rounded => value.decimal(rounded_places, :half_up)
    :exact => value.exact_decimal()
  }
}

// A risk is rounded up, so that it never looks smaller than it is.
fn percent(risk: Fraction, digits: Digits) -> Text {
  claim shows_risk(result, risk.numerator.value(), risk.denominator.value(), digits)

  // The desk is never told of less risk than there is.
  claim is_at_least(result.bytes.cut('%').0, 100 * risk.numerator.value(), risk.denominator.value())

  hundredths = risk.times(100)
  if digits is :exact or hundredths.fits_in(places) { return "{hundredths.exact_decimal()}%" }
  number = hundredths.short_decimal(places, :ceiling)
  proof rounding_up(number, hundredths.numerator.value(), hundredths.denominator.value(), places)
  "{number}% (rounded up)"
}

// Whether `text` gives the true rooms demanded, filled and refused if no party cancels.
spec fn tells_worst_case(text: [u8], night: Night) -> Bool {
  demanded = outcome.demand(steps_of(night.grades))
  refused = outcome.refused(steps_of(night.grades))
  rooms = if demanded == 1 { "room" } else { "rooms" }
  text == "{demanded} {rooms} demanded, {demanded - refused} filled, {refused} refused"
}

fn worst_case(night: Night) -> Text {
  claim tells_worst_case(result, night)

  tally = outcome.place(night.steps())
  rooms = if tally.demanded == 1 { "room" } else { "rooms" }
  "{tally.demanded} {rooms} demanded, {tally.filled} filled, {tally.refused} refused"
}

// Whether `row` has this grade's name and numbers, and the most extra bookings that it can take.
spec fn is_row_for(row: [Text], forecast: Forecast, at: Int, policy: Policy) -> Bool {
  require 0 <= at < forecast.night.grades.size

  grade = forecast.night.grades[at]
  row.size == 4
    and row[0] == grade.name
    and parsed_int(row[1]) == Int(grade.rooms)
    and parsed_int(row[2]) == grade.bookings.sum(booking => booking.size)
    and parsed_int(row[3]) is some(most)
    and is_most(most, possibilities_of(forecast), at, policy)
}

// Whether `rows` is a heading, and then each grade's row.
spec fn are_rows_for(rows: [List<Text>], forecast: Forecast, policy: Policy) -> Bool {
  grades = forecast.night.grades
  rows.size == grades.size + 1
    and every at in 0..grades.size { is_row_for(rows[at + 1], forecast, at, policy) }
}

fn grade_rows(forecast: Forecast, policy: Policy) -> List<List<Text>> {
  claim are_rows_for(result, forecast, policy)

  extras = extra_bookings(forecast, policy)
  var rows: List<List<Text>> = [["Grade", "Rooms", "Rooms booked", "Extra bookings"]]
  for at, grade in forecast.night.grades {
    rows.push([grade.name, "{grade.rooms}", "{grade.rooms_booked()}", "{extras[at]}"])
  }

  rows
}
