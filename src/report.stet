// Words the answers for the desk.
import unicode
import ./fraction { Fraction }
import ./headroom { Policy, extra_bookings }
import ./night { Night }
import ./odds { odds_of }
import ./outcome

const places = 4

pub type Money = Decimal(2)
pub type Compensation = Money where it >= 0

pub type Digits = rounded | exact

pub fn report(night: Night, compensation: Compensation, policy: Policy, digits: Digits) -> Text {
  odds = odds_of(night)
  is_within_limit = policy.limit.is_at_least(odds.risk.numerator, odds.risk.denominator)
  verdict = if is_within_limit { "within" } else { "OVER" }
  owed = odds.rooms_refused.times(compensation.units, 100)
  """
    Chance of turning anyone away: {percent(odds.risk, digits)}, {verdict} the limit of {policy.limit}
    Expected rooms refused: {average(odds.rooms_refused, places, digits)}
    Expected compensation: {average(owed, 2, digits)}
    If everyone arrives: {worst_case(night)}

    {grade_table(night, extra_bookings(night, policy))}
    Each extra booking is for one room, and shows up with a chance of {policy.new_chance}.
    A grade's number holds only if no other grade takes any.

    """
}

fn average(value: Fraction, rounded_places: Size, digits: Digits) -> Text {
  match digits {
    :rounded => value.decimal(rounded_places, :half_up)
    :exact => value.exact_decimal()
  }
}

// A risk is rounded up, so that it never looks smaller than it is.
fn percent(risk: Fraction, digits: Digits) -> Text {
  hundredths = risk.times(100)
  if digits is :exact or hundredths.fits_in(places) { return "{hundredths.exact_decimal()}%" }
  "{hundredths.short_decimal(places, :ceiling)}% (rounded up)"
}

fn worst_case(night: Night) -> Text {
  tally = outcome.place(night.steps())
  rooms = if tally.demanded == 1 { "room" } else { "rooms" }
  "{tally.demanded} {rooms} demanded, {tally.filled} filled, {tally.refused} refused"
}

fn grade_table(night: Night, extras: [Int]) -> Text {
  var rows: List<List<Text>> = [["Grade", "Rooms", "Rooms booked", "Extra bookings"]]
  for at, grade in night.grades {
    rows.push([grade.name, "{grade.rooms}", "{grade.rooms_booked()}", "{extras[at]}"])
  }

  unicode.format_table(rows, [:left, :right, :right, :right])
}
