// How the risk, the rooms refused and the expected compensation are rounded and printed.
import ./fraction { Fraction, rounding_up }
import ./numeral { is_at_least }
import ./odds { Odds }
import ./report_meaning { shows_average, shows_risk }

const risk_places = 4  // These are places of a percentage.
const rooms_places = 4
const money_places = 2

pub type Digits = rounded | exact

// The three figures of an Odds, as they're printed.
pub data Figures { risk: Text, rooms_refused: Text, expected_compensation: Text }

pub fn figures_of(odds: Odds, digits: Digits) -> Figures {
  claim shows_risk(result.risk, odds.risk.ratio(), digits)
  claim shows_average(result.rooms_refused, odds.rooms_refused.ratio(), 4, digits)
  claim shows_average(result.expected_compensation, odds.expected_compensation.ratio(), 2, digits)

  Figures {
    risk: printed_risk(odds.risk, digits),
    rooms_refused: printed_average(odds.rooms_refused, rooms_places, digits),
    expected_compensation: printed_average(odds.expected_compensation, money_places, digits),
  }
}

// A risk is rounded up, so that it never looks smaller than it is.
fn printed_risk(risk: Fraction, digits: Digits) -> Text {
  claim shows_risk(result, risk.ratio(), digits)

  // The desk is never told of less risk than there is.
  claim is_at_least(result.bytes.cut('%').0, 100 * risk.numerator.value(), risk.denominator.value())

  percentage = risk.times(100)
  if digits is :exact or percentage.fits_in(risk_places) { return "{percentage.exact_decimal()}%" }
  number = percentage.short_decimal(risk_places, :ceiling)
  proof rounding_up(number, percentage.ratio().part, percentage.ratio().whole, risk_places)
  "{number}% (rounded up)"
}

fn printed_average(value: Fraction, places: Size, digits: Digits) -> Text {
  claim shows_average(result, value.ratio(), places, digits)

  match digits {
    :rounded => value.decimal(places, :half_up)
    :exact => value.exact_decimal()
  }
}
