// The report's sentences, in the order that they're printed. Each function returns whole lines,
// apart from `scenario_opening`.
import ./chance { Chance }
import ./compensation { Compensation }
import ./figures { Digits, Figures, figures_of }
import ./forecast { Forecast, Scenario }
import ./headroom { Policy }
import ./meaning { overall, overall_expected_compensation }
import ./names { printed_name }
import ./night { Night }
import ./odds { Odds }
import ./outcome { Tally, place }
import ./ratio { equals_compare_alike, ratio_of }
import ./report_meaning {
  shows_equal_average, shows_equal_risk, tells_everyone_arrives, tells_odds, tells_scenario,
  tells_scenarios,
}

pub const where_total_fits =
  "The Total's extra bookings are sure to fit only if they all go in the lowest grade.\n"

pub fn whole_night_odds(
  odds: Odds,
  limit: Chance,
  digits: Digits,
  scenarios: ProofOnly<List<Scenario>>,
  compensation: ProofOnly<Compensation>,
) -> Text {
  proved require odds.are_across(scenarios, compensation)
  claim tells_odds(result, scenarios, compensation, limit, digits)

  is_within_limit = limit.is_at_least(odds.risk.numerator, odds.risk.denominator)
  verdict = if is_within_limit { "within" } else { "OVER" }
  Figures { risk, rooms_refused, expected_compensation } = figures_of(odds, digits)
  proof equals_compare_alike(
    odds.risk.ratio(),
    overall(scenarios, :anyone_refused),
    ratio_of(limit),
  )
  proof shows_equal_risk(risk, odds.risk.ratio(), overall(scenarios, :anyone_refused), digits)
  proof shows_equal_average(
    rooms_refused,
    odds.rooms_refused.ratio(),
    overall(scenarios, :rooms_refused),
    4,
    digits,
  )
  proof shows_equal_average(
    expected_compensation,
    odds.expected_compensation.ratio(),
    overall_expected_compensation(scenarios, compensation),
    2,
    digits,
  )
  """
    Chance of turning anyone away: {risk}, {verdict} the limit of {limit}
    Expected rooms refused: {rooms_refused}
    Expected compensation: {expected_compensation}

    """
}

pub fn everyone_arrives(night: Night) -> Text {
  claim tells_everyone_arrives(result, night)

  Tally { demanded, filled, refused } = place(night.steps())
  rooms = if demanded == 1 { "room" } else { "rooms" }
  "If everyone arrives: {demanded} {rooms} demanded, {filled} filled, {refused} refused\n"
}

pub fn odds_by_scenario(
  scenarios: [Scenario],
  odds: [Odds],
  digits: Digits,
  compensation: ProofOnly<Compensation>,
) -> List<Text> {
  proved require odds.size >= scenarios.size
  proved require every at, scenario in scenarios {
    odds[at].are_for(scenario.night, scenario.compensation else compensation)
  }

  claim tells_scenarios(result, scenarios, compensation, digits)

  List.filled_by(scenarios.size, at => scenario_odds(scenarios[at], odds[at], digits, compensation))
}

fn scenario_odds(
  scenario: Scenario,
  odds: Odds,
  digits: Digits,
  compensation: ProofOnly<Compensation>,
) -> Text {
  proved require odds.are_for(scenario.night, scenario.compensation else compensation)
  claim tells_scenario(result, scenario, compensation, digits)

  Figures { risk, rooms_refused, expected_compensation } = figures_of(odds, digits)
  scenario_opening(scenario)
    + "risk {risk}, rooms refused {rooms_refused}, compensation {expected_compensation}\n"
}

pub fn scenario_opening(scenario: Scenario) -> Text {
  "If {printed_name(scenario.name)} ({scenario.chance}): "
}

pub fn footnotes(forecast: Forecast, policy: Policy, has_total: Bool) -> Text {
  claim result.ends_with(where_total_fits) == has_total

  // So a text that ends with the footnotes ends with that sentence only if they do.
  claim result.size >= where_total_fits.size

  """
    {new_chances(forecast, policy)}A grade's number holds only if no other grade takes any.
    {if has_total { where_total_fits } else { "" }}
    """
}

fn new_chances(forecast: Forecast, policy: Policy) -> Text {
  var text =
    "Each extra booking is for one room, and shows up with a chance of {policy.new_chance}.\n"
  for scenario in forecast.scenarios {
    if scenario.new_chance is some(own) {
      text.add("If {printed_name(scenario.name)}, that chance is {own}.\n")
    }
  }

  text
}
