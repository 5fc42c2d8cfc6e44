// Words the answers for the desk.
import ./chance { Chance }
import ./compensation { Compensation }
import ./figures { Digits, Figures, figures_of }
import ./forecast { Forecast, Scenario, possibilities_of }
import ./grade_table { grade_table }
import ./headroom { Policy }
import ./meaning { overall, overall_expected_compensation }
import ./names { printed_name }
import ./night { Night }
import ./odds { Odds, odds_across }
import ./outcome
import ./ratio { equals_compare_alike, ratio_of }
import ./report_meaning {
  is_grade_table, shows_equal_average, shows_equal_risk, tells_odds, tells_scenario,
  tells_scenarios, tells_worst_case,
}

const where_total_fits =
  "The Total's extra bookings are sure to fit only if they all go in the lowest grade.\n"

pub fn report(
  forecast: Forecast,
  compensation: Compensation,
  policy: Policy,
  digits: Digits,
  has_total: Bool,
) -> Text {
  claim any odds: Text, full_house: Text, scenarios: List<Text>, table: Text {
    result == laid_out(odds, full_house, scenarios, table, new_chances(forecast, policy), has_total)
      and tells_odds(odds, possibilities_of(forecast), compensation, policy.limit, digits)
      and tells_worst_case(full_house, forecast.night)
      and tells_scenarios(scenarios, forecast.scenarios, compensation, digits)
      and is_grade_table(table, forecast, policy, has_total)
  }

  // The desk is never given a Total without being told where it fits.
  claim result.ends_with(where_total_fits) == has_total

  possibilities = forecast.possibilities()
  odds = odds_across(possibilities, compensation)
  laid_out(
    odds_lines(
      odds.whole_night,
      policy.limit,
      digits,
      proof_only(possibilities),
      proof_only(compensation),
    ),
    worst_case(forecast.night),
    scenario_lines(forecast.scenarios, odds.by_scenario, digits, proof_only(compensation)),
    grade_table(forecast, policy, has_total),
    new_chances(forecast, policy),
    has_total,
  )
}

fn laid_out(
  odds: Str,
  full_house: Str,
  scenarios: [Text],
  table: Str,
  footnote: Str,
  has_total: Bool,
) -> Text {
  claim result.starts_with(odds)
  claim result.contains(full_house)
  claim result.contains(scenarios.join(""))
  claim result.contains(table)
  claim result.ends_with(where_total_fits) == has_total

  gap = if scenarios.is_empty() { "" } else { "\n" }
  """
    {odds}If everyone arrives: {full_house}

    {scenarios.join("")}{gap}{table}
    {footnote}A grade's number holds only if no other grade takes any.
    {if has_total { where_total_fits } else { "" }}
    """
}

fn odds_lines(
  odds: Odds,
  limit: Chance,
  digits: Digits,
  scenarios: ProofOnly<List<Scenario>>,
  compensation: ProofOnly<Compensation>,
) -> Text {
  proved require odds.are_across(scenarios, compensation)
  claim tells_odds(result, scenarios, compensation, limit, digits)

  is_within_limit = limit.is_at_least(odds.risk.numerator, odds.risk.denominator)
  verdict = if is_within_limit { "within" } else { "OVER" }
  Figures { risk, rooms_refused, expected_compensation } = figures_of(odds, digits)
  proof equals_compare_alike(
    odds.risk.ratio(),
    overall(scenarios, :anyone_refused),
    ratio_of(limit),
  )
  proof shows_equal_risk(risk, odds.risk.ratio(), overall(scenarios, :anyone_refused), digits)
  proof shows_equal_average(
    rooms_refused,
    odds.rooms_refused.ratio(),
    overall(scenarios, :rooms_refused),
    4,
    digits,
  )
  proof shows_equal_average(
    expected_compensation,
    odds.expected_compensation.ratio(),
    overall_expected_compensation(scenarios, compensation),
    2,
    digits,
  )
  """
    Chance of turning anyone away: {risk}, {verdict} the limit of {limit}
    Expected rooms refused: {rooms_refused}
    Expected compensation: {expected_compensation}

    """
}

fn scenario_lines(
  scenarios: [Scenario],
  odds: [Odds],
  digits: Digits,
  compensation: ProofOnly<Compensation>,
) -> List<Text> {
  proved require odds.size >= scenarios.size
  proved require every at, scenario in scenarios {
    odds[at].are_for(scenario.night, scenario.compensation else compensation)
  }

  claim tells_scenarios(result, scenarios, compensation, digits)

  List.filled_by(scenarios.size, at => scenario_line(scenarios[at], odds[at], digits, compensation))
}

fn scenario_line(
  scenario: Scenario,
  odds: Odds,
  digits: Digits,
  compensation: ProofOnly<Compensation>,
) -> Text {
  proved require odds.are_for(scenario.night, scenario.compensation else compensation)
  claim tells_scenario(result, scenario, compensation, digits)

  Figures { risk, rooms_refused, expected_compensation } = figures_of(odds, digits)
  scenario_heading(scenario)
    + "risk {risk}, rooms refused {rooms_refused}, compensation {expected_compensation}\n"
}

pub fn scenario_heading(scenario: Scenario) -> Text {
  "If {printed_name(scenario.name)} ({scenario.chance}): "
}

fn new_chances(forecast: Forecast, policy: Policy) -> Text {
  var text =
    "Each extra booking is for one room, and shows up with a chance of {policy.new_chance}.\n"
  for scenario in forecast.scenarios {
    if scenario.new_chance is some(own) {
      text.add("If {printed_name(scenario.name)}, that chance is {own}.\n")
    }
  }

  text
}

fn worst_case(night: Night) -> Text {
  claim tells_worst_case(result, night)

  tally = outcome.place(night.steps())
  rooms = if tally.demanded == 1 { "room" } else { "rooms" }
  "{tally.demanded} {rooms} demanded, {tally.filled} filled, {tally.refused} refused"
}
