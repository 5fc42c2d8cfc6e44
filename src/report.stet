// Puts the report together from its sentences and its table. report_meaning.stet says what makes
// each part true.
import ./compensation { Compensation }
import ./figures { Digits }
import ./forecast { Forecast, possibilities_of }
import ./grade_table { grade_table }
import ./headroom { Policy }
import ./odds { odds_across }
import ./report_meaning { is_grade_table, tells_everyone_arrives, tells_odds, tells_scenarios }
import ./sentences {
  everyone_arrives, footnotes, odds_by_scenario, where_total_fits, whole_night_odds,
}

pub fn report(
  forecast: Forecast,
  compensation: Compensation,
  policy: Policy,
  digits: Digits,
  has_total: Bool,
) -> Text {
  claim any odds: Text, everyone: Text, scenarios: List<Text>, table: Text {
    result == laid_out(odds, everyone, scenarios, table, footnotes(forecast, policy, has_total))
      and tells_odds(odds, possibilities_of(forecast), compensation, policy.limit, digits)
      and tells_everyone_arrives(everyone, forecast.night)
      and tells_scenarios(scenarios, forecast.scenarios, compensation, digits)
      and is_grade_table(table, forecast, policy, has_total)
  }

  // The desk is never given a Total without being told where it fits.
  claim result.ends_with(where_total_fits) == has_total

  possibilities = forecast.possibilities()
  odds = odds_across(possibilities, compensation)
  laid_out(
    whole_night_odds(
      odds.whole_night,
      policy.limit,
      digits,
      proof_only(possibilities),
      proof_only(compensation),
    ),
    everyone_arrives(forecast.night),
    odds_by_scenario(forecast.scenarios, odds.by_scenario, digits, proof_only(compensation)),
    grade_table(forecast, policy, has_total),
    footnotes(forecast, policy, has_total),
  )
}

// Every part is whole lines, and this adds only the blank lines between them.
fn laid_out(odds: Str, everyone: Str, scenarios: [Text], table: Str, notes: Str) -> Text {
  claim result.starts_with(odds)
  claim result.contains(everyone)
  claim result.contains(scenarios.join(""))
  claim result.contains(table)
  claim result.ends_with(notes)

  gap = if scenarios.is_empty() { "" } else { "\n" }
  "{odds}{everyone}\n{scenarios.join("")}{gap}{table}\n{notes}"
}
