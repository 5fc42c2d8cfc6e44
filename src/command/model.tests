// The whole report on a generated hotel, compared with the slow model's.
import server/scenarios
import /src/main { expect_report }
import /src/slow_model { AnyChance, AnyHotel, AnyScenarios, Hotel, SmallHotel, million }
import /src/slow_report { Terms, expected_report }

// A limit that's drawn freely would hardly ever meet the risk.
type AnyLimit = anywhere(AnyChance) | just_below_risk | at_risk | just_above_risk

data AnyTerms {
  limit: AnyLimit,
  new_chance: AnyChance,
  cents: u32,
  is_exact: Bool,
  has_total: Bool,
}

fn check_report(hotel: Hotel, drawn: AnyTerms) {
  (risk, _) = hotel.risk()
  limit = match drawn.limit {
    :anywhere(chance) => chance.millionths()
    :just_below_risk => risk - 1
    :at_risk => risk
    :just_above_risk => risk + 1
  }

  chosen = Terms {
    limit: limit.clamp(0, million - 1),
    new_chance: drawn.new_chance.as_new_chance(),
    cents: drawn.cents,
    is_exact: drawn.is_exact,
    has_total: drawn.has_total,
  }

  expect_report(chosen.options(), hotel.file(), expected_report(hotel, chosen))
}

test "a small hotel's report is the slow model's" (hotel: SmallHotel, drawn: AnyTerms)
    with scenarios {
  set_time_limit(120s)
  check_report(hotel.model(), drawn)
}

test "any hotel's report is the slow model's" (hotel: AnyHotel, drawn: AnyTerms) with scenarios {
  set_time_limit(120s)
  check_report(hotel.model(), drawn)
}

test "a small hotel's report with scenarios is the slow model's" (
  hotel: SmallHotel,
  listed: AnyScenarios,
  drawn: AnyTerms,
) with scenarios {
  set_time_limit(120s)
  check_report(hotel.model().with_scenarios(listed), drawn)
}

test "any hotel's report with scenarios is the slow model's" (
  hotel: AnyHotel,
  listed: AnyScenarios,
  drawn: AnyTerms,
) with scenarios {
  set_time_limit(300s)
  check_report(hotel.model().with_scenarios(listed), drawn)
}
