// The ways that a night may go, such as calm or stormy. Exactly one of them happens.
import ./chance { Chance, NewChance }
import ./compensation { Compensation }
import ./night { Night }

pub data Scenario {
  name: Text,
  chance: Chance,
  night: Night,  // Every booking has the chance that it has in this scenario.
  new_chance: NewChance? = none,
  compensation: Compensation? = none,
}

// In `night`, every booking has its first chance.
pub data Forecast { night: Night, scenarios: List<Scenario> = [] }
  where every scenario in scenarios { scenario.night.grades.size == night.grades.size }

// A night without scenarios can go only one way.
pub spec fn possibilities_of(forecast: Forecast) -> [Scenario] {
  if forecast.scenarios.size > 0 { return forecast.scenarios }
  [Scenario { name: "", chance: Chance { yes: 1, no: 0 }, night: forecast.night }]
}

pub fn Forecast.possibilities(self) -> List<Scenario> {
  claim result == possibilities_of(self)

  if @scenarios.is_empty() {
    [Scenario { name: "", chance: chance.certain, night: @night }]
  } else {
    @scenarios
  }
}
