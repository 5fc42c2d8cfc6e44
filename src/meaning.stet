// What the answers mean: totals over every outcome. Only claims use this module.
import ./compensation { Compensation }
import ./forecast { Forecast, Scenario, possibilities_of }
import ./night { Night, Step, steps_of }
import ./outcome { refused }
import ./ratio { Ratio, sum_of, zero_adds_nothing }

// What each outcome is scored by.
pub type Score = anyone_refused | nobody_refused | rooms_refused

pub spec fn points(score: Score, rooms_refused: Int) -> Int {
  match score {
    :anyone_refused => if rooms_refused > 0 { 1 } else { 0 }
    :nobody_refused => if rooms_refused > 0 { 0 } else { 1 }
    :rooms_refused => rooms_refused
  }
}

// Adds up the score over all the equally likely ways that a night can go.
pub spec fn total(steps: [Step], score: Score) -> Int { over_outcomes([], steps, score) }

// Each party that's still undecided is either put in the outcome whole, or left out whole.
pub spec fn over_outcomes(outcome: [Step], undecided: [Step], score: Score) -> Int {
  decreases undecided.size

  step = undecided.first() else return points(score, refused(outcome))
  kept = over_outcomes(outcome + [step], undecided[1..], score)
  match step {
    :party(booking) =>
      booking.chance.yes * kept + booking.chance.no * over_outcomes(outcome, undecided[1..], score)
    :rooms(_) => kept
  }
}

// How many equally likely ways there are.
pub spec fn all_ways(steps: [Step]) -> Int {
  claim result > 0

  step = steps.first() else return 1
  match step {
    :party(booking) => (booking.chance.yes + booking.chance.no) * all_ways(steps[1..])
    :rooms(_) => all_ways(steps[1..])
  }
}

pub spec fn average(steps: [Step], score: Score) -> Ratio {
  Ratio { part: total(steps, score), whole: all_ways(steps) }
}

pub spec fn score_shares(scenarios: [Scenario], score: Score) -> [Ratio] {
  scenarios.map(
    scenario => average(steps_of(scenario.night.grades), score).weighted(scenario.chance)
  )
}

// The whole night's average is each scenario's own, weighted by its chance.
pub spec fn overall(scenarios: [Scenario], score: Score) -> Ratio {
  sum_of(score_shares(scenarios, score))
}

// The result is in whole units of money, and not in cents.
pub spec fn expected_compensation(night: Night, compensation: Compensation) -> Ratio {
  rooms = average(steps_of(night.grades), :rooms_refused)
  Ratio { part: rooms.part * compensation.cents, whole: rooms.whole * 100 }
}

pub spec fn expected_compensation_shares(
  scenarios: [Scenario],
  compensation: Compensation,
) -> [Ratio] {
  scenarios.map(
    scenario => expected_compensation(scenario.night, scenario.compensation else compensation)
      .weighted(scenario.chance)
  )
}

pub spec fn overall_expected_compensation(
  scenarios: [Scenario],
  compensation: Compensation,
) -> Ratio {
  sum_of(expected_compensation_shares(scenarios, compensation))
}

// A scenario of 0% changes no figure of the whole night, however bad it is.
pub proof fn a_what_if_changes_nothing(
  scenarios: [Scenario],
  at: Int,
  score: Score,
  compensation: Compensation,
) {
  require 0 <= at < scenarios.size, scenarios[at].chance.yes == 0
  claim overall(scenarios, score).equals(overall(scenarios.without(at), score))
  claim overall_expected_compensation(scenarios, compensation)
    .equals(overall_expected_compensation(scenarios.without(at), compensation))

  prove score_shares(scenarios.without(at), score) == score_shares(scenarios, score).without(at)
  prove expected_compensation_shares(scenarios.without(at), compensation)
    == expected_compensation_shares(scenarios, compensation).without(at)

  zero_adds_nothing(score_shares(scenarios, score), at)
  zero_adds_nothing(expected_compensation_shares(scenarios, compensation), at)
}

pub proof fn a_plain_night_keeps_its_figures(
  forecast: Forecast,
  score: Score,
  compensation: Compensation,
) {
  require forecast.scenarios.size == 0
  claim overall(possibilities_of(forecast), score)
    == average(steps_of(forecast.night.grades), score)
  claim overall_expected_compensation(possibilities_of(forecast), compensation)
    == expected_compensation(forecast.night, compensation)
}

// The same total for the steps that remain, from only the number of rooms that are waiting.
pub spec fn total_from(waiting: Int, steps: [Step], score: Score) -> Int {
  decreases steps.size

  step = steps.first() else return points(score, waiting)
  match step {
    :party(booking) => booking.chance.yes * total_from(waiting + booking.size, steps[1..], score)
      + booking.chance.no * total_from(waiting, steps[1..], score)
    :rooms(rooms) => total_from(max(waiting - rooms, 0), steps[1..], score)
  }
}

pub proof fn only_waiting_matters(outcome: [Step], undecided: [Step], score: Score) {
  decreases undecided.size
  claim over_outcomes(outcome, undecided, score) == total_from(refused(outcome), undecided, score)

  if undecided.first() is some(step) {
    only_waiting_matters(outcome + [step], undecided[1..], score)
    only_waiting_matters(outcome, undecided[1..], score)
  }
}

pub proof fn all_ways_multiply(first: [Step], second: [Step]) {
  claim all_ways(first + second) == all_ways(first) * all_ways(second)
}

// No way is lost or counted twice.
pub proof fn every_way_counts_once(waiting: Int, steps: [Step]) {
  decreases steps.size
  claim total_from(waiting, steps, :anyone_refused) + total_from(waiting, steps, :nobody_refused)
    == all_ways(steps)

  match steps.first() {
    some(:party(booking)) => {
      every_way_counts_once(waiting + booking.size, steps[1..])
      every_way_counts_once(waiting, steps[1..])
    }
    some(:rooms(rooms)) => every_way_counts_once(max(waiting - rooms, 0), steps[1..])
    none => {}
  }
}
