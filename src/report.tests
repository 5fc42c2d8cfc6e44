import ./night_file

fn chance_of(text: Str) -> Chance { Chance.read(text) else panic("that's a chance") }

fn two_parties(chance: Str) -> Night {
  night_file.parse("grade standard 1\nbooking 1 standard {chance} x2").night
}

fn report_on(scenarios: List<Scenario>) -> Text {
  policy = Policy { limit: chance_of("50%"), new_chance: chance_of("100%") }
  forecast = Forecast { night: two_parties("50%"), scenarios }
  report(forecast, Compensation { cents: 10_000 }, policy, :rounded, has_total: false)
}

test "each scenario has its line, and the first three lines weigh them by their chances" {
  calm = Scenario { name: "calm", chance: chance_of("80%"), night: two_parties("10%") }
  fair = Scenario {
    name: "Fair",
    chance: chance_of("20%"),
    night: two_parties("100%"),
    new_chance: chance_of("90%"),
    compensation: Compensation { cents: 30_000 },
  }

  expect report_on([calm, fair]) == """
    Chance of turning anyone away: 20.8%, within the limit of 50%
    Expected rooms refused: 0.2080
    Expected compensation: 60.80
    If everyone arrives: 2 rooms demanded, 1 filled, 1 refused

    If calm (80%): risk 1%, rooms refused 0.0100, compensation 1.00
    If Fair (20%): risk 100%, rooms refused 1.0000, compensation 300.00

    Grade     Rooms  Rooms booked  Extra bookings
    standard      1             2               1

    Each extra booking is for one room, and shows up with a chance of 100%.
    If Fair, that chance is 90%.
    A grade's number holds only if no other grade takes any.

    """
}

test "a scenario's name can't hide its figures on a terminal" {
  hiding = Scenario {
    name: "a\u{1b}[8m",
    chance: chance_of("100%"),
    night: two_parties("50%"),
    new_chance: chance_of("90%"),
  }

  text = report_on([hiding])
  expect text.contains("If a\u{fffd}[8m (100%): risk 25%") and not text.contains("\u{1b}")
}
