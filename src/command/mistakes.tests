// A night with a mistake gets exit code 1, one message and no report.
import server/scenarios
import /src/main { expect_mistake, terms }

test "a wrong line gets a message and no report" with scenarios {
  night = "grade a 1\nbooking 1 b 5%"
  expect_mistake(terms, night, "line 2: no grade named b is listed above this line")
}

test "a mistake in the scenarios gets a message and no report" with scenarios {
  (listed, own, message) = each(
    (
      "66.6666%\nscenario storm 33.3333%",
      "",
      "the scenarios' chances add up to 99.9999%, and not 100%",
    ),
    (
      "90%\nscenario storm 10%",
      "if strom 60%",
      "line 4: no scenario named strom is listed above this line",
    ),
    (
      "90%\nscenario storm 10% new-chance 0%",
      "if storm 60%",
      "line 2: the new chance must be above 0%",
    ),
  )
  night = "scenario calm {listed}\ngrade standard 10\nbooking 1 standard 90% x11 {own}\n"
  expect_mistake("--limit 5% --compensation 180", night, message)
}

test "a mistake gets no report with --total either" with scenarios {
  (night, message) = each(
    (
      "grade standard 10\nbooking 1 suite 90%\n",
      "line 2: no grade named suite is listed above this line",
    ),
    ("", "there are no rooms: begin with a line such as `grade standard 40`"),
  )
  expect_mistake("--limit 5% --compensation 180 --total", night, message)
}

test "a large night with a mistake gets only the mistake's message" with scenarios {
  (last_line, message) = each(
    ("booking 1 suite 90%", "line 3: no grade named suite is listed above this line"),
    ("scenario calm 90%", "the scenarios' chances add up to 90%, and not 100%"),
  )
  night = "grade standard 40\nbooking 1 standard 80% x36000\n{last_line}\n"
  expect_mistake("--limit 5% --compensation 180", night, message)
}

test "the first wrong line is named, and every kind of line end is counted" with scenarios {
  night = "scenario calm 90%\r\nscenario storm 10%\u{2029}grade a 5\n\n"
    + "booking 1 a 90% x6 if storm 60% if STORM 50%\noops\n"
  message = "line 5: this booking already has a chance for STORM"
  expect_mistake("--limit 5% --compensation 180", night, message)
}

test "a wrong sum of the scenarios' chances is given even if there's no grade" with scenarios {
  night = "scenario calm 90%\nscenario storm 20%\n"
  message = "the scenarios' chances add up to 110%, and not 100%"
  expect_mistake("--limit 5% --compensation 180", night, message)
}
