// Where the night is read from, and what counts as a line.
import server/scenarios
import /src/main { expect_report, inn, refusal, run, terms }

test "a night is read from a file or from standard input" with scenarios {
  stdout = """
    Chance of turning anyone away: 36%, within the limit of 40%
    Expected rooms refused: 0.3600
    Expected compensation: 54.18
    If everyone arrives: 4 rooms demanded, 3 filled, 1 refused

    Grade     Rooms  Rooms booked  Extra bookings
    standard      2             3               5
    suite         1             1               1

    Each extra booking is for one room, and shows up with a chance of 5%.
    A grade's number holds only if no other grade takes any.

    """
  expect_report("inn {terms}", "", stdout)
  expect_report(each(terms, "- {terms}"), inn, stdout)
}

test "a booking after a comment and a Unicode line separator is counted" with scenarios {
  stdout = run(terms, "grade a 2 # c\u{2028}booking 5 a 100%").stdout
  expect stdout.lines()[0] == "Chance of turning anyone away: 100%, OVER the limit of 40%"
}

test "a file that can't be read gets a message and no report" with scenarios {
  expect refusal("missing {terms}") == "overbook: \"missing\": no such file or folder\n"
}

test "a night may have a byte-order mark, tabs, mixed line ends and names in any case"
    with scenarios {
  night = "\u{feff}# Friday\r\ngrade\tStandard 10\r\ngrade suite 2 # top floor\u{2028}"
    + "booking 1 STANDARD 85% x9\r\n\r\nbooking 3 standard 60% # family\rbooking 1 Suite 95%"
  stdout = """
    Chance of turning anyone away: 13.2022% (rounded up), within the limit of 40%
    Expected rooms refused: 0.1320
    Expected compensation: 13.14
    If everyone arrives: 13 rooms demanded, 12 filled, 1 refused

    Grade     Rooms  Rooms booked  Extra bookings
    Standard     10            12               2
    suite         2             1               1

    Each extra booking is for one room, and shows up with a chance of 50%.
    A grade's number holds only if no other grade takes any.

    """
  expect_report("- --limit 40% --compensation 99.50 --new-chance 50%", night, stdout)
}

test "standard input doesn't stand in for a file that's missing" with scenarios {
  expect refusal("saturday.txt --limit 5% --compensation 180", "grade a 1\n")
    == "overbook: \"saturday.txt\": no such file or folder\n"
}
