// These tests run the real main on a simulated machine.
import server/scenarios { CommandResult, run_command }
import ./slow_model { AnyChance, AnyHotel, AnyWeathers, Hotel, SmallHotel, million }
import ./slow_report { Terms, expected_report }

const inn = """
  grade standard 2
  grade suite 1
  booking 2 standard 50%
  booking 1 standard 80%
  booking 1 suite 90%
  """

const terms = "--compensation 150.50 --limit 40% --new-chance 5%"

// Runs the command on a machine that has the file `inn`, with `night` as its standard input.
fn run(options: Str, night: Str = "", files: [(Str, [u8])] = [("inn", inn)]) -> CommandResult {
  var ended = CommandResult {}
  scenarios.run(main, autostart: false, files: files, () => {
    ended = run_command(options, input: night)
  })

  ended
}

// The whole night's risk, rooms refused and compensation.
fn first_lines(options: Str, night: Str) -> List<Text> {
  run(options, night).stdout.lines()[..3].map(line => "{line}")
}

// Expects exit code 0, this report and no message.
fn expect_report(options: Str, night: Str, stdout: Str) {
  expect run(options, night) == CommandResult { stdout }
}

// Expects exit code 1, this message and no report.
fn expect_mistake(options: Str, night: Str, message: Str) {
  expect run(options, night) == CommandResult { exit_code: 1, stderr: "overbook: {message}\n" }
}

// Expects exit code 2 and no report, and returns the message.
fn refusal(options: Str, night: Str = "") -> Text {
  ended = run(options, night)
  expect ended.exit_code == 2 and ended.stdout == ""
  ended.stderr
}

test "a night is read from a file or from standard input" with scenarios {
  stdout = """
    Chance of turning anyone away: 36%, within the limit of 40%
    Expected rooms refused: 0.3600
    Expected compensation: 54.18
    If everyone arrives: 4 rooms demanded, 3 filled, 1 refused

    Grade     Rooms  Rooms booked  Extra bookings
    standard      2             3               5
    suite         1             1               1

    Each extra booking is for one room, and shows up with a chance of 5%.
    A grade's number holds only if no other grade takes any.

    """
  expect_report("inn {terms}", "", stdout)
  expect_report(each(terms, "- {terms}"), inn, stdout)
}

test "bad input gets a message and no report" with scenarios {
  night = "grade a 1\nbooking 1 b 5%"
  expect_mistake(terms, night, "line 2: no grade named b is listed above this line")
  expect refusal("missing {terms}") == "overbook: \"missing\": no such file or folder\n"
}

test "a booking after a comment and a Unicode line separator is counted" with scenarios {
  stdout = run(terms, "grade a 2 # c\u{2028}booking 5 a 100%").stdout
  expect stdout.lines()[0] == "Chance of turning anyone away: 100%, OVER the limit of 40%"
}

test "a tiny risk isn't shown as none, and a near certainty says that it's rounded" with scenarios {
  tiny = run(terms, "grade a 9\nbooking 1 a 1% x10")
  expect tiny.stdout.contains("away: 0.0001% (rounded up), within ")
  huge = run(terms, "grade a 0\nbooking 1 a 99% x10")
  expect huge.stdout.contains("away: 100% (rounded up), OVER ")
  expect run(terms, "grade a 0").stdout.contains("away: 0%, within ")
}

test "compensation must be given, in whole cents, and can't be negative" with scenarios {
  option = each("", "--compensation=-1", "--compensation 0.001")
  expect refusal("inn --limit 5% {option}").contains("--compensation")
}

test "1.500, which many people write for 1500, isn't taken for 1.50" with scenarios {
  expect refusal("inn --limit 5% --compensation 1.500").contains("--compensation")
}

data AnyAmount { whole: u32, cents: Int where 0 <= it <= 99, places: Int where 0 <= it <= 6 }

test "an amount is priced as it's written, or refused if it has over two places" (drawn: AnyAmount)
    with scenarios {
  AnyAmount { whole, cents, places } = drawn
  decimals = cents.zero_pad(2).pad_end(6, '0')[..places]
  amount = if places == 0 { "{whole}" } else { "{whole}.{decimals}" }

  // One room is sure to be refused, so what's owed is the amount itself.
  (options, night) = ("--limit 5% --compensation {amount}", "grade a 0\nbooking 1 a 100%")
  if places <= 2 {
    expect first_lines(options, night)[2]
      == "Expected compensation: {whole}.{decimals.pad_end(2, '0')}"
  } else {
    expect refusal(options, night).contains("--compensation")
  }
}

test "extra bookings are taken to be certain unless the desk says otherwise" with scenarios {
  stdout = run("--compensation 1 --limit 99%", "grade a 7").stdout
  expect stdout.contains("  7\n\n") and stdout.contains("a chance of 100%.")
}

test "terms that would allow endless bookings are refused" with scenarios {
  expect refusal("inn --compensation 1 --limit 100%").contains("must be below 100%")
  expect refusal("inn --compensation 1 --limit 5% --new-chance 0%").contains("must be above 0%")
}

test "a large count is printed like the others" with scenarios {
  stdout = run(terms, "grade a 0\nbooking 1000 a 50%").stdout
  expect stdout.contains("arrives: 1000 rooms demanded, 0 filled, 1000 refused\n")
}

test "--exact prints every digit" with scenarios {
  stdout = run("{terms} --exact", "grade a 9\nbooking 1 a 50% x10").stdout
  expect stdout.lines()[..3] == [
    "Chance of turning anyone away: 0.09765625%, within the limit of 40%",
    "Expected rooms refused: 0.0009765625",
    "Expected compensation: 0.14697265625",
  ]
}

test "a risk that equals the limit is within it, and one that's just above is OVER" with scenarios {
  (night, limit, ending) = each(
    ("grade a 1\nbooking 1 a 50% x2", "25%", "25%, within"),
    ("grade a 1\nbooking 1 a 50% x2", "24.9999%", "25%, OVER"),
    ("grade a 1\nbooking 1 a 50%", "0%", "0%, within"),
    // These risks are 10^-60, 25% + 7.5 * 10^-61 and 25% - 10^-12.
    ("grade a 9\nbooking 1 a 0.0001% x10", "0%", "0.0001% (rounded up), OVER"),
    ("grade a 9\nbooking 10 a 25%\nbooking 1 a 0.0001% x10", "25%", "25.0001% (rounded up), OVER"),
    ("grade a 1\nbooking 1 a 49.9999%\nbooking 1 a 50.0001%", "25%", "25% (rounded up), within"),
  )
  expect first_lines("--compensation 1 --limit {limit}", night)[0]
    == "Chance of turning anyone away: {ending} the limit of {limit}"
}

test "an average that falls on a half goes up, and one that's just below goes down" with scenarios {
  (chance, amount, rooms, owed) = each(
    ("0.005%", "100", "0.0001", "0.01"),
    ("0.0049%", "100", "0.0000", "0.00"),
    ("0.025%", "100", "0.0003", "0.03"),  // Rounding to even would take these down.
    ("99.995%", "100", "1.0000", "100.00"),
    ("0.0049%", "1000000", "0.0000", "49.00"),  // The rooms aren't rounded before they're priced.
    ("100%", "92233720368547758.07", "1.0000", "92233720368547758.07"),
  )
  expect first_lines("--compensation {amount} --limit 5%", "grade a 0\nbooking 1 a {chance}")[1..]
    == ["Expected rooms refused: {rooms}", "Expected compensation: {owed}"]
}

// A limit that's drawn freely would hardly ever meet the risk.
type AnyLimit = anywhere(AnyChance) | just_below_risk | at_risk | just_above_risk

data AnyTerms {
  limit: AnyLimit,
  new_chance: AnyChance,
  cents: u32,
  is_exact: Bool,
  has_total: Bool,
}

fn check_report(hotel: Hotel, drawn: AnyTerms) {
  (risk, _) = hotel.risk()
  limit = match drawn.limit {
    :anywhere(chance) => chance.millionths()
    :just_below_risk => risk - 1
    :at_risk => risk
    :just_above_risk => risk + 1
  }

  chosen = Terms {
    limit: limit.clamp(0, million - 1),
    new_chance: drawn.new_chance.as_new_chance(),
    cents: drawn.cents,
    is_exact: drawn.is_exact,
    has_total: drawn.has_total,
  }

  expect_report(chosen.options(), hotel.file(), expected_report(hotel, chosen))
}

test "a small hotel's report is the slow model's" (hotel: SmallHotel, drawn: AnyTerms)
    with scenarios {
  set_time_limit(120s)
  check_report(hotel.model(), drawn)
}

test "any hotel's report is the slow model's" (hotel: AnyHotel, drawn: AnyTerms) with scenarios {
  set_time_limit(120s)
  check_report(hotel.model(), drawn)
}

// These are about nights that list scenarios.

test "a night on which all come or none does is as risky as the chance that all come"
    with scenarios {
  night = """
    scenario flying 50%
    scenario grounded 50%
    grade standard 1
    booking 1 standard 100% x2 if grounded 0%
    """
  stdout = """
    Chance of turning anyone away: 50%, OVER the limit of 30%
    Expected rooms refused: 0.5000
    Expected compensation: 50.00
    If everyone arrives: 2 rooms demanded, 1 filled, 1 refused

    If flying (50%): risk 100%, rooms refused 1.0000, compensation 100.00
    If grounded (50%): risk 0%, rooms refused 0.0000, compensation 0.00

    Grade     Rooms  Rooms booked  Extra bookings
    standard      1             2               0

    Each extra booking is for one room, and shows up with a chance of 100%.
    A grade's number holds only if no other grade takes any.

    """
  expect_report("--limit 30% --compensation 100", night, stdout)
}

test "a storm on one night in ten shows the risk that an average hides" with scenarios {
  night = """
    scenario calm 90%
    scenario storm 10%
    grade standard 100
    booking 1 standard 91% x108 if storm 61%
    """
  stdout = """
    Chance of turning anyone away: 21.0592% (rounded up), OVER the limit of 5%
    Expected rooms refused: 0.4340
    Expected compensation: 78.12
    If everyone arrives: 108 rooms demanded, 100 filled, 8 refused

    If calm (90%): risk 23.3991% (rounded up), rooms refused 0.4822, compensation 86.80
    If storm (10%): risk 0.0001% (rounded up), rooms refused 0.0000, compensation 0.00

    Grade     Rooms  Rooms booked  Extra bookings
    standard    100           108               0

    Each extra booking is for one room, and shows up with a chance of 88%.
    A grade's number holds only if no other grade takes any.

    """
  expect_report("--limit 5% --compensation 180 --new-chance 88%", night, stdout)
}

test "scenarios may come after bookings, and have their own new chance and amount" with scenarios {
  night = """
    grade standard 40
    grade deluxe 12
    grade suite 4
    booking 2 standard 92.5% x3
    booking 1 suite 97% x2
    scenario calm 87.50%
    scenario Storm 10% new-chance 60%
    scenario festival 2.5% compensation 420.50 new-chance 98%
    booking 1 standard 80% x36 if festival 93% if storm 55%
    booking 6 standard 70% if STORM 0%  # a coach party
    booking 2 standard 0% if storm 60%  # stranded guests stay on
    booking 1 deluxe 91% x9 if storm 70%
    """
  stdout = """
    Chance of turning anyone away: 0.8461% (rounded up), within the limit of 5%
    Expected rooms refused: 0.0115
    Expected compensation: 3.76
    If everyone arrives: 61 rooms demanded, 56 filled, 5 refused

    If calm (87.5%): risk 0.4311% (rounded up), rooms refused 0.0052, compensation 0.93
    If Storm (10%): risk 0%, rooms refused 0.0000, compensation 0.00
    If festival (2.5%): risk 18.7533% (rounded up), rooms refused 0.2802, compensation 117.81

    Grade     Rooms  Rooms booked  Extra bookings
    standard     40            50               2
    deluxe       12             9               2
    suite         4             2               2

    Each extra booking is for one room, and shows up with a chance of 90%.
    If Storm, that chance is 60%.
    If festival, that chance is 98%.
    A grade's number holds only if no other grade takes any.

    """
  expect_report("--limit 5% --compensation 180 --new-chance 90%", night, stdout)
}

test "--exact prints a scenario's figures in full, and its new chance counts in the suggestions"
    with scenarios {
  night = """
    scenario quiet 80% new-chance 50%
    scenario busy 20% compensation 300
    grade standard 2
    grade suite 1
    booking 1 standard 50% x2 if busy 100%
    booking 1 suite 0% if busy 100%
    """
  stdout = """
    Chance of turning anyone away: 0%, within the limit of 25%
    Expected rooms refused: 0
    Expected compensation: 0
    If everyone arrives: 3 rooms demanded, 3 filled, 0 refused

    If quiet (80%): risk 0%, rooms refused 0, compensation 0
    If busy (20%): risk 0%, rooms refused 0, compensation 0

    Grade     Rooms  Rooms booked  Extra bookings
    standard      2             2               2
    suite         1             1               1

    Each extra booking is for one room, and shows up with a chance of 100%.
    If quiet, that chance is 50%.
    A grade's number holds only if no other grade takes any.

    """
  expect_report("--limit 25% --compensation 100 --exact", night, stdout)
}

test "a what-if changes no figure, and the whole night is rounded only once" with scenarios {
  night = """
    scenario a 99%
    scenario b 1% compensation 0
    scenario whatif 0%
    grade standard 1
    booking 2 standard 0.005% if b 0% if whatif 100%
    """
  stdout = """
    Chance of turning anyone away: 0.005% (rounded up), within the limit of 0.005%
    Expected rooms refused: 0.0000
    Expected compensation: 0.00
    If everyone arrives: 2 rooms demanded, 1 filled, 1 refused

    If a (99%): risk 0.005%, rooms refused 0.0001, compensation 0.01
    If b (1%): risk 0%, rooms refused 0.0000, compensation 0.00
    If whatif (0%): risk 100%, rooms refused 1.0000, compensation 100.00

    Grade     Rooms  Rooms booked  Extra bookings
    standard      1             2               1

    Each extra booking is for one room, and shows up with a chance of 100%.
    A grade's number holds only if no other grade takes any.

    """
  expect_report("--limit 0.005% --compensation 100", night, stdout)
}

test "a mistake in the scenarios gets a message and no report" with scenarios {
  (listed, own, message) = each(
    (
      "66.6666%\nscenario storm 33.3333%",
      "",
      "the scenarios' chances add up to 99.9999%, and not 100%",
    ),
    (
      "90%\nscenario storm 10%",
      "if strom 60%",
      "line 4: no scenario named strom is listed above this line",
    ),
    (
      "90%\nscenario storm 10% new-chance 0%",
      "if storm 60%",
      "line 2: the new chance must be above 0%",
    ),
  )
  night = "scenario calm {listed}\ngrade standard 10\nbooking 1 standard 90% x11 {own}\n"
  expect_mistake("--limit 5% --compensation 180", night, message)
}

test "the help shows how to write a scenario and an `if`" with scenarios {
  help = run("--help").stdout
  expect help.contains("scenario NAME CHANCE [new-chance CHANCE] [compensation AMOUNT]\n")
  expect help.contains("booking SIZE GRADE CHANCE [xTIMES] [if SCENARIO CHANCE]...\n")
}

test "a small hotel's report with scenarios is the slow model's" (
  hotel: SmallHotel,
  listed: AnyWeathers,
  drawn: AnyTerms,
) with scenarios {
  set_time_limit(120s)
  check_report(hotel.model().with_scenarios(listed), drawn)
}

test "any hotel's report with scenarios is the slow model's" (
  hotel: AnyHotel,
  listed: AnyWeathers,
  drawn: AnyTerms,
) with scenarios {
  set_time_limit(300s)
  check_report(hotel.model().with_scenarios(listed), drawn)
}

// These are about --total.

test "--total adds the whole hotel's row under the best grade's" with scenarios {
  night = """
    grade standard 40
    grade deluxe 12
    grade suite 4
    booking 1 standard 85% x38
    booking 1 deluxe 100% x12
    booking 2 suite 100% x2
    """
  stdout = """
    Chance of turning anyone away: 0%, within the limit of 5%
    Expected rooms refused: 0.0000
    Expected compensation: 0.00
    If everyone arrives: 54 rooms demanded, 54 filled, 0 refused

    Grade     Rooms  Rooms booked  Extra bookings
    standard     40            38               5
    deluxe       12            12               0
    suite         4             4               0
    Total        56            54               5

    Each extra booking is for one room, and shows up with a chance of 90%.
    A grade's number holds only if no other grade takes any.
    The Total's extra bookings are sure to fit only if they all go in the lowest grade.

    """
  options = "friday.txt --limit 5% --compensation 180 --new-chance 90% --total"
  expect run(options, files: [("friday.txt", night)]) == CommandResult { stdout }
}

test "the report says where the Total fits, since a mix that keeps to every number can go over"
    with scenarios {
  night = """
    grade standard 100
    grade deluxe 40
    grade suite 20
    booking 1 standard 90% x96
    booking 1 deluxe 90% x41
    booking 1 suite 90% x17

    """
  stdout = """
    Chance of turning anyone away: 0%, within the limit of 5%
    Expected rooms refused: 0.0000
    Expected compensation: 0.00
    If everyone arrives: 154 rooms demanded, 154 filled, 0 refused

    Grade     Rooms  Rooms booked  Extra bookings
    standard    100            96              17
    deluxe       40            41               5
    suite        20            17               3
    Total       160           154              17

    Each extra booking is for one room, and shows up with a chance of 90%.
    A grade's number holds only if no other grade takes any.
    The Total's extra bookings are sure to fit only if they all go in the lowest grade.

    """
  options = "--limit 5% --compensation 180 --new-chance 90% --total"
  mix = "booking 1 standard 90% x12\nbooking 1 deluxe 90% x2\nbooking 1 suite 90% x3"
  expect_report(options, night, stdout)
  expect first_lines(options, night + mix)[0].contains(", OVER ")
  expect first_lines(options, night + "booking 1 standard 90% x17")[0].contains(", within ")
}

test "a night that's over the limit has its Total, with no extra bookings" with scenarios {
  night = """
    grade standard 40
    grade deluxe 12
    grade suite 4
    booking 1 standard 90% x44
    booking 6 standard 70%
    booking 1 deluxe 91% x11
    booking 1 suite 97% x3
    """
  stdout = """
    Chance of turning anyone away: 58.1894% (rounded up), OVER the limit of 5%
    Expected rooms refused: 1.8879
    Expected compensation: 339.83
    If everyone arrives: 64 rooms demanded, 56 filled, 8 refused

    Grade     Rooms  Rooms booked  Extra bookings
    standard     40            50               0
    deluxe       12            11               0
    suite         4             3               0
    Total        56            64               0

    Each extra booking is for one room, and shows up with a chance of 90%.
    A grade's number holds only if no other grade takes any.
    The Total's extra bookings are sure to fit only if they all go in the lowest grade.

    """
  expect_report("--total --limit 5% --compensation 180 --new-chance 90%", night, stdout)
}

test "a hotel of one grade has its Total, with scenarios too" with scenarios {
  night = """
    scenario calm 90%
    scenario storm 10% new-chance 60%
    grade standard 100
    booking 1 standard 91% x104 if storm 61%
    """
  stdout = """
    Chance of turning anyone away: 1.1871% (rounded up), within the limit of 5%
    Expected rooms refused: 0.0156
    Expected compensation: 2.81
    If everyone arrives: 104 rooms demanded, 100 filled, 4 refused

    If calm (90%): risk 1.319% (rounded up), rooms refused 0.0174, compensation 3.13
    If storm (10%): risk 0.0001% (rounded up), rooms refused 0.0000, compensation 0.00

    Grade     Rooms  Rooms booked  Extra bookings
    standard    100           104               1
    Total       100           104               1

    Each extra booking is for one room, and shows up with a chance of 91%.
    If storm, that chance is 60%.
    A grade's number holds only if no other grade takes any.
    The Total's extra bookings are sure to fit only if they all go in the lowest grade.

    """
  expect_report("--limit 5% --compensation 180 --new-chance 91% --total", night, stdout)
}

test "a grade named Total keeps its own row, and the hotel's is last" with scenarios {
  night = """
    grade Total 3
    grade penthouse 0
    booking 1 Total 50% x2
    booking 2 Total 0%
    """
  stdout = """
    Chance of turning anyone away: 0%, within the limit of 25%
    Expected rooms refused: 0
    Expected compensation: 0
    If everyone arrives: 4 rooms demanded, 3 filled, 1 refused

    Grade      Rooms  Rooms booked  Extra bookings
    Total          3             4               2
    penthouse      0             0               0
    Total          3             4               2

    Each extra booking is for one room, and shows up with a chance of 100%.
    A grade's number holds only if no other grade takes any.
    The Total's extra bookings are sure to fit only if they all go in the lowest grade.

    """
  expect_report("--limit 25% --compensation 100 --exact --total", night, stdout)
}

test "a total may pass 100,000, and widens its column" with scenarios {
  night = """
    grade a 60000
    grade b 50000
    grade c 0
    booking 2 c 50%
    """
  stdout = """
    Chance of turning anyone away: 50%, OVER the limit of 5%
    Expected rooms refused: 1.0000
    Expected compensation: 100.00
    If everyone arrives: 2 rooms demanded, 0 filled, 2 refused

    Grade   Rooms  Rooms booked  Extra bookings
    a       60000             0               0
    b       50000             0               0
    c           0             2               0
    Total  110000             2               0

    Each extra booking is for one room, and shows up with a chance of 100%.
    A grade's number holds only if no other grade takes any.
    The Total's extra bookings are sure to fit only if they all go in the lowest grade.

    """
  expect_report("--limit 5% --compensation 100 --total", night, stdout)
}

test "a spare suite that every grade could sell counts once in the Total" with scenarios {
  night = "grade a 0\ngrade b 0\ngrade suite 1"
  expect run("--limit 5% --compensation 1 --total", night).stdout.lines()[5..10] == [
    "Grade  Rooms  Rooms booked  Extra bookings",
    "a          0             0               1",
    "b          0             0               1",
    "suite      1             0               1",
    "Total      1             0               1",
  ]
}

test "a mistake gets no report with --total either" with scenarios {
  (night, message) = each(
    (
      "grade standard 10\nbooking 1 suite 90%\n",
      "line 2: no grade named suite is listed above this line",
    ),
    ("", "there are no rooms: begin with a line such as `grade standard 40`"),
  )
  expect_mistake("--limit 5% --compensation 180 --total", night, message)
}

test "--total is in the help, and takes no value" with scenarios {
  expect run("--help").stdout.contains("\n  --total  ")
  expect run("--total inn {terms}").stdout.contains("\nTotal  ")
  expect refusal("inn {terms} --total=5").contains("--total")
}

// The grades that take extra bookings, in turn.
type Turns = List<u8> where it.size > 0

test "the hotel can take the Total's extra bookings, and one more is too many in any grades" (
  small: SmallHotel,
  listed: AnyWeathers?,
  limit: AnyChance,
  new_chance: AnyChance,
  turns: Turns,
) with scenarios {
  set_time_limit(120s)
  hotel = if listed is some(drawn) { small.model().with_scenarios(drawn) } else { small.model() }
  chosen = Terms {
    limit: limit.as_limit(),
    new_chance: new_chance.as_new_chance(),
    cents: 0,
    is_exact: false,
    has_total: true,
  }

  stdout = run(chosen.options(), hotel.file()).stdout
  row = stdout.lines().first_where(line => line.starts_with("Total")) else panic("it has a Total")
  total = row.words().last()?.to_int() else panic("the row ends with a number")

  var lowest = copy hotel, spread = copy hotel
  for _ in 0..total { lowest.take_extra(0, chosen.new_chance) }
  for turn in 0..=total {
    spread.take_extra(Int(turns[turn % turns.size]) % hotel.rooms.size, chosen.new_chance)
  }

  expect total == 0 or first_lines(chosen.options(), lowest.file())[0].contains(", within ")
  expect first_lines(chosen.options(), spread.file())[0].contains(", OVER ")
}

// These are about how a grade's name is printed.

test "a direction mark in a grade's name is printed as U+FFFD, in one column" with scenarios {
  night = """
    scenario storm\u{200f} 100%
    grade suite 2
    grade suite\u{200f} 3
    grade \u{200e}top 1
    grade a\u{61c}b 1
    """
  stdout = """
    Chance of turning anyone away: 0%, within the limit of 5%
    Expected rooms refused: 0.0000
    Expected compensation: 0.00
    If everyone arrives: 0 rooms demanded, 0 filled, 0 refused

    If storm\u{fffd} (100%): risk 0%, rooms refused 0.0000, compensation 0.00

    Grade   Rooms  Rooms booked  Extra bookings
    suite       2             0               7
    suite\u{fffd}      3             0               5
    \u{fffd}top        1             0               2
    a\u{fffd}b         1             0               1

    Each extra booking is for one room, and shows up with a chance of 100%.
    A grade's number holds only if no other grade takes any.

    """
  expect_report("--limit 5% --compensation 1", night, stdout)
}

test "a Hebrew name is put between two left-to-right marks, which take no width" with scenarios {
  hebrew = "רגיל"
  night = """
    grade {hebrew} 40
    grade suite 4
    booking 1 {hebrew} 85% x38
    booking 1 suite 100% x4
    """
  stdout = """
    Chance of turning anyone away: 0%, within the limit of 5%
    Expected rooms refused: 0.0000
    Expected compensation: 0.00
    If everyone arrives: 42 rooms demanded, 42 filled, 0 refused

    Grade  Rooms  Rooms booked  Extra bookings
    \u{200e}{hebrew}\u{200e}      40            38               5
    suite      4             4               0

    Each extra booking is for one room, and shows up with a chance of 90%.
    A grade's number holds only if no other grade takes any.

    """
  expect_report("--limit 5% --compensation 180 --new-chance 90%", night, stdout)
}

test "an Arabic name has the marks too, but not a Russian one or a scenario's" with scenarios {
  storm = "סופה"
  double = "غرفة-مزدوجة"
  suite = "2جناح"
  night = """
    scenario calm 90%
    scenario {storm} 10% new-chance 60%
    grade {double} 10
    grade {suite} 3
    grade люкс 1
    booking 1 {double} 90% x9 if {storm} 50%
    booking 2 {suite} 80%
    """
  stdout = """
    Chance of turning anyone away: 0%, within the limit of 5%
    Expected rooms refused: 0.0000
    Expected compensation: 0.00
    If everyone arrives: 11 rooms demanded, 11 filled, 0 refused

    If calm (90%): risk 0%, rooms refused 0.0000, compensation 0.00
    If {storm} (10%): risk 0%, rooms refused 0.0000, compensation 0.00

    Grade        Rooms  Rooms booked  Extra bookings
    \u{200e}{double}\u{200e}     10             9               3
    \u{200e}{suite}\u{200e}            3             2               2
    люкс             1             0               1
    Total           14            11               3

    Each extra booking is for one room, and shows up with a chance of 90%.
    If {storm}, that chance is 60%.
    A grade's number holds only if no other grade takes any.
    The Total's extra bookings are sure to fit only if they all go in the lowest grade.

    """
  expect_report("--limit 5% --compensation 180 --new-chance 90% --total", night, stdout)
}

test "a Hebrew name's own mark is replaced, and the two around it stay" with scenarios {
  hebrew = "רגיל"
  night = """
    grade {hebrew}\u{200f} 3
    grade {hebrew} 1
    booking 1 {hebrew}\u{200f} 50% x2
    booking 1 {hebrew} 100%
    """
  stdout = """
    Chance of turning anyone away: 0%, within the limit of 25%
    Expected rooms refused: 0.0000
    Expected compensation: 0.00
    If everyone arrives: 3 rooms demanded, 3 filled, 0 refused

    Grade  Rooms  Rooms booked  Extra bookings
    \u{200e}{hebrew}\u{fffd}\u{200e}      3             2               2
    \u{200e}{hebrew}\u{200e}       1             1               0

    Each extra booking is for one room, and shows up with a chance of 100%.
    A grade's number holds only if no other grade takes any.

    """
  expect_report("--limit 25% --compensation 100", night, stdout)
}

// These are about the warning before a long wait.

test "a night of 3,001 bookings gets a warning, and then its report" with scenarios {
  night = "grade standard 40\nbooking 1 standard 100% x3000\nbooking 2 standard 50%\n"
  stdout = """
    Chance of turning anyone away: 100%, OVER the limit of 5%
    Expected rooms refused: 2961.0000
    Expected compensation: 532980.00
    If everyone arrives: 3002 rooms demanded, 40 filled, 2962 refused

    Grade     Rooms  Rooms booked  Extra bookings
    standard     40          3002               0

    Each extra booking is for one room, and shows up with a chance of 100%.
    A grade's number holds only if no other grade takes any.

    """
  stderr = "overbook: the night has 3001 bookings, so this may take minutes\n"
  set_time_limit(120s)
  expect run("--limit 5% --compensation 180", night) == CommandResult { stdout, stderr }
}

test "a party counts once, whatever its size, its chances or the scenarios" with scenarios {
  (last_line, stderr) = each(
    ("", ""),
    ("booking 1 g0 0%", "overbook: the night has 3001 bookings, so this may take minutes\n"),
  )
  night = """
    scenario calm 100%
    scenario storm 0%
    grade g0 2
    grade g1 2
    booking 1 g0 0% x1500 if storm 100%
    booking 1 g1 100% x1499
    booking 12 g1 50%

    """
  set_time_limit(120s)
  ended = run("--limit 5% --compensation 180", night + last_line)
  expect ended.exit_code == 0 and ended.stderr == stderr
}

test "a large night with a mistake gets only the mistake's message" with scenarios {
  (last_line, message) = each(
    ("booking 1 suite 90%", "line 3: no grade named suite is listed above this line"),
    ("scenario calm 90%", "the scenarios' chances add up to 90%, and not 100%"),
  )
  night = "grade standard 40\nbooking 1 standard 80% x36000\n{last_line}\n"
  expect_mistake("--limit 5% --compensation 180", night, message)
}
