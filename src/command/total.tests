// The Total row, and the line that says where its extra bookings fit.
import server/scenarios { CommandResult }
import /src/main { expect_report, first_lines, run }
import /src/slow_model { AnyChance, AnyScenarios, SmallHotel }
import /src/slow_report { Terms }

test "--total adds the whole hotel's row under the best grade's" with scenarios {
  night = """
    grade standard 40
    grade deluxe 12
    grade suite 4
    booking 1 standard 85% x38
    booking 1 deluxe 100% x12
    booking 2 suite 100% x2
    """
  stdout = """
    Chance of turning anyone away: 0%, within the limit of 5%
    Expected rooms refused: 0.0000
    Expected compensation: 0.00
    If everyone arrives: 54 rooms demanded, 54 filled, 0 refused

    Grade     Rooms  Rooms booked  Extra bookings
    standard     40            38               5
    deluxe       12            12               0
    suite         4             4               0
    Total        56            54               5

    Each extra booking is for one room, and shows up with a chance of 90%.
    A grade's number holds only if no other grade takes any.
    The Total's extra bookings are sure to fit only if they all go in the lowest grade.

    """
  options = "friday.txt --limit 5% --compensation 180 --new-chance 90% --total"
  expect run(options, files: [("friday.txt", night)]) == CommandResult { stdout }
}

test "the report says where the Total fits, since a mix that keeps to every number can go over"
    with scenarios {
  night = """
    grade standard 100
    grade deluxe 40
    grade suite 20
    booking 1 standard 90% x96
    booking 1 deluxe 90% x41
    booking 1 suite 90% x17

    """
  stdout = """
    Chance of turning anyone away: 0%, within the limit of 5%
    Expected rooms refused: 0.0000
    Expected compensation: 0.00
    If everyone arrives: 154 rooms demanded, 154 filled, 0 refused

    Grade     Rooms  Rooms booked  Extra bookings
    standard    100            96              17
    deluxe       40            41               5
    suite        20            17               3
    Total       160           154              17

    Each extra booking is for one room, and shows up with a chance of 90%.
    A grade's number holds only if no other grade takes any.
    The Total's extra bookings are sure to fit only if they all go in the lowest grade.

    """
  options = "--limit 5% --compensation 180 --new-chance 90% --total"
  mix = "booking 1 standard 90% x12\nbooking 1 deluxe 90% x2\nbooking 1 suite 90% x3"
  expect_report(options, night, stdout)
  expect first_lines(options, night + mix)[0].contains(", OVER ")
  expect first_lines(options, night + "booking 1 standard 90% x17")[0].contains(", within ")
}

test "a night that's over the limit has its Total, with no extra bookings" with scenarios {
  night = """
    grade standard 40
    grade deluxe 12
    grade suite 4
    booking 1 standard 90% x44
    booking 6 standard 70%
    booking 1 deluxe 91% x11
    booking 1 suite 97% x3
    """
  stdout = """
    Chance of turning anyone away: 58.1894% (rounded up), OVER the limit of 5%
    Expected rooms refused: 1.8879
    Expected compensation: 339.83
    If everyone arrives: 64 rooms demanded, 56 filled, 8 refused

    Grade     Rooms  Rooms booked  Extra bookings
    standard     40            50               0
    deluxe       12            11               0
    suite         4             3               0
    Total        56            64               0

    Each extra booking is for one room, and shows up with a chance of 90%.
    A grade's number holds only if no other grade takes any.
    The Total's extra bookings are sure to fit only if they all go in the lowest grade.

    """
  expect_report("--total --limit 5% --compensation 180 --new-chance 90%", night, stdout)
}

test "a hotel of one grade has its Total, with scenarios too" with scenarios {
  night = """
    scenario calm 90%
    scenario storm 10% new-chance 60%
    grade standard 100
    booking 1 standard 91% x104 if storm 61%
    """
  stdout = """
    Chance of turning anyone away: 1.1871% (rounded up), within the limit of 5%
    Expected rooms refused: 0.0156
    Expected compensation: 2.81
    If everyone arrives: 104 rooms demanded, 100 filled, 4 refused

    If calm (90%): risk 1.319% (rounded up), rooms refused 0.0174, compensation 3.13
    If storm (10%): risk 0.0001% (rounded up), rooms refused 0.0000, compensation 0.00

    Grade     Rooms  Rooms booked  Extra bookings
    standard    100           104               1
    Total       100           104               1

    Each extra booking is for one room, and shows up with a chance of 91%.
    If storm, that chance is 60%.
    A grade's number holds only if no other grade takes any.
    The Total's extra bookings are sure to fit only if they all go in the lowest grade.

    """
  expect_report("--limit 5% --compensation 180 --new-chance 91% --total", night, stdout)
}

test "a grade named Total keeps its own row, and the hotel's is last" with scenarios {
  night = """
    grade Total 3
    grade penthouse 0
    booking 1 Total 50% x2
    booking 2 Total 0%
    """
  stdout = """
    Chance of turning anyone away: 0%, within the limit of 25%
    Expected rooms refused: 0
    Expected compensation: 0
    If everyone arrives: 4 rooms demanded, 3 filled, 1 refused

    Grade      Rooms  Rooms booked  Extra bookings
    Total          3             4               2
    penthouse      0             0               0
    Total          3             4               2

    Each extra booking is for one room, and shows up with a chance of 100%.
    A grade's number holds only if no other grade takes any.
    The Total's extra bookings are sure to fit only if they all go in the lowest grade.

    """
  expect_report("--limit 25% --compensation 100 --exact --total", night, stdout)
}

test "a total may pass 100,000, and widens its column" with scenarios {
  night = """
    grade a 60000
    grade b 50000
    grade c 0
    booking 2 c 50%
    """
  stdout = """
    Chance of turning anyone away: 50%, OVER the limit of 5%
    Expected rooms refused: 1.0000
    Expected compensation: 100.00
    If everyone arrives: 2 rooms demanded, 0 filled, 2 refused

    Grade   Rooms  Rooms booked  Extra bookings
    a       60000             0               0
    b       50000             0               0
    c           0             2               0
    Total  110000             2               0

    Each extra booking is for one room, and shows up with a chance of 100%.
    A grade's number holds only if no other grade takes any.
    The Total's extra bookings are sure to fit only if they all go in the lowest grade.

    """
  expect_report("--limit 5% --compensation 100 --total", night, stdout)
}

test "a spare suite that every grade could sell counts once in the Total" with scenarios {
  night = "grade a 0\ngrade b 0\ngrade suite 1"
  expect run("--limit 5% --compensation 1 --total", night).stdout.lines()[5..10] == [
    "Grade  Rooms  Rooms booked  Extra bookings",
    "a          0             0               1",
    "b          0             0               1",
    "suite      1             0               1",
    "Total      1             0               1",
  ]
}

// The grades that take extra bookings, in turn.
type Turns = List<u8> where it.size > 0

test "the hotel can take the Total's extra bookings, and one more is too many in any grades" (
  small: SmallHotel,
  listed: AnyScenarios?,
  limit: AnyChance,
  new_chance: AnyChance,
  turns: Turns,
) with scenarios {
  set_time_limit(120s)
  hotel = if listed is some(drawn) { small.model().with_scenarios(drawn) } else { small.model() }
  chosen = Terms {
    limit: limit.as_limit(),
    new_chance: new_chance.as_new_chance(),
    cents: 0,
    is_exact: false,
    has_total: true,
  }

  stdout = run(chosen.options(), hotel.file()).stdout
  row = stdout.lines().first_where(line => line.starts_with("Total")) else panic("it has a Total")
  total = row.words().last()?.to_int() else panic("the row ends with a number")

  var lowest = copy hotel, spread = copy hotel
  for _ in 0..total { lowest.take_extra(0, chosen.new_chance) }
  for turn in 0..=total {
    spread.take_extra(Int(turns[turn % turns.size]) % hotel.rooms.size, chosen.new_chance)
  }

  expect total == 0 or first_lines(chosen.options(), lowest.file())[0].contains(", within ")
  expect first_lines(chosen.options(), spread.file())[0].contains(", OVER ")
}
