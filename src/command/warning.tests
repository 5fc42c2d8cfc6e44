// The warning before a long wait.
import server/scenarios { CommandResult }
import /src/main { run }

test "a night of 3,001 bookings gets a warning, and then its report" with scenarios {
  night = "grade standard 40\nbooking 1 standard 100% x3000\nbooking 2 standard 50%\n"
  stdout = """
    Chance of turning anyone away: 100%, OVER the limit of 5%
    Expected rooms refused: 2961.0000
    Expected compensation: 532980.00
    If everyone arrives: 3002 rooms demanded, 40 filled, 2962 refused

    Grade     Rooms  Rooms booked  Extra bookings
    standard     40          3002               0

    Each extra booking is for one room, and shows up with a chance of 100%.
    A grade's number holds only if no other grade takes any.

    """
  stderr = "overbook: the night has 3001 bookings, so this may take minutes\n"
  set_time_limit(120s)
  expect run("--limit 5% --compensation 180", night) == CommandResult { stdout, stderr }
}

test "a party counts once, whatever its size, its chances or the scenarios" with scenarios {
  (last_line, stderr) = each(
    ("", ""),
    ("booking 1 g0 0%", "overbook: the night has 3001 bookings, so this may take minutes\n"),
  )
  night = """
    scenario calm 100%
    scenario storm 0%
    grade g0 2
    grade g1 2
    booking 1 g0 0% x1500 if storm 100%
    booking 1 g1 100% x1499
    booking 12 g1 50%

    """
  set_time_limit(120s)
  ended = run("--limit 5% --compensation 180", night + last_line)
  expect ended.exit_code == 0 and ended.stderr == stderr
}
