// The reports on nights that list scenarios.
import server/scenarios
import /src/main { expect_report }

test "a night on which all come or none does is as risky as the chance that all come"
    with scenarios {
  night = """
    scenario flying 50%
    scenario grounded 50%
    grade standard 1
    booking 1 standard 100% x2 if grounded 0%
    """
  stdout = """
    Chance of turning anyone away: 50%, OVER the limit of 30%
    Expected rooms refused: 0.5000
    Expected compensation: 50.00
    If everyone arrives: 2 rooms demanded, 1 filled, 1 refused

    If flying (50%): risk 100%, rooms refused 1.0000, compensation 100.00
    If grounded (50%): risk 0%, rooms refused 0.0000, compensation 0.00

    Grade     Rooms  Rooms booked  Extra bookings
    standard      1             2               0

    Each extra booking is for one room, and shows up with a chance of 100%.
    A grade's number holds only if no other grade takes any.

    """
  expect_report("--limit 30% --compensation 100", night, stdout)
}

test "a storm on one night in ten shows the risk that an average hides" with scenarios {
  night = """
    scenario calm 90%
    scenario storm 10%
    grade standard 100
    booking 1 standard 91% x108 if storm 61%
    """
  stdout = """
    Chance of turning anyone away: 21.0592% (rounded up), OVER the limit of 5%
    Expected rooms refused: 0.4340
    Expected compensation: 78.12
    If everyone arrives: 108 rooms demanded, 100 filled, 8 refused

    If calm (90%): risk 23.3991% (rounded up), rooms refused 0.4822, compensation 86.80
    If storm (10%): risk 0.0001% (rounded up), rooms refused 0.0000, compensation 0.00

    Grade     Rooms  Rooms booked  Extra bookings
    standard    100           108               0

    Each extra booking is for one room, and shows up with a chance of 88%.
    A grade's number holds only if no other grade takes any.

    """
  expect_report("--limit 5% --compensation 180 --new-chance 88%", night, stdout)
}

test "scenarios may come after bookings, and have their own new chance and amount" with scenarios {
  night = """
    grade standard 40
    grade deluxe 12
    grade suite 4
    booking 2 standard 92.5% x3
    booking 1 suite 97% x2
    scenario calm 87.50%
    scenario Storm 10% new-chance 60%
    scenario festival 2.5% compensation 420.50 new-chance 98%
    booking 1 standard 80% x36 if festival 93% if storm 55%
    booking 6 standard 70% if STORM 0%  # a coach party
    booking 2 standard 0% if storm 60%  # stranded guests stay on
    booking 1 deluxe 91% x9 if storm 70%
    """
  stdout = """
    Chance of turning anyone away: 0.8461% (rounded up), within the limit of 5%
    Expected rooms refused: 0.0115
    Expected compensation: 3.76
    If everyone arrives: 61 rooms demanded, 56 filled, 5 refused

    If calm (87.5%): risk 0.4311% (rounded up), rooms refused 0.0052, compensation 0.93
    If Storm (10%): risk 0%, rooms refused 0.0000, compensation 0.00
    If festival (2.5%): risk 18.7533% (rounded up), rooms refused 0.2802, compensation 117.81

    Grade     Rooms  Rooms booked  Extra bookings
    standard     40            50               2
    deluxe       12             9               2
    suite         4             2               2

    Each extra booking is for one room, and shows up with a chance of 90%.
    If Storm, that chance is 60%.
    If festival, that chance is 98%.
    A grade's number holds only if no other grade takes any.

    """
  expect_report("--limit 5% --compensation 180 --new-chance 90%", night, stdout)
}

test "--exact prints a scenario's figures in full, and its new chance counts in the suggestions"
    with scenarios {
  night = """
    scenario quiet 80% new-chance 50%
    scenario busy 20% compensation 300
    grade standard 2
    grade suite 1
    booking 1 standard 50% x2 if busy 100%
    booking 1 suite 0% if busy 100%
    """
  stdout = """
    Chance of turning anyone away: 0%, within the limit of 25%
    Expected rooms refused: 0
    Expected compensation: 0
    If everyone arrives: 3 rooms demanded, 3 filled, 0 refused

    If quiet (80%): risk 0%, rooms refused 0, compensation 0
    If busy (20%): risk 0%, rooms refused 0, compensation 0

    Grade     Rooms  Rooms booked  Extra bookings
    standard      2             2               2
    suite         1             1               1

    Each extra booking is for one room, and shows up with a chance of 100%.
    If quiet, that chance is 50%.
    A grade's number holds only if no other grade takes any.

    """
  expect_report("--limit 25% --compensation 100 --exact", night, stdout)
}

test "a what-if changes no figure, and the whole night is rounded only once" with scenarios {
  night = """
    scenario a 99%
    scenario b 1% compensation 0
    scenario whatif 0%
    grade standard 1
    booking 2 standard 0.005% if b 0% if whatif 100%
    """
  stdout = """
    Chance of turning anyone away: 0.005% (rounded up), within the limit of 0.005%
    Expected rooms refused: 0.0000
    Expected compensation: 0.00
    If everyone arrives: 2 rooms demanded, 1 filled, 1 refused

    If a (99%): risk 0.005%, rooms refused 0.0001, compensation 0.01
    If b (1%): risk 0%, rooms refused 0.0000, compensation 0.00
    If whatif (0%): risk 100%, rooms refused 1.0000, compensation 100.00

    Grade     Rooms  Rooms booked  Extra bookings
    standard      1             2               1

    Each extra booking is for one room, and shows up with a chance of 100%.
    A grade's number holds only if no other grade takes any.

    """
  expect_report("--limit 0.005% --compensation 100", night, stdout)
}

test "a what-if may be listed first, and its new chance and compensation change only its lines"
    with scenarios {
  night = """
    scenario strike 0% new-chance 1% compensation 500
    scenario usual 75%
    scenario fair 25% new-chance 30% compensation 250.25
    grade twin 1
    grade suite 1
    booking 2 twin 90% if strike 100%
    booking 1 suite 10% if strike 100% if fair 37.5%

    """
  stdout = """
    Chance of turning anyone away: 15.1875%, within the limit of 60%
    Expected rooms refused: 0.151875
    Expected compensation: 27.86484375
    If everyone arrives: 3 rooms demanded, 2 filled, 1 refused

    If strike (0%): risk 100%, rooms refused 1, compensation 500
    If usual (75%): risk 9%, rooms refused 0.09, compensation 9
    If fair (25%): risk 33.75%, rooms refused 0.3375, compensation 84.459375

    Grade  Rooms  Rooms booked  Extra bookings
    twin       1             2               3
    suite      1             1               3
    Total      2             3               3

    Each extra booking is for one room, and shows up with a chance of 20%.
    If strike, that chance is 1%.
    If fair, that chance is 30%.
    A grade's number holds only if no other grade takes any.
    The Total's extra bookings are sure to fit only if they all go in the lowest grade.

    """
  expect_report("--limit 60% --compensation 100 --new-chance 20% --exact --total", night, stdout)
}
