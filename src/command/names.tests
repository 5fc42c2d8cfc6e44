// How a name is printed.
import server/scenarios
import /src/main { expect_report }

test "a direction mark in a grade's name is printed as U+FFFD, in one column" with scenarios {
  night = """
    scenario storm\u{200f} 100%
    grade suite 2
    grade suite\u{200f} 3
    grade \u{200e}top 1
    grade a\u{61c}b 1
    """
  stdout = """
    Chance of turning anyone away: 0%, within the limit of 5%
    Expected rooms refused: 0.0000
    Expected compensation: 0.00
    If everyone arrives: 0 rooms demanded, 0 filled, 0 refused

    If storm\u{fffd} (100%): risk 0%, rooms refused 0.0000, compensation 0.00

    Grade   Rooms  Rooms booked  Extra bookings
    suite       2             0               7
    suite\u{fffd}      3             0               5
    \u{fffd}top        1             0               2
    a\u{fffd}b         1             0               1

    Each extra booking is for one room, and shows up with a chance of 100%.
    A grade's number holds only if no other grade takes any.

    """
  expect_report("--limit 5% --compensation 1", night, stdout)
}

test "a Hebrew name is put between two left-to-right marks, which take no width" with scenarios {
  hebrew = "רגיל"
  night = """
    grade {hebrew} 40
    grade suite 4
    booking 1 {hebrew} 85% x38
    booking 1 suite 100% x4
    """
  stdout = """
    Chance of turning anyone away: 0%, within the limit of 5%
    Expected rooms refused: 0.0000
    Expected compensation: 0.00
    If everyone arrives: 42 rooms demanded, 42 filled, 0 refused

    Grade  Rooms  Rooms booked  Extra bookings
    \u{200e}{hebrew}\u{200e}      40            38               5
    suite      4             4               0

    Each extra booking is for one room, and shows up with a chance of 90%.
    A grade's number holds only if no other grade takes any.

    """
  expect_report("--limit 5% --compensation 180 --new-chance 90%", night, stdout)
}

test "an Arabic name has the marks too, but not a Russian one or a scenario's" with scenarios {
  storm = "סופה"
  double = "غرفة-مزدوجة"
  suite = "2جناح"
  night = """
    scenario calm 90%
    scenario {storm} 10% new-chance 60%
    grade {double} 10
    grade {suite} 3
    grade люкс 1
    booking 1 {double} 90% x9 if {storm} 50%
    booking 2 {suite} 80%
    """
  stdout = """
    Chance of turning anyone away: 0%, within the limit of 5%
    Expected rooms refused: 0.0000
    Expected compensation: 0.00
    If everyone arrives: 11 rooms demanded, 11 filled, 0 refused

    If calm (90%): risk 0%, rooms refused 0.0000, compensation 0.00
    If {storm} (10%): risk 0%, rooms refused 0.0000, compensation 0.00

    Grade        Rooms  Rooms booked  Extra bookings
    \u{200e}{double}\u{200e}     10             9               3
    \u{200e}{suite}\u{200e}            3             2               2
    люкс             1             0               1
    Total           14            11               3

    Each extra booking is for one room, and shows up with a chance of 90%.
    If {storm}, that chance is 60%.
    A grade's number holds only if no other grade takes any.
    The Total's extra bookings are sure to fit only if they all go in the lowest grade.

    """
  expect_report("--limit 5% --compensation 180 --new-chance 90% --total", night, stdout)
}

test "a Hebrew name's own mark is replaced, and the two around it stay" with scenarios {
  hebrew = "רגיל"
  night = """
    grade {hebrew}\u{200f} 3
    grade {hebrew} 1
    booking 1 {hebrew}\u{200f} 50% x2
    booking 1 {hebrew} 100%
    """
  stdout = """
    Chance of turning anyone away: 0%, within the limit of 25%
    Expected rooms refused: 0.0000
    Expected compensation: 0.00
    If everyone arrives: 3 rooms demanded, 3 filled, 0 refused

    Grade  Rooms  Rooms booked  Extra bookings
    \u{200e}{hebrew}\u{fffd}\u{200e}      3             2               2
    \u{200e}{hebrew}\u{200e}       1             1               0

    Each extra booking is for one room, and shows up with a chance of 100%.
    A grade's number holds only if no other grade takes any.

    """
  expect_report("--limit 25% --compensation 100", night, stdout)
}

test "wide, accented and control characters in names keep the columns in line" with scenarios {
  night = """
    scenario calm 80%
    scenario wet\u{1b}[8m 20% new-chance 40%
    grade 標準客室 4
    grade cafe\u{301} 2
    grade a\u{7}b 1
    booking 1 標準客室 90% x4 if wet\u{1b}[8m 50%
    booking 2 CAF\u{c9} 75%

    """
  stdout = """
    Chance of turning anyone away: 0%, within the limit of 5%
    Expected rooms refused: 0.0000
    Expected compensation: 0.00
    If everyone arrives: 6 rooms demanded, 6 filled, 0 refused

    If calm (80%): risk 0%, rooms refused 0.0000, compensation 0.00
    If wet\u{fffd}[8m (20%): risk 0%, rooms refused 0.0000, compensation 0.00

    Grade     Rooms  Rooms booked  Extra bookings
    標準客室      4             4               1
    cafe\u{301}          2             2               1
    a\u{fffd}b           1             0               1
    Total         7             6               1

    Each extra booking is for one room, and shows up with a chance of 90%.
    If wet\u{fffd}[8m, that chance is 40%.
    A grade's number holds only if no other grade takes any.
    The Total's extra bookings are sure to fit only if they all go in the lowest grade.

    """
  expect_report("--limit 5% --compensation 180 --new-chance 90% --total", night, stdout)
}
