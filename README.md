# Hotel Overbooking Odds

Some guests never arrive, so a hotel's reservation desk accepts more bookings than it has rooms.
`overbook` tells the desk how far it can go. It takes one night's rooms and bookings, each with its
chance of showing up. It prints the exact chance that anyone has to be sent to another hotel, the
expected compensation, and how many more bookings each grade of room can take.

A party arrives or cancels as a whole. When a grade is full, its guests get spare rooms in better
grades, and nobody is moved to a lower one.

## Running it
`stet build` writes the program to tmp/main. Save this as friday.txt:

    grade standard 40
    grade deluxe 12
    grade suite 4
    booking 1 standard 80% x36
    booking 2 standard 92.5% x3
    booking 6 standard 70%
    booking 1 deluxe 91% x9
    booking 1 suite 97% x2

Then run:

    $ tmp/main friday.txt --limit 5% --compensation 180 --new-chance 90%
    Chance of turning anyone away: 0.4311% (rounded up), within the limit of 5%
    Expected rooms refused: 0.0052
    Expected compensation: 0.93
    If everyone arrives: 59 rooms demanded, 56 filled, 3 refused

    Grade     Rooms  Rooms booked  Extra bookings
    standard     40            48               2
    deluxe       12             9               2
    suite         4             2               2

    Each extra booking is for one room, and shows up with a chance of 90%.
    A grade's number holds only if no other grade takes any.

The first line gives the *risk*, which is the chance of turning anyone away. The last column says
that this hotel can take 2 more bookings in any one grade, and keep its risk within 5%.

### Writing a night
A night has three kinds of line.

| Line | Meaning |
|-|-|
| `grade NAME ROOMS` | List the grades **from the lowest to the best**, each above its bookings. A name is one word, and its case doesn't matter. |
| `booking SIZE GRADE CHANCE` | This is one party, which needs SIZE rooms if it shows up. Add `x12` for twelve separate parties like it. After any repeat, `if storm 60%` gives their chance in that scenario, with at most one `if` for each scenario. |
| `scenario NAME CHANCE` | This is one way that the night may go, as [Scenarios](#scenarios) explains, and a night needn't have any. List it above the bookings that name it. Its name is like a grade's. Add `new-chance CHANCE`, `compensation AMOUNT` or both to replace those options in it. |

`#` begins a comment. A chance needs its % sign, and has up to 4 decimal places. Rooms, sizes and
repeats go up to 100,000. With no file, or with `-`, the night is read from standard input.

### Options and exit codes
| Option | Meaning |
|-|-|
| `--limit CHANCE` | Give the highest risk that the desk accepts. It's required, and must be below 100%. |
| `--compensation AMOUNT` | Give what each refused room costs, with up to 2 decimal places and no thousands separator. It's required. |
| `--new-chance CHANCE` | Give the chance that an extra booking shows up. It must be above 0%, and the default is 100%. |
| `--exact` | Print every digit. Otherwise the risk is rounded up, and averages go to the nearest. |
| `--total` | End the table with a row for the whole hotel, and say where its extra bookings fit, as shown below. |

The exit code is 0 with a report, even one that's over the limit. It's 1 for a mistake in the night,
2 for a wrong option or a file that can't be read, and 3 if the report couldn't be written. A closed
pipe on standard output ends the run quietly, by SIGPIPE.

## The Total row
With `--total`, friday.txt's report ends:

    Grade     Rooms  Rooms booked  Extra bookings
    standard     40            48               2
    deluxe       12             9               2
    suite         4             2               2
    Total        56            59               2

    Each extra booking is for one room, and shows up with a chance of 90%.
    A grade's number holds only if no other grade takes any.
    The Total's extra bookings are sure to fit only if they all go in the lowest grade.

Rooms and rooms booked are added up, but **extra bookings aren't**, because the grades share their
spare rooms. Here, taking 2 in every grade would make the risk 30.2%. The Total is the most that the
hotel can take in all. That's always the lowest grade's number, since its guests can use any room.
In better grades, or in a mix, fewer may fit, so add such bookings to the night and run it again.

The hotel's row is always the last, even if a grade is named Total.

## Scenarios
A storm keeps many parties away at once, and an average chance hides that. So list the ways that the
night may go. Exactly one happens, and their chances must add up to 100%. With this as storm.txt:

    scenario calm 90%
    scenario storm 10% new-chance 60%
    grade standard 100
    booking 1 standard 91% x104 if storm 61%

the report is:

    $ tmp/main storm.txt --limit 5% --compensation 180 --new-chance 91%
    Chance of turning anyone away: 1.1871% (rounded up), within the limit of 5%
    Expected rooms refused: 0.0156
    Expected compensation: 2.81
    If everyone arrives: 104 rooms demanded, 100 filled, 4 refused

    If calm (90%): risk 1.319% (rounded up), rooms refused 0.0174, compensation 3.13
    If storm (10%): risk 0.0001% (rounded up), rooms refused 0.0000, compensation 0.00

    Grade     Rooms  Rooms booked  Extra bookings
    standard    100           104               1

    Each extra booking is for one room, and shows up with a chance of 91%.
    If storm, that chance is 60%.
    A grade's number holds only if no other grade takes any.

The first three lines are for the whole night: each scenario's exact figure, weighted by its chance.
Only that risk decides "within" or "OVER" and the extra bookings, so one scenario's may be over the
limit. A scenario of 0% is a what-if, which gets its line and changes no other figure. "If everyone
arrives" and "Rooms booked" count every booking, whatever its chances.

## Before you rely on a report
**A file that's cut short can be read as a smaller, safer night,** because a night has no closing
line. If friday.txt stops at the `x3` of `x36`, the report gives a risk of 0%, with exit code 0. So
check that "Rooms" and "Rooms booked" match your own counts.

**A party that arrives may be split between grades or hotels,** since its rooms are placed one by
one. With one room in each of two grades, a 90% party of two in the lower has a risk of 0%. If your
hotel keeps a party together, the real risk can be higher.

**Within a scenario, parties are taken to be independent.** If one cause can keep many of them away,
give it a scenario.

NOTES.md has the smaller rules, such as how an odd name is printed.

## How long it takes
Exact numbers get long, so the time grows steeply with the bookings, entered or suggested. A full
hotel of 1,000 rooms takes about a second, 2,000 a few seconds, and 7,000 one to three minutes, or
more if its chances have many decimal places. A slip such as `x40000` for `x40` can take far longer,
and so can a `--new-chance` of 0.01% or less, which may suggest millions of bookings. No run is
refused for that, but a night of more than 3,000 bookings gets a line on standard error as soon as
it has been read:

    overbook: the night has 36015 bookings, so this may take minutes

Each party counts once, and `x12` counts as twelve. **Other runs can still be long without a
warning,** such as those with a very low new chance, very large parties or many scenarios.

A scenario of 0% adds no more than about the time of its own night. Any other takes about that long
too, unless the new chances differ and one is very low. It's then counted with all the bookings that
are suggested, however unlikely it is, and one such scenario can make a run 5 to 15 times as long.
These times are for grades of 600, 300 and 100 rooms, half booked at 90%, and a second scenario with
`new-chance 33.3333%`, whose own night takes about 0.1 s:

| `--new-chance` | Without it, or with it at 0% | With it at 0.0001% or 1% |
|-|-|-|
| 1% | about 0.2 s | about 1.5 s |
| 0.1% | 1.5 to 3 s | 14 to 22 s |
| 0.02% | 12 to 17 s | 90 to 130 s |

## What's proved
The compiler proves these rules for any input, whenever the run finishes. They assume that parties
are independent within a scenario, and that a party's rooms may be split. The names in parentheses
are the functions in src/ that make each claim.

**Reading the night**
- Splitting the input into lines drops nothing but line ends, and leaves none inside a line, so a
  comment can't hide the next line (`lines.split`). NOTES.md lists the line ends.
- A night is accepted exactly when it has a grade, every line is understood, and any scenarios'
  chances add up to exactly 100%. It then has just the grades and scenarios that are listed, in
  order, and each grade has all the bookings that name it (`parse`).
- A night with a wrong line is refused for the first such line. Only if every line is right is it
  refused for a wrong sum of the scenarios' chances (`parse`).
- In each scenario a booking has its `if` chance, or else its first chance, and no `if` is ignored
  (`parse`, `no_if_is_ignored`).
- A chance is exactly the percentage that was written, and the compensation is exactly the amount
  (`Chance.read`, `Compensation.read`).

**The odds**
- In each scenario, or a night without any, the risk and the expected rooms refused are exactly the
  averages over every outcome, in which each party arrives or cancels as a whole. The expected
  compensation is those rooms times the scenario's compensation, or else the option's (`odds_of`,
  `odds_across`).
- The whole night's three figures are exactly the scenarios' own, weighted by their chances
  (`odds_across`), and a scenario of 0% changes none of them (`a_what_if_changes_nothing`).
- In every outcome, rooms demanded equal rooms filled plus rooms refused (`place`).
- The rooms refused are the fewest possible without moving anyone to a lower grade
  (`nobody_moves_down`, `nobody_is_refused_needlessly`).

**Extra bookings** are each for one room, at the new chance that applies in each scenario.
- **If no other grade takes any,** a grade can take up to its suggestion and keep the whole night's
  exact risk within the limit. Any more put it over. If it's over already, every suggestion is 0
  (`extra_bookings`).
- The search for them is never given a scenario of 0% (`most_bookings`).
- Taking more than the Total, which is the lowest grade's suggestion, puts the night over the limit
  however they're spread among the grades (`no_spread_takes_more`). **Keeping to the Total is proved
  safe only if they all go in the lowest grade.** A mix can go over, even if no grade passes its own
  number.

**The report** is proved down to its printed digits (`report`).
- The first three lines have the whole night's figures, and each scenario has a line with its own.
- A printed risk is never below the true one. It's either exact, or the next 0.0001% above and
  marked "(rounded up)" (`printed_risk`).
- It says "within" if the whole night's exact risk is at most the limit, and otherwise "OVER".
- The expected rooms refused and compensation are each rounded once, to the nearest, and a half goes
  up. With `--exact`, nothing is rounded (`figures_of`).
- "If everyone arrives" has the true rooms demanded, filled and refused.
- The table has a row for each grade, with its own numbers and suggestion. Each row is written as its
  name and then its three numbers, in order, with only spaces between them (`grade_table`).
- With `--total`, and only then, the table ends with a row named Total. It counts each grade's rooms
  and bookings exactly once, and has the lowest grade's suggestion. The report then, and only then,
  ends by saying where those bookings are sure to fit. The rules above hold either way.
- Once the command has read its options and its input, it prints this report for them, unless the
  output fails. A night with a mistake gets exit code 1 and no report (`main`).
- Before it works out the report, the command gives one warning with the count if the night has more
  than 3,000 bookings. A smaller night, or one with a mistake, gets none (`main`).

## What's only tested
- Tests check that the proofs' account of a night matches SPEC.md. They compare the whole printed
  report with a slow model's, which visits each outcome and hands out the rooms one at a time. Its
  hotels have up to 6 grades of 12 rooms, 7 parties and 4 scenarios at any chances, and its new
  chances are 20% or more. Larger hotels, five scenarios and lower new chances have only fixed
  examples.
- Which spellings are the same grade's or scenario's name is only tested, since the proof and the
  code ask the same library function.
- Reading the options, the file and standard input is only tested, and so are exit codes 2 and 3.
  That includes which amounts are refused, in an option or in a scenario.
- The messages for mistakes are only tested, including the line number or the sum that they print.
- Tests check the warning's words, that it reaches standard error at once, and that the run goes on
  if it can't.
- The rest of the report is only tested. That covers how the names, the limit, the new chances and
  the scenarios' chances are printed back, the table's headings and column widths, the other fixed
  wording after the fourth line, and that an exact number has no needless zeros.
- Tests check that a display keeps a row's numbers in order beside a Hebrew or Arabic name, which has
  a U+200E on each side for that. The directions are Unicode 17.0's, so an older display may still
  turn a row around for a rare mark, digit or symbol that's too new for it.
- It's only tested that a run finishes, and that a scenario of 0% adds little time, which is measured
  on one night.

`stet prove --thorough` checks the proofs, and `stet test --thorough --scripts` runs the tests.

## What's checked as it runs
If one of these checks failed, the run would stop, and print no report.
- A number that's printed in full has lost no digit.
- Nothing is lost to rounding when the scenarios' figures are added up.
- No number overflows and no index is out of range. This is checked wherever it isn't proved.
