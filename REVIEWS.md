# Reviews

## 2027-01-07, at a6d7834
No wrong figure was found. There's one small bug, in how names are printed.

### What was tried
- 2,865 random nights against a separate model in exact fractions: up to 5 grades and 6 scenarios,
  limits that equal the risk, with and without `--exact` and `--total`. Every figure agreed, and so
  did every suggestion below 60. Larger suggestions weren't compared.
- Odd amounts, chances, options and names, three kinds of line end, UTF-16, a link, a folder, closed
  input and output, a file cut short or given twice, and the report piped back in.
- Hotels of up to 100,000 rooms, 1,000 grades or 100 scenarios. The times fit README.md's.

### Bug: three direction marks vanish from a grade's name (minor)
    printf 'scenario storm\342\200\217 100%%\ngrade suite 2\ngrade suite\342\200\217 3\n' |
      tmp/main --limit 5% --compensation 1

- **Right answer:** the second grade's row is named `suite` and then U+FFFD. NOTES.md says that a
  direction mark in a name is printed as U+FFFD, "in a scenario's lines as in the grade table".
- **What it did:** the scenario's line has U+FFFD, but the table drops the mark (U+200F), so two
  different grades are both printed as `suite`. U+200E and U+061C do the same. The figures are right.
- The message for an unknown grade can mislead too. If only the `grade` line has the mark, as may
  happen with pasted Hebrew or Arabic, a booking gets "no grade named suite is listed above this line".

### For the owner to decide
README.md or NOTES.md names each of these gaps, so they aren't counted as bugs, but each could hurt.
The runs use `--limit 5% --compensation 180 --new-chance 90% --total`.

1. **A desk can keep to every number in the table and still go over its limit.** Take grades of 100,
   40 and 20 rooms, with 96, 41 and 17 one-room bookings at 90%. The table says 17, 5 and 3, and
   Total 17. Taking 12, 2 and 3 is 17 in all, and makes the risk 6.98%. All 17 in the middle grade
   make it 99.3%. The report's footnote warns about a grade's number, but doesn't say that the Total
   is safe only in the lowest grade, and the daily sheet has only the Total. Should it say so?
2. **A file that's cut short can pass for a safe night.** README.md's friday.txt, cut at the `x3` of
   `x36`, gives a risk of 0% and a Total of 56, with exit code 0. The whole file's Total is 2.
3. **A party may be split.** With one room in each of two grades, a 90% party of two in the lower
   has a risk of 0%. If the hotel keeps a party in one grade, it's 90%.
4. **A long run gives no warning.** A full hotel of 7,000 rooms took 78 s. With `x36000` for `x36`,
   friday.txt had printed nothing when it was stopped at 150 s. `booking 100000 a 50% x100000` had
   taken 1.2 GB when it was stopped at 30 s.

## 2027-01-07, second review, at 1e4470b
This looked where the first didn't. No wrong figure was found, but a table row can be shown with its
numbers under the wrong headings, and one of README.md's times doesn't hold. The first review's bug
and its four gaps are still open.

### What was tried
- 1,623 random nights against a new model in exact fractions, with `--exact` and `--total`: up to 8
  grades and 7 scenarios, a few hundred rooms, limits from 0% to 99.9999%, new chances down to 1%,
  and the largest amount. The whole night's figures agreed, and so did every suggestion, including
  3,480 of 60 or more (up to 35,750).
- About 145,000 different characters in a grade's name, names that look alike or are keywords, and
  Hebrew and Arabic names as they're displayed. Near misses in bookings, amounts and options.
- A terminal as input, one that hangs up, a named pipe, slow non-blocking input and output, and odd
  file names. None gave a report on part of a night, or part of a report.
- Times for 1,000 and 2,000 rooms with each booking at its own chance, up to 4 decimal places, many
  grades, and everyone booked in the lowest. None took over 7 s. Then low new chances, as in bug 2.

### Bug 1: a Hebrew or Arabic grade's row is shown backwards, with its rooms under "Extra bookings"
    printf 'grade רגיל 40\ngrade suite 4\nbooking 1 רגיל 85%% x38\nbooking 1 suite 100%% x4\n' |
      tmp/main --limit 5% --compensation 180 --new-chance 90%

- **Right answer:** 40 is shown under "Rooms" and 5 under "Extra bookings". README.md allows any word
  as a name, and NOTES.md means that a name can't hide a figure.
- **What it did:** the bytes are in the right order, but a display that follows Unicode's rules for
  right-to-left text reverses the numbers along with the name. With NAME for the Hebrew word, it shows:

      Grade  Rooms  Rooms booked  Extra bookings
      5               38            40      NAME
      suite      4             4               0

  A desk that reads down the last column and takes 40 is all but sure to turn guests away, and would
  refuse 28.3 rooms on average. Ending the name with U+200E doesn't help, since the table drops it.
- This was seen by drawing the report with Pango in left-to-right lines. FriBidi gives the same
  order, for an Arabic name too. No real terminal was tried, and one that ignores text direction would
  keep the columns in order. A scenario's line keeps its figures in order.

### Bug 2: a what-if can make a run seven times as long (minor)
    scenario usual 100%
    scenario whatif 0% new-chance 33.3333%
    grade standard 600
    grade deluxe 300
    grade suite 100
    booking 1 standard 90% x300
    booking 1 deluxe 90% x150
    booking 1 suite 90% x50

Run it with `--limit 5% --compensation 180 --new-chance 0.02%`.

- **Right answer:** about 10 s, or 30 s at most. As nights of their own, the two scenarios take 10 s
  and 0.1 s. README.md says that each takes about that long, "or up to three times that" if their
  new chances differ and are very low. Its warning is for 0.01% or less.
- **What it did:** it took 69 s, for the same suggestions as without the what-if. At 0.01% it took
  186 s against 29 s, and at 0.1%, 10 s against 1.4 s. At 1% it's under a second, so few desks will
  meet this.
