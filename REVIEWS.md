# Reviews

## 2027-01-07, at a6d7834
No wrong figure was found. There's one small bug, in how names are printed.

### What was tried
- 2,865 random nights against a separate model in exact fractions: up to 5 grades and 6 scenarios,
  limits that equal the risk, with and without `--exact` and `--total`. Every figure agreed, and so
  did every suggestion below 60. Larger suggestions weren't compared.
- Odd amounts, chances, options and names, three kinds of line end, UTF-16, a link, a folder, closed
  input and output, a file cut short or given twice, and the report piped back in.
- Hotels of up to 100,000 rooms, 1,000 grades or 100 scenarios. The times fit README.md's.

### Bug: three direction marks vanish from a grade's name (minor)
    printf 'scenario storm\342\200\217 100%%\ngrade suite 2\ngrade suite\342\200\217 3\n' |
      tmp/main --limit 5% --compensation 1

- **Right answer:** the second grade's row is named `suite` and then U+FFFD. NOTES.md says that a
  direction mark in a name is printed as U+FFFD, "in a scenario's lines as in the grade table".
- **What it did:** the scenario's line has U+FFFD, but the table drops the mark (U+200F), so two
  different grades are both printed as `suite`. U+200E and U+061C do the same. The figures are right.
- The message for an unknown grade can mislead too. If only the `grade` line has the mark, as may
  happen with pasted Hebrew or Arabic, a booking gets "no grade named suite is listed above this line".

### For the owner to decide
README.md or NOTES.md names each of these gaps, so they aren't counted as bugs, but each could hurt.
The runs use `--limit 5% --compensation 180 --new-chance 90% --total`.

1. **A desk can keep to every number in the table and still go over its limit.** Take grades of 100,
   40 and 20 rooms, with 96, 41 and 17 one-room bookings at 90%. The table says 17, 5 and 3, and
   Total 17. Taking 12, 2 and 3 is 17 in all, and makes the risk 6.98%. All 17 in the middle grade
   make it 99.3%. The report's footnote warns about a grade's number, but doesn't say that the Total
   is safe only in the lowest grade, and the daily sheet has only the Total. Should it say so?
2. **A file that's cut short can pass for a safe night.** README.md's friday.txt, cut at the `x3` of
   `x36`, gives a risk of 0% and a Total of 56, with exit code 0. The whole file's Total is 2.
3. **A party may be split.** With one room in each of two grades, a 90% party of two in the lower
   has a risk of 0%. If the hotel keeps a party in one grade, it's 90%.
4. **A long run gives no warning.** A full hotel of 7,000 rooms took 78 s. With `x36000` for `x36`,
   friday.txt had printed nothing when it was stopped at 150 s. `booking 100000 a 50% x100000` had
   taken 1.2 GB when it was stopped at 30 s.
