# Notes

## Open questions
None. The owner has settled the earlier ones, and their answers are in README.md and below.

## Rules that must always hold
1. The chance of turning anyone away and the expected compensation are exact. Every way that the
   night can go is counted at its true chance, and nothing is rounded until it's printed.
2. A party arrives or cancels as a whole.
3. Nobody is moved to a lower grade, and nobody is sent away who could have had a room.
4. In every outcome, rooms demanded equal rooms filled plus rooms refused.
5. If I take the extra bookings suggested for a grade, the whole night's exact risk stays within my
   limit. One more would put it over. The same goes for the Total row's, taken in the lowest grade,
   and one more would put it over however I spread them among the grades.
6. A line that can't be understood stops the run. No booking, scenario or `if` is silently left out.
7. The report never shows me less risk than I have, and says "within" only if the whole night's
   exact risk is.
8. The whole night's risk, rooms refused and compensation are exactly the scenarios' own, weighted
   by chances that add up to 100%. A scenario's own are those of a plain night with its chances and
   amount.
9. The Total row's rooms and rooms booked count each grade exactly once, and `--total` changes no
   other figure.
10. Whenever the report gives the hotel's Total, it says where that's sure to fit.
11. Whatever a grade's name, its three numbers are shown in the order of their headings.

## Other rules
- A party that arrives has its rooms placed one by one, so some may be upgraded or refused and
  others not. With one room in each of two grades, a 90% party of two in the lower has a risk of 0%.
- A refused room costs the same whatever its grade.
- A night needs no last line, so a file that's cut short may be read as a smaller night.
- A night of more than 3,000 bookings gets the same report and exit code even if its warning can't be
  written. A standard error that's merely full is waited for, as it is for any message.
- A risk that exactly equals the limit is within it.
- If the whole night's risk is already over the limit, the report says OVER, and every grade can
  take 0 more. One scenario's risk may be over the limit while the night is within it.
- If a night's scenarios don't add up to 100% and it also has no grade, the message gives the sum.
- A control character or a direction mark in a name is printed as U+FFFD, in a scenario's lines as
  in the grade table, so that a name can't hide a figure on a terminal. Two grades that differ only
  in which of these they have, or by another invisible character such as U+200B, still look alike.
- In the table, a name that has a right-to-left character once that's done gets a U+200E on each
  side, which takes no width. Those characters are Unicode 17.0's classes R and AL, including the
  unassigned code points that default to them. Other names, scenarios' lines and messages get none.
- A line, and so a comment, ends at LF, CR, CR LF, a vertical tab, a form feed, U+001C to U+001E,
  U+0085, U+2028 or U+2029. Each counts as one line in a message.
- A comment needn't be UTF-8. So a lone byte 0x85, which is "…" in Windows-1252, doesn't end one.
- A name's case follows Unicode's default rules, so the Turkish IŞIK and Işık are different names.
- An amount is refused for a third decimal place, even a zero, since 1.500 may mean 1500. A chance
  may have more zeros after its fourth place. Either may have an exponent, as in 1e3.
- If an option is given twice, the last one counts.
- An average that falls exactly on a half is rounded up.
