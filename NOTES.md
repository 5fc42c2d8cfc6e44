# Notes

## Rules that must always hold
1. The chance of turning anyone away, the expected rooms refused and the expected compensation are
   exact. Every way that the night can go is counted at its true chance, and nothing is rounded until
   it's printed. A scenario's figures are those of a plain night with its chances and compensation,
   and the whole night's are the scenarios' own, weighted by chances that add up to 100%.
2. A party arrives or cancels as a whole.
3. Nobody is moved to a lower grade, and nobody is sent away who could have had a room.
4. In every outcome, rooms demanded equal rooms filled plus rooms refused.
5. If I take the extra bookings suggested for a grade, the whole night's exact risk stays within my
   limit. One more would put it over.
6. The Total row counts each grade's rooms and rooms booked exactly once, and `--total` changes no
   other figure. Its extra bookings keep me within my limit if I take them in the lowest grade, and
   a report that gives them always says so. One more would put me over, however I spread them among
   the grades.
7. A line that can't be understood stops the run. No booking, scenario or `if` is silently left out.
8. The report never shows me less risk than I have, and says "within" only if the whole night's
   exact risk is.
9. Whatever a grade's name, its three numbers are shown in the order of their headings.

## Other rules
- A refused room costs the same whatever its grade.
- If an option is given twice, the last one counts.
- An amount is refused for a third decimal place, even a zero, since 1.500 may mean 1500. A chance
  may have more zeros after its fourth place. Either may have an exponent, as in 1e3.
- A line, and so a comment, ends at LF, CR, CR LF, a vertical tab, a form feed, U+001C to U+001E,
  U+0085, U+2028 or U+2029. Each counts as one line in a message.
- A comment needn't be UTF-8. So a lone byte 0x85, which is "…" in Windows-1252, doesn't end one.
- A name's case follows Unicode's default rules, so the Turkish IŞIK and Işık are different names.
- If a night's scenarios don't add up to 100% and it also has no grade, the message gives the sum.
- A warning that can't be written changes neither the report nor the exit code. A standard error
  that's merely full is waited for.
- A control character or a direction mark in a name is printed as U+FFFD, in a scenario's lines as
  in the grade table, so that a name can't hide a figure on a terminal. Two grades that differ only
  in which of these they have, or by another invisible character such as U+200B, still look alike.
- Only in the table, a name that has a right-to-left character once that's done gets a U+200E on each
  side, which takes no width. Those characters are Unicode 17.0's classes R and AL, including the
  unassigned code points that default to them.
