# Notes

## Open questions
SPEC.md is silent on these. Each has the answer that the program follows for now.

- **What are the Total row's extra bookings?** The most that the hotel can take in all and stay
  within the limit, and not the column's sum, which the desk has been writing down by hand. The
  grades share their spare rooms, so the sum can break rule 5. On README.md's friday.txt, each
  grade can take 2, and all 6 would make the risk 30.2%, against a limit of 5%. The Total is 2.
- **In which grades may the Total's extra bookings be taken?** They're sure to fit in the lowest,
  whose guests can use any room. In better grades fewer may fit, and the report doesn't say which
  mixes do. The alternative is a smaller number that's safe in any grade, but the ticket's example
  has a Total of 5 where deluxe can take 0.
- **May a party that arrives be split up?** Yes. It arrives or cancels as a whole, but its rooms are
  then placed one by one, so some may be upgraded or refused and others not. A hotel that keeps
  parties together would refuse more rooms than the program says, and could do so more often.
  With one room in each of two grades, a 90% party of two in the lower has a risk of 0%, not 90%.
- **What is a booking's size?** A number of rooms, and not of people.
- **Do parties affect each other?** Only through the scenarios that the desk lists, such as a storm.
  Exactly one scenario happens, and within it the parties are independent.
- **How is compensation set?** It's one amount for each room refused, whatever its grade. A scenario
  may have its own amount.
- **What is an extra booking?** One room, with a chance of showing up that the desk gives, for the
  night or for a scenario. If it gives none, the chance is 100%, which is safe whatever the real
  chance is.
- **What does "on its own" mean?** That no other grade takes extra bookings. The extra guests may
  still be upgraded, so the suggestions for two grades can't be added together.
- **How long may a run take?** As long as the exact answer needs, with no warning, and README.md has
  the times. The alternative is to refuse a night whose bookings or suggestions pass some limit.
- **Should a night say where it ends?** It doesn't, so a file that's cut short may be read as a
  smaller night with less risk, as when `x36` becomes `x3`. The alternative is a required last line.

## Rules that must always hold
1. The chance of turning anyone away and the expected compensation are exact. Every way that the
   night can go is counted at its true chance, and nothing is rounded until it's printed.
2. A party arrives or cancels as a whole.
3. Nobody is moved to a lower grade, and nobody is sent away who could have had a room.
4. In every outcome, rooms demanded equal rooms filled plus rooms refused.
5. If I take the extra bookings suggested for a grade, the whole night's exact risk stays within my
   limit. One more would put it over. The same goes for the Total row's, taken in the lowest grade,
   and one more would put it over however I spread them among the grades.
6. A line that can't be understood stops the run. No booking, scenario or `if` is silently left out.
7. The report never shows me less risk than I have, and says "within" only if the whole night's
   exact risk is.
8. The whole night's risk, rooms refused and compensation are exactly the scenarios' own, weighted
   by chances that add up to 100%. A scenario's own are those of a plain night with its chances and
   amount.
9. The Total row's rooms and rooms booked count each grade exactly once, and `--total` changes no
   other figure.

## Other rules
- A risk that exactly equals the limit is within it.
- If the whole night's risk is already over the limit, the report says OVER, and every grade can
  take 0 more. One scenario's risk may be over the limit while the night is within it.
- If a night's scenarios don't add up to 100% and it also has no grade, the message gives the sum.
- A control character or a direction mark in a name is printed as U+FFFD, in a scenario's lines as
  in the grade table, so that a name can't hide a figure on a terminal.
- A line, and so a comment, ends at LF, CR, CR LF, a vertical tab, a form feed, U+001C to U+001E,
  U+0085, U+2028 or U+2029. Each counts as one line in a message.
- A comment needn't be UTF-8. So a lone byte 0x85, which is "…" in Windows-1252, doesn't end one.
- A name's case follows Unicode's default rules, so the Turkish IŞIK and Işık are different names.
- An amount is refused for a third decimal place, even a zero, since 1.500 may mean 1500. A chance
  may have more zeros after its fourth place. Either may have an exponent, as in 1e3.
- If an option is given twice, the last one counts.
- An average that falls exactly on a half is rounded up.
