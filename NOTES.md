# Notes

## Open questions
SPEC.md is silent on these. Each has the answer that the program follows for now.

- **May a party that arrives be split up?** Yes. It arrives or cancels as a whole, but its rooms are
  then placed one by one, so some may be upgraded or refused and others not. A hotel that keeps
  parties together would refuse more rooms than the program says, and could do so more often.
- **What is a booking's size?** A number of rooms, and not of people.
- **Do parties affect each other?** No. "Cancel together" is read as the rooms of one party. A storm
  that keeps many parties away at once isn't covered.
- **How is compensation set?** It's one amount for each room refused, whatever its grade.
- **What is an extra booking?** One room, with a chance of showing up that the desk gives. If it
  gives none, the chance is 100%, which is safe whatever the real chance is.
- **What does "on its own" mean?** That no other grade takes extra bookings. The extra guests may
  still be upgraded, so the suggestions for two grades can't be added together.

## Rules that must always hold
1. The chance of turning anyone away and the expected compensation are exact. Every way that the
   night can go is counted at its true chance, and nothing is rounded until it's printed.
2. A party arrives or cancels as a whole.
3. Nobody is moved to a lower grade, and nobody is sent away who could have had a room.
4. In every outcome, rooms demanded equal rooms filled plus rooms refused.
5. If I take the extra bookings suggested for a grade, my risk stays within my limit. One more would
   put it over.
6. A line that can't be understood stops the run. No booking is silently left out.
7. The report never shows me less risk than I have, and says "within" only if the exact risk is.

## Other rules
- A risk that exactly equals the limit is within it.
- If the risk is already over the limit, the report says OVER, and every grade can take 0 more.
- A line, and so a comment, ends at LF, CR, CR LF, a vertical tab, a form feed, U+001C to U+001E,
  U+0085, U+2028 or U+2029. Each counts as one line in a message.
- A comment needn't be UTF-8.
- An average that falls exactly on a half is rounded up.
