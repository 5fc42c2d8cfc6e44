#!/bin/bash
# A scenario of 0% should cost the built program, $PROGRAM, no more than its own night, which here
# is a small part of the whole. This compares processor time, which other work hardly changes.
set -eu

cat > plain <<'END'
grade standard 600
grade deluxe 300
grade suite 100
booking 1 standard 90% x300
booking 1 deluxe 90% x150
booking 1 suite 90% x50
END

printf 'scenario usual 100%%\nscenario whatif 0%% new-chance 33.3333%%\n' | cat - plain > what_if

cat > expected <<'END'
Chance of turning anyone away: 0%, within the limit of 5%
Expected rooms refused: 0.0000
Expected compensation: 0.00
If everyone arrives: 500 rooms demanded, 500 filled, 0 refused

If usual (100%): risk 0%, rooms refused 0.0000, compensation 0.00
If whatif (0%): risk 0%, rooms refused 0.0000, compensation 0.00

Grade     Rooms  Rooms booked  Extra bookings
standard    600           300          511477
deluxe      300           150          196203
suite       100            50           43845

Each extra booking is for one room, and shows up with a chance of 0.1%.
If whatif, that chance is 33.3333%.
A grade's number holds only if no other grade takes any.
END

TIMEFORMAT=%3U
for night in plain what_if; do
  { time "$PROGRAM" $night --limit 5% --compensation 180 --new-chance 0.1% > $night.out; } 2> $night.time
done

diff expected what_if.out

plain_ms=$((10#$(tr -d '.,' < plain.time)))
what_if_ms=$((10#$(tr -d '.,' < what_if.time)))
echo "$plain_ms ms without the what-if, and $what_if_ms ms with it"

# Twice the time leaves room for a noisy machine.
test "$what_if_ms" -le $((2 * plain_ms))
