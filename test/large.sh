#!/bin/sh
# Runs a hotel of 2,000 rooms through the built program, $PROGRAM. The expected figures were checked
# with a separate program, which counts the whole night again for each number of extra bookings.
set -eu

cat > night <<'END'
grade standard 1200
grade deluxe 600
grade suite 200
booking 1 standard 88% x1060
booking 2 standard 92.5% x120
booking 40 standard 70% x3
booking 1 deluxe 91% x500
booking 3 deluxe 85% x30
booking 1 suite 97% x170
END

cat > expected <<'END'
Chance of turning anyone away: 0.8018% (rounded up), within the limit of 5%
Expected rooms refused: 0.0465
Expected compensation: 8.37
If everyone arrives: 2180 rooms demanded, 2000 filled, 180 refused

Grade     Rooms  Rooms booked  Extra bookings
standard   1200          1420              14
deluxe      600           590              14
suite       200           170              14

Each extra booking is for one room, and shows up with a chance of 90%.
A grade's number holds only if no other grade takes any.
END

"$PROGRAM" night --limit 5% --compensation 180 --new-chance 90% > out
diff expected out

# --total adds its row and a last line, and changes no other.
awk '{ print } /^suite/ { print "Total      2000          2180              14" }' expected > with_total
echo "The Total's extra bookings are sure to fit only if they all go in the lowest grade." >> with_total
"$PROGRAM" night --limit 5% --compensation 180 --new-chance 90% --total > out
diff with_total out
