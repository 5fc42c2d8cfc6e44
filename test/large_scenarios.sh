#!/bin/sh
# Runs a hotel of 2,000 rooms with five scenarios through the built program, $PROGRAM. The figures
# were checked with a separate program, which counts every scenario again with the extra bookings.
set -eu

cat > night <<'END'
scenario calm 80%
scenario rain 12.5% new-chance 85%
scenario storm 5% new-chance 60% compensation 90
scenario festival 2.5% compensation 420.50 new-chance 98%
scenario strike 0%
grade standard 1200
grade deluxe 600
grade suite 200
booking 1 standard 88% x1060 if rain 85% if storm 61% if festival 93%
booking 2 standard 92.5% x120 if storm 70%
booking 40 standard 70% x3 if storm 0% if strike 100%
booking 1 deluxe 91% x500 if festival 96%
booking 3 deluxe 85% x30 if rain 80%
booking 1 suite 97% x170
END

cat > expected <<'END'
Chance of turning anyone away: 2.3353% (rounded up), within the limit of 5%
Expected rooms refused: 0.5803
Expected compensation: 235.06
If everyone arrives: 2180 rooms demanded, 2000 filled, 180 refused

If calm (80%): risk 0.8018% (rounded up), rooms refused 0.0465, compensation 8.37
If rain (12.5%): risk 0.0004% (rounded up), rooms refused 0.0000, compensation 0.00
If storm (5%): risk 0.0001% (rounded up), rooms refused 0.0000, compensation 0.00
If festival (2.5%): risk 67.7494% (rounded up), rooms refused 21.7227, compensation 9134.40
If strike (0%): risk 2.3376% (rounded up), rooms refused 0.1356, compensation 24.41

Grade     Rooms  Rooms booked  Extra bookings
standard   1200          1420              12
deluxe      600           590              12
suite       200           170              12

Each extra booking is for one room, and shows up with a chance of 90%.
If rain, that chance is 85%.
If storm, that chance is 60%.
If festival, that chance is 98%.
A grade's number holds only if no other grade takes any.
END

"$PROGRAM" night --limit 5% --compensation 180 --new-chance 90% > out
diff expected out
