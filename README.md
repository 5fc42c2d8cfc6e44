# Hotel Overbooking Odds

`overbook` reads one night's rooms and bookings. SPEC.md says what it's for.
