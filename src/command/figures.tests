// How the figures are rounded and printed, and when the risk is within the limit.
import server/scenarios
import /src/main { first_lines, run, terms }

test "a tiny risk isn't shown as none, and a near certainty says that it's rounded" with scenarios {
  tiny = run(terms, "grade a 9\nbooking 1 a 1% x10")
  expect tiny.stdout.contains("away: 0.0001% (rounded up), within ")
  huge = run(terms, "grade a 0\nbooking 1 a 99% x10")
  expect huge.stdout.contains("away: 100% (rounded up), OVER ")
  expect run(terms, "grade a 0").stdout.contains("away: 0%, within ")
}

test "a large count is printed like the others" with scenarios {
  stdout = run(terms, "grade a 0\nbooking 1000 a 50%").stdout
  expect stdout.contains("arrives: 1000 rooms demanded, 0 filled, 1000 refused\n")
}

test "--exact prints every digit" with scenarios {
  stdout = run("{terms} --exact", "grade a 9\nbooking 1 a 50% x10").stdout
  expect stdout.lines()[..3] == [
    "Chance of turning anyone away: 0.09765625%, within the limit of 40%",
    "Expected rooms refused: 0.0009765625",
    "Expected compensation: 0.14697265625",
  ]
}

test "a risk that equals the limit is within it, and one that's just above is OVER" with scenarios {
  (night, limit, ending) = each(
    ("grade a 1\nbooking 1 a 50% x2", "25%", "25%, within"),
    ("grade a 1\nbooking 1 a 50% x2", "24.9999%", "25%, OVER"),
    ("grade a 1\nbooking 1 a 50%", "0%", "0%, within"),
    // These risks are 10^-60, 25% + 7.5 * 10^-61 and 25% - 10^-12.
    ("grade a 9\nbooking 1 a 0.0001% x10", "0%", "0.0001% (rounded up), OVER"),
    ("grade a 9\nbooking 10 a 25%\nbooking 1 a 0.0001% x10", "25%", "25.0001% (rounded up), OVER"),
    ("grade a 1\nbooking 1 a 49.9999%\nbooking 1 a 50.0001%", "25%", "25% (rounded up), within"),
  )
  expect first_lines("--compensation 1 --limit {limit}", night)[0]
    == "Chance of turning anyone away: {ending} the limit of {limit}"
}

test "an average that falls on a half goes up, and one that's just below goes down" with scenarios {
  (chance, amount, rooms, expected) = each(
    ("0.005%", "100", "0.0001", "0.01"),
    ("0.0049%", "100", "0.0000", "0.00"),
    ("0.025%", "100", "0.0003", "0.03"),  // Rounding to even would take these down.
    ("99.995%", "100", "1.0000", "100.00"),
    ("0.0049%", "1000000", "0.0000", "49.00"),  // The rooms aren't rounded before they're priced.
    ("100%", "92233720368547758.07", "1.0000", "92233720368547758.07"),
  )
  expect first_lines("--compensation {amount} --limit 5%", "grade a 0\nbooking 1 a {chance}")[1..]
    == ["Expected rooms refused: {rooms}", "Expected compensation: {expected}"]
}
