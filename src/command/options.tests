// The help, and which options are accepted.
import server/scenarios
import /src/main { expect_report, first_lines, refusal, run, terms }

test "the help shows how to write a scenario and an `if`" with scenarios {
  help = run("--help").stdout
  expect help.contains("scenario NAME CHANCE [new-chance CHANCE] [compensation AMOUNT]\n")
  expect help.contains("booking SIZE GRADE CHANCE [xTIMES] [if SCENARIO CHANCE]...\n")
}

test "--total is in the help" with scenarios {
  expect run("--help").stdout.contains("\n  --total  ")
}

test "--total takes no value" with scenarios {
  expect run("--total inn {terms}").stdout.contains("\nTotal  ")
  expect refusal("inn {terms} --total=5").contains("--total")
}

test "compensation must be given, in whole cents, and can't be negative" with scenarios {
  option = each("", "--compensation=-1", "--compensation 0.001")
  expect refusal("inn --limit 5% {option}").contains("--compensation")
}

test "1.500, which many people write for 1500, isn't taken for 1.50" with scenarios {
  expect refusal("inn --limit 5% --compensation 1.500").contains("--compensation")
}

data AnyAmount { whole: u32, cents: Int where 0 <= it <= 99, places: Int where 0 <= it <= 6 }

test "an amount is priced as it's written, or refused if it has over two places" (drawn: AnyAmount)
    with scenarios {
  AnyAmount { whole, cents, places } = drawn
  decimals = cents.zero_pad(2).pad_end(6, '0')[..places]
  amount = if places == 0 { "{whole}" } else { "{whole}.{decimals}" }

  // One room is sure to be refused, so what's owed is the amount itself.
  (options, night) = ("--limit 5% --compensation {amount}", "grade a 0\nbooking 1 a 100%")
  if places <= 2 {
    expect first_lines(options, night)[2]
      == "Expected compensation: {whole}.{decimals.pad_end(2, '0')}"
  } else {
    expect refusal(options, night).contains("--compensation")
  }
}

test "extra bookings are taken to be certain unless the desk says otherwise" with scenarios {
  stdout = run("--compensation 1 --limit 99%", "grade a 7").stdout
  expect stdout.contains("  7\n\n") and stdout.contains("a chance of 100%.")
}

test "terms that would allow endless bookings are refused" with scenarios {
  expect refusal("inn --compensation 1 --limit 100%").contains("must be below 100%")
  expect refusal("inn --compensation 1 --limit 5% --new-chance 0%").contains("must be above 0%")
}

test "the last of a repeated option counts, and a number may have an exponent" with scenarios {
  night = "grade a 0\nbooking 1 a 1.25e1%\n"
  stdout = """
    Chance of turning anyone away: 12.5%, within the limit of 12.5%
    Expected rooms refused: 0.1250
    Expected compensation: 125.00
    If everyone arrives: 1 room demanded, 0 filled, 1 refused

    Grade  Rooms  Rooms booked  Extra bookings
    a          0             1               0

    Each extra booking is for one room, and shows up with a chance of 100%.
    A grade's number holds only if no other grade takes any.

    """
  expect_report("--limit 1% --compensation 1e3 --limit 12.500000%", night, stdout)
}
