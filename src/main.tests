// These tests run the real main on a simulated machine.
import server/scenarios { CommandResult, run_command }

const inn = """
  grade standard 2
  grade suite 1
  booking 2 standard 50%
  booking 1 standard 80%
  booking 1 suite 90%
  """

const terms = "--compensation 150.50"

fn with_tool(scene: fn()) {
  scenarios.run(main, autostart: false, files: [("inn", inn)], scene)
}

test "a night is read from a file or from standard input" with scenarios {
  stdout = """
    Chance of turning anyone away: 36%
    Expected rooms refused: 0.3600
    Expected compensation: 54.18
    If everyone arrives: 4 rooms demanded, 3 filled, 1 refused

    Grade     Rooms  Booked
    standard      2       3
    suite         1       1

    """
  with_tool(() => {
    expect run_command("inn {terms}") == CommandResult { stdout }
    expect run_command(each(terms, "- {terms}"), input: inn) == CommandResult { stdout }
  })
}

test "bad input gets a message and no report" with scenarios {
  with_tool(() => {
    expect run_command(terms, input: "grade a 1\nbooking 1 b 5%") == CommandResult {
      exit_code: 1,
      stderr: "overbook: line 2: no grade named b is listed above this line\n",
    }

    expect run_command("missing {terms}")
      == CommandResult { exit_code: 2, stderr: "overbook: \"missing\": no such file or folder\n" }
  })
}

test "a tiny risk isn't shown as none, and a near certainty says that it's rounded" with scenarios {
  with_tool(() => {
    tiny = run_command(terms, input: "grade a 9\nbooking 1 a 1% x10")
    expect tiny.stdout.contains("away: 0.0001% (rounded up)\n")
    huge = run_command(terms, input: "grade a 0\nbooking 1 a 99% x10")
    expect huge.stdout.contains("away: 100% (rounded up)\n")
    expect run_command(terms, input: "grade a 0").stdout.contains("away: 0%\n")
  })
}

test "compensation must be given, in whole cents, and can't be negative" with scenarios {
  with_tool(() => {
    refused = run_command(each("inn", "inn --compensation=-1", "inn --compensation 0.001"))
    expect refused.exit_code == 2 and refused.stdout == ""
    expect refused.stderr.contains("--compensation")
  })
}
