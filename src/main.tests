// These tests run the real main on a simulated machine.
import server/scenarios { CommandResult, run_command }

const inn = """
  grade standard 2
  grade suite 1
  booking 2 standard 50%
  booking 1 standard 80%
  booking 1 suite 90%
  """

fn with_tool(scene: fn()) {
  scenarios.run(main, autostart: false, files: [("inn", inn)], scene)
}

test "a night is read from a file or from standard input" with scenarios {
  stdout = """
    Grade     Rooms  Booked
    standard      2       3
    suite         1       1

    If everyone arrives: 4 rooms demanded, 3 filled, 1 refused

    """
  with_tool(() => {
    expect run_command("inn") == CommandResult { stdout }
    expect run_command(each("", "-"), input: inn) == CommandResult { stdout }
  })
}

test "bad input gets a message and no report" with scenarios {
  with_tool(() => {
    expect run_command("", input: "grade a 1\nbooking 1 b 5%") == CommandResult {
      exit_code: 1,
      stderr: "overbook: line 2: no grade named b is listed above this line\n",
    }

    expect run_command("missing")
      == CommandResult { exit_code: 2, stderr: "overbook: \"missing\": no such file or folder\n" }
  })
}
