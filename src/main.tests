// These tests run the real main on a simulated machine.
import server/scenarios { CommandResult, run_command }

fn with_tool(scene: fn()) { scenarios.run(main, autostart: false, scene) }

test "count prints the number of isomers" with scenarios {
  with_tool(() => {
    expect run_command("count C6H14") == CommandResult { stdout: "5\n" }
    expect run_command("count C4H9OH") == CommandResult { stdout: "7\n" }
  })
}

test "draw numbers and draws every isomer" with scenarios {
  expected = """
    C4H10 has 2 isomers.

    Isomer 1: CCCC

        CH3-CH2-CH2-CH3

    Isomer 2: CC(C)C

        CH3-CH--CH3
            |
            CH3

    """
  with_tool(() => {
    expect run_command("draw C4H10") == CommandResult { stdout: expected }
  })
}

test "a bad formula or command line exits with 2" with scenarios {
  with_tool(() => {
    expect run_command("count C4H8") == CommandResult {
      exit_code: 2,
      stderr: "isomers: can't use that formula: it would need a ring or a multiple bond. "
        + "Did you mean C4H10?\n",
    }

    expect run_command("count").exit_code == 2
    expect run_command("--help").stdout.contains("usage")
  })
}
