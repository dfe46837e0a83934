// These tests run the real main on a simulated machine.
import server/scenarios { CommandResult, run_command }

fn with_tool(scene: fn()) {
  scenarios.run(main, autostart: false, files: [("butanes", "CC(C)C\nCCCC\n")], scene)
}

test "count prints the number of isomers" with scenarios {
  with_tool(() => {
    expect run_command("count C6H14") == CommandResult { stdout: "5\n" }
    expect run_command("count C4H9OH") == CommandResult { stdout: "7\n" }
  })
}

test "draw numbers and draws every isomer" with scenarios {
  expected = """
    C4H10 has 2 isomers.

    Isomer 1: CCCC

        CH3-CH2-CH2-CH3

    Isomer 2: CC(C)C

        CH3-CH--CH3
            |
            CH3

    """
  with_tool(() => {
    expect run_command("draw C4H10") == CommandResult { stdout: expected }
  })
}

test "check passes a set with every isomer once" with scenarios {
  expected = """
    Line 1: CC(C)C is isomer 2.
    Line 2: CCCC is isomer 1.

    Complete: 2 of 2 isomers of C4H10, with 0 repeats and 0 mistakes.

    """
  with_tool(() => {
    expect run_command("check C4H10 butanes") == CommandResult { stdout: expected }
    expect run_command("check C4H10", input: "\u{feff}CC(C)C\r\nCCCC")
      == CommandResult { stdout: expected }
  })
}

test "check names repeats and mistakes, and draws what's missing" with scenarios {
  input = "# Propanols\nCCCO\n\nHOCH2CH2CH3  # figure 2\nCCO\nCC(=O)C\nCOCC\n"
  expected = """
    Line 2: CCCO is isomer 1.
    Line 4: HOCH2CH2CH3 is a repeat of isomer 1, from line 2.
    Line 5: CCO is a mistake: it's C2H6O, not C3H8O.
    Line 6: CC(=O)C is a mistake: at character 4, only single bonds are allowed.
    Line 7: COCC is isomer 3.

    Missing isomer 2: CC(O)C

        CH3-CH-CH3
            |
            OH

    Incomplete: 2 of 3 isomers of C3H8O, with 1 repeat and 2 mistakes.

    """
  with_tool(() => {
    expect run_command("check C3H8O", input: input)
      == CommandResult { exit_code: 1, stdout: expected }
  })
}

test "a set passes only if it's complete and has nothing extra" with scenarios {
  (input, verdict) = each(
    ("", "Incomplete: 0 of 2 isomers of C4H10, with 0 repeats and 0 mistakes."),
    ("CCCC\nC(C)CC", "Incomplete: 1 of 2 isomers of C4H10, with 1 repeat and 0 mistakes."),
    ("CCCC\nC(C)3\nCCCC", "Complete: 2 of 2 isomers of C4H10, with 1 repeat and 0 mistakes."),
    ("CCCC\nC(C)3\nCCC", "Complete: 2 of 2 isomers of C4H10, with 0 repeats and 1 mistake."),
  )
  with_tool(() => {
    checked = run_command("check C4H10", input: input)
    expect checked.exit_code == 1 and checked.stdout.ends_with("\n{verdict}\n")
  })
}

test "one halogen never stands for another" with scenarios {
  wanted = each("F", "Cl", "Br", "I")
  written = each("F", "Cl", "Br", "I")
  expected = if written == wanted {
    """
      Line 1: CC{wanted} is isomer 1.

      Complete: 1 of 1 isomer of C2H5{wanted}, with 0 repeats and 0 mistakes.

      """
  } else {
    """
      Line 1: CC{written} is a mistake: it's C2H5{written}, not C2H5{wanted}.

      Missing isomer 1: CC{wanted}

          CH3-CH2-{wanted}

      Incomplete: 0 of 1 isomer of C2H5{wanted}, with 0 repeats and 1 mistake.

      """
  }

  with_tool(() => {
    expect run_command("check C2H5{wanted}", input: "CC{written}")
      == CommandResult { exit_code: if written == wanted { 0 } else { 1 }, stdout: expected }
  })
}

test "a line of stray bytes is a mistake, and can't reach the terminal" with scenarios {
  with_tool(() => {
    checked = run_command("check CH4", input: ['C', 0x1b, 0xff, '\n', 'C'])
    expect checked.stdout.ends_with("1 of 1 isomer of CH4, with 0 repeats and 1 mistake.\n")
    expect not checked.stdout.has(0x1b)
  })
}

test "a set that can't be read gets no verdict" with scenarios {
  with_tool(() => {
    expect run_command("check C4H10 lost")
      == CommandResult { exit_code: 2, stderr: "isomers: \"lost\": no such file or folder\n" }
  })
}

test "a bad formula or command line exits with 2" with scenarios {
  with_tool(() => {
    expect run_command("count C4H8") == CommandResult {
      exit_code: 2,
      stderr: "isomers: can't use that formula: it would need a ring or a multiple bond. "
        + "Did you mean C4H10?\n",
    }

    expect run_command("count").exit_code == 2
    expect run_command("--help").stdout.contains("usage")
  })
}
