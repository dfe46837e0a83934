// What count, draw and check print with no options, and how a set gets its verdict.
import server/scenarios { run_command }
import /src/main { failed, modeled_check, passed, run_tool, with_tool }
import /test/model { formula_of, other_atoms }
import /test/report_model { SetLine }

with scenarios

test "count prints the number of isomers" {
  (formula, count) = each(("C6H14", 5), ("C4H9OH", 7))
  expect run_tool("count {formula}") == passed("{count}\n")
}

test "draw numbers and draws every isomer" {
  expected = """
    C4H10 has 2 isomers.

    Isomer 1: CCCC

        CH3-CH2-CH2-CH3

    Isomer 2: CC(C)C

        CH3-CH--CH3
            |
            CH3

    """
  expect run_tool("draw C4H10") == passed(expected)
}

test "check passes a set with every isomer once" {
  expected = """
    Line 1: CC(C)C is isomer 2.
    Line 2: CCCC is isomer 1.

    Complete: 2 of 2 isomers of C4H10, with 0 repeats and 0 mistakes.

    """
  (command, input) = each(
    ("check C4H10 butanes", ""),
    ("check C4H10", "\u{feff}CC(C)C\r\nCCCC"),
    // These were pasted from a web page, and joined from two files with byte-order marks.
    ("check C4H10", "CC(C)C\u{a0}\nCCCC\u{a0}# n\n\u{a0}"),
    ("check C4H10", "\u{feff}CC(C)C\r\n\u{feff}CCCC\r\n"),
  )
  expect run_tool(command, input, files: [("butanes", "CC(C)C\nCCCC\n")]) == passed(expected)
}

test "check names repeats and mistakes, and draws what's missing" {
  input = "# Propanols\nCCCO\n\nHOCH2CH2CH3  # figure 2\nCCO\nCC(=O)C\nCOCC\n"
  expected = """
    Line 2: CCCO is isomer 1.
    Line 4: HOCH2CH2CH3 is a repeat of isomer 1, from line 2.
    Line 5: CCO is a mistake: it's C2H6O, not C3H8O.
    Line 6: CC(=O)C is a mistake: at character 4, only single bonds are allowed.
    Line 7: COCC is isomer 3.

    Missing isomer 2: CC(O)C

        CH3-CH-CH3
            |
            OH

    Incomplete: 2 of 3 isomers of C3H8O, with 1 repeat and 2 mistakes.

    """
  expect run_tool("check C3H8O", input) == failed(expected)
}

test "check draws every isomer that's missing" {
  expected = """
    Line 1: CCCCC is isomer 1.

    Missing isomer 2: CCC(C)C

        CH3-CH2-CH--CH3
                |
                CH3

    Missing isomer 3: CC(C)(C)C

            CH3
            |
        CH3-C---CH3
            |
            CH3

    Incomplete: 1 of 3 isomers of C5H12, with 0 repeats and 0 mistakes.

    """
  expect run_tool("check C5H12", "CCCCC") == failed(expected)
}

test "check prints just what the models expect" (lines: List<SetLine>) {
  with_tool(() => {
    for formula in ["C2H5I", "C3H8O", "C4H10O"] {
      expect run_command("check {formula}", lines.map(line => line.text).join("\n"))
        == modeled_check(formula, lines)
    }
  })
}

test "an empty set is missing all that draw prints" {
  formula = formula_of(7, each(other_atoms))
  with_tool(() => {
    expect run_command("check {formula}", "") == modeled_check(formula, [])
  })
}

test "a set passes only if it's complete and has nothing extra" {
  (input, verdict) = each(
    ("", "Incomplete: 0 of 2 isomers of C4H10, with 0 repeats and 0 mistakes."),
    ("CCCC\nC(C)CC", "Incomplete: 1 of 2 isomers of C4H10, with 1 repeat and 0 mistakes."),
    ("CCCC\nC(C)(C)C\nCCCC", "Complete: 2 of 2 isomers of C4H10, with 1 repeat and 0 mistakes."),
    ("CCCC\nC(C)(C)C\nCCC", "Complete: 2 of 2 isomers of C4H10, with 0 repeats and 1 mistake."),
  )
  checked = run_tool("check C4H10", input)
  expect checked.exit_code == 1 and checked.stdout.ends_with("\n{verdict}\n")
}

test "one halogen never stands for another" {
  wanted = each("F", "Cl", "Br", "I")
  written = each("F", "Cl", "Br", "I")
  expected = if written == wanted {
    """
      Line 1: CC{wanted} is isomer 1.

      Complete: 1 of 1 isomer of C2H5{wanted}, with 0 repeats and 0 mistakes.

      """
  } else {
    """
      Line 1: CC{written} is a mistake: it's C2H5{written}, not C2H5{wanted}.

      Missing isomer 1: CC{wanted}

          CH3-CH2-{wanted}

      Incomplete: 0 of 1 isomer of C2H5{wanted}, with 0 repeats and 1 mistake.

      """
  }

  expect run_tool("check C2H5{wanted}", "CC{written}")
    == if written == wanted { passed(expected) } else { failed(expected) }
}

test "a line of stray bytes is a mistake, and can't reach the terminal" {
  checked = run_tool("check CH4", ['C', 0x1b, 0xff, '\n', 'C'])
  expect checked.stdout.ends_with("1 of 1 isomer of CH4, with 0 repeats and 1 mistake.\n")
  expect not checked.stdout.has(0x1b)
}

test "a set with only notes and blank lines has no structures" {
  expected = """
    The set has no structures.

    Missing isomer 1: CO

        CH3-OH

    Incomplete: 0 of 1 isomer of CH4O, with 0 repeats and 0 mistakes.

    """
  expect run_tool("check CH4O", "# nothing yet\n\n") == failed(expected)
}
