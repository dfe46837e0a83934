// These tests run the real main on a simulated machine.
import server/scenarios { CommandResult, run_command }
import /test/model { formula_of, other_atoms }
import /test/report_model { SetLine, expected_check }

with scenarios

// Runs a test's only command. `stet test --thorough` damages the inputs of just a test's first
// machine, so a test with several commands has to run them all inside one `with_tool`.
pub fn run_tool(arguments: Str, input: [u8] = [], files: [(Str, [u8])] = []) -> CommandResult {
  var ended = CommandResult {}
  with_tool(files, () => { ended = run_command(arguments, input) })
  ended
}

pub fn with_tool(files: [(Str, [u8])] = [], scene: fn()) {
  scenarios.run(main, autostart: false, files: files, scene)
}

// The three ways for a command to end.
pub fn passed(stdout: Str) -> CommandResult { CommandResult { stdout } }
pub fn failed(stdout: Str) -> CommandResult { CommandResult { exit_code: 1, stdout } }

pub fn refused(messages: [Text]) -> CommandResult {
  CommandResult { exit_code: 2, stderr: messages.map(message => "isomers: {message}\n").join("") }
}

test "count prints the number of isomers" {
  (formula, count) = each(("C6H14", 5), ("C4H9OH", 7))
  expect run_tool("count {formula}") == passed("{count}\n")
}

test "draw numbers and draws every isomer" {
  expected = """
    C4H10 has 2 isomers.

    Isomer 1: CCCC

        CH3-CH2-CH2-CH3

    Isomer 2: CC(C)C

        CH3-CH--CH3
            |
            CH3

    """
  expect run_tool("draw C4H10") == passed(expected)
}

test "check passes a set with every isomer once" {
  expected = """
    Line 1: CC(C)C is isomer 2.
    Line 2: CCCC is isomer 1.

    Complete: 2 of 2 isomers of C4H10, with 0 repeats and 0 mistakes.

    """
  (command, input) = each(
    ("check C4H10 butanes", ""),
    ("check C4H10", "\u{feff}CC(C)C\r\nCCCC"),
    // These were pasted from a web page, and joined from two files with byte-order marks.
    ("check C4H10", "CC(C)C\u{a0}\nCCCC\u{a0}# n\n\u{a0}"),
    ("check C4H10", "\u{feff}CC(C)C\r\n\u{feff}CCCC\r\n"),
  )
  expect run_tool(command, input, files: [("butanes", "CC(C)C\nCCCC\n")]) == passed(expected)
}

test "check names repeats and mistakes, and draws what's missing" {
  input = "# Propanols\nCCCO\n\nHOCH2CH2CH3  # figure 2\nCCO\nCC(=O)C\nCOCC\n"
  expected = """
    Line 2: CCCO is isomer 1.
    Line 4: HOCH2CH2CH3 is a repeat of isomer 1, from line 2.
    Line 5: CCO is a mistake: it's C2H6O, not C3H8O.
    Line 6: CC(=O)C is a mistake: at character 4, only single bonds are allowed.
    Line 7: COCC is isomer 3.

    Missing isomer 2: CC(O)C

        CH3-CH-CH3
            |
            OH

    Incomplete: 2 of 3 isomers of C3H8O, with 1 repeat and 2 mistakes.

    """
  expect run_tool("check C3H8O", input) == failed(expected)
}

test "check draws every isomer that's missing" {
  expected = """
    Line 1: CCCCC is isomer 1.

    Missing isomer 2: CCC(C)C

        CH3-CH2-CH--CH3
                |
                CH3

    Missing isomer 3: CC(C)(C)C

            CH3
            |
        CH3-C---CH3
            |
            CH3

    Incomplete: 1 of 3 isomers of C5H12, with 0 repeats and 0 mistakes.

    """
  expect run_tool("check C5H12", "CCCCC") == failed(expected)
}

test "name prints each structure's name on a line" {
  expect run_tool("name CH4 '(CH3)2CHCH2OH' ' CH₃–O–C₂H₅\u{200b}' C")
    == passed("methane\n2-methylpropan-1-ol\nmethoxyethane\nmethane\n")
}

test "name prints no name if a structure has none, and says why" {
  too_long = "C".repeat(17)
  (structure, message): (Text, Text) = each(
    ("OCCO", "can't name OCCO: it has more than one atom of oxygen or a halogen"),
    ("ClCO", "can't name ClCO: it has more than one atom of oxygen or a halogen"),
    ("H-H", "can't name H-H: it has no carbon"),
    ("O", "can't name O: it has no carbon"),
    (too_long, "can't name {too_long}: it has more than 16 carbons"),
    ("C=C", "C=C is a mistake: at character 2, only single bonds are allowed"),
    ("-CH3", "-CH3 is a mistake: at character 1, expected an element, such as C, O or Cl"),
    ("C:x", "C:x is a mistake: at character 2, expected an element, such as C, O or Cl"),
    ("", " is a mistake: at character 1, expected an element, such as C, O or Cl"),
  )
  (arguments, times) = each(("CCCC '{structure}' CC", 1), ("'{structure}' CC '{structure}'", 2))
  expect run_tool("name {arguments}") == refused(List.filled(times, message))
}

test "draw --names puts the name in each heading" {
  expected = """
    C3H8O has 3 isomers.

    Isomer 1 (propan-1-ol): CCCO

        CH3-CH2-CH2-OH

    Isomer 2 (propan-2-ol): CC(O)C

        CH3-CH-CH3
            |
            OH

    Isomer 3 (methoxyethane): CCOC

        CH3-CH2-O-CH3

    """
  expect run_tool(each("draw --names C3H8O", "draw C3H8O --names")) == passed(expected)
}

test "check --names puts the name after every isomer's number" {
  expected = """
    Line 1: CC(C)C is isomer 2 (2-methylpropane).
    Line 2: C(CH3)3H is a repeat of isomer 2 (2-methylpropane), from line 1.
    Line 3: CCC is a mistake: it's C3H8, not C4H10.

    Missing isomer 1 (butane): CCCC

        CH3-CH2-CH2-CH3

    Incomplete: 1 of 2 isomers of C4H10, with 1 repeat and 1 mistake.

    """
  expect run_tool("check --names C4H10", "CC(C)C\nC(CH3)3H\nCCC") == failed(expected)
}

// What the model expects of check, given what draw prints. This has to run inside `with_tool`.
pub fn modeled_check(formula: Str, lines: [SetLine], noun: Str = "isomer") -> CommandResult {
  expected = expected_check(formula, run_command("draw {formula}").stdout, lines, noun)
  CommandResult { exit_code: expected.exit_code, stdout: expected.report }
}

test "check prints just what the models expect" (lines: List<SetLine>) {
  with_tool(() => {
    for formula in ["C2H5I", "C3H8O", "C4H10O"] {
      expect run_command("check {formula}", lines.map(line => line.text).join("\n"))
        == modeled_check(formula, lines)
    }
  })
}

test "an empty set is missing all that draw prints" {
  formula = formula_of(7, each(other_atoms))
  with_tool(() => {
    expect run_command("check {formula}", "") == modeled_check(formula, [])
  })
}

test "a set passes only if it's complete and has nothing extra" {
  (input, verdict) = each(
    ("", "Incomplete: 0 of 2 isomers of C4H10, with 0 repeats and 0 mistakes."),
    ("CCCC\nC(C)CC", "Incomplete: 1 of 2 isomers of C4H10, with 1 repeat and 0 mistakes."),
    ("CCCC\nC(C)(C)C\nCCCC", "Complete: 2 of 2 isomers of C4H10, with 1 repeat and 0 mistakes."),
    ("CCCC\nC(C)(C)C\nCCC", "Complete: 2 of 2 isomers of C4H10, with 0 repeats and 1 mistake."),
  )
  checked = run_tool("check C4H10", input)
  expect checked.exit_code == 1 and checked.stdout.ends_with("\n{verdict}\n")
}

test "one halogen never stands for another" {
  wanted = each("F", "Cl", "Br", "I")
  written = each("F", "Cl", "Br", "I")
  expected = if written == wanted {
    """
      Line 1: CC{wanted} is isomer 1.

      Complete: 1 of 1 isomer of C2H5{wanted}, with 0 repeats and 0 mistakes.

      """
  } else {
    """
      Line 1: CC{written} is a mistake: it's C2H5{written}, not C2H5{wanted}.

      Missing isomer 1: CC{wanted}

          CH3-CH2-{wanted}

      Incomplete: 0 of 1 isomer of C2H5{wanted}, with 0 repeats and 1 mistake.

      """
  }

  expect run_tool("check C2H5{wanted}", "CC{written}")
    == if written == wanted { passed(expected) } else { failed(expected) }
}

test "a line of stray bytes is a mistake, and can't reach the terminal" {
  checked = run_tool("check CH4", ['C', 0x1b, 0xff, '\n', 'C'])
  expect checked.stdout.ends_with("1 of 1 isomer of CH4, with 0 repeats and 1 mistake.\n")
  expect not checked.stdout.has(0x1b)
}

test "a set that can't be read gets no verdict" {
  expect run_tool("check C4H10 lost") == refused(["\"lost\": no such file or folder"])
}

test "a bad formula is refused, with the reason" {
  reason = "it would need a ring or a multiple bond. Did you mean C4H10?"
  expect run_tool("count C4H8") == refused(["can't use that formula: {reason}"])
}

test "a command without its operand exits with 2" {
  expect run_tool(each("count", "name")).exit_code == 2
}

test "--help prints the usage" { expect run_tool("--help").stdout.contains("usage") }
