// These tests run the real main on a simulated machine.
import server/scenarios { CommandResult, run_command }
import /test/model { formula_of, other_atoms }
import /test/report_model { SetLine, expected_check }

with scenarios

// Runs a test's only command. `stet test --thorough` damages the inputs of just a test's first
// machine, so a test with several commands has to run them all inside one `with_tool`.
pub fn run_tool(arguments: Str, input: [u8] = [], files: [(Str, [u8])] = []) -> CommandResult {
  var ended = CommandResult {}
  with_tool(files, () => { ended = run_command(arguments, input) })
  ended
}

pub fn with_tool(files: [(Str, [u8])] = [], scene: fn()) {
  scenarios.run(main, autostart: false, files: files, scene)
}

// The three ways for a command to end.
pub fn passed(stdout: Str) -> CommandResult { CommandResult { stdout } }
pub fn failed(stdout: Str) -> CommandResult { CommandResult { exit_code: 1, stdout } }

pub fn refused(messages: [Text]) -> CommandResult {
  CommandResult { exit_code: 2, stderr: messages.map(message => "isomers: {message}\n").join("") }
}

test "count prints the number of isomers" {
  (formula, count) = each(("C6H14", 5), ("C4H9OH", 7))
  expect run_tool("count {formula}") == passed("{count}\n")
}

test "count --only prints the number of that kind" {
  (arguments, count) = each(
    ("--only alcohols C5H12O", 8),
    ("--only ethers C6H14O", 15),
    ("C4H9OH --only=ethers", 3),
    ("--only ethers --only alcohols C4H10O", 4),
  )
  expect run_tool("count {arguments}") == passed("{count}\n")
}

test "draw numbers and draws every isomer" {
  expected = """
    C4H10 has 2 isomers.

    Isomer 1: CCCC

        CH3-CH2-CH2-CH3

    Isomer 2: CC(C)C

        CH3-CH--CH3
            |
            CH3

    """
  expect run_tool("draw C4H10") == passed(expected)
}

test "check passes a set with every isomer once" {
  expected = """
    Line 1: CC(C)C is isomer 2.
    Line 2: CCCC is isomer 1.

    Complete: 2 of 2 isomers of C4H10, with 0 repeats and 0 mistakes.

    """
  (command, input) = each(
    ("check C4H10 butanes", ""),
    ("check C4H10", "\u{feff}CC(C)C\r\nCCCC"),
    // These were pasted from a web page, and joined from two files with byte-order marks.
    ("check C4H10", "CC(C)C\u{a0}\nCCCC\u{a0}# n\n\u{a0}"),
    ("check C4H10", "\u{feff}CC(C)C\r\n\u{feff}CCCC\r\n"),
  )
  expect run_tool(command, input, files: [("butanes", "CC(C)C\nCCCC\n")]) == passed(expected)
}

test "a note ends at a carriage return, and hides nothing after it" {
  expected = """
    Line 1: CCC is isomer 1.
    Line 2: C(C)C is a repeat of isomer 1, from line 1.
    Line 3: CCO is a mistake: it's C2H6O, not C3H8.

    Complete: 1 of 1 isomer of C3H8, with 1 repeat and 1 mistake.

    """
  expect run_tool("check C3H8", "CCC # figure 1\rC(C)C # figure 2\nCCO\r") == failed(expected)
}

test "a note ends at a page break, and hides nothing after it" {
  expected = """
    Line 1: CCCC is isomer 1.
    Line 2: CC(C)C is isomer 2.
    Line 3: CCCC is a repeat of isomer 1, from line 1.

    Complete: 2 of 2 isomers of C4H10, with 1 repeat and 0 mistakes.

    """
  expect run_tool("check C4H10", "CCCC\nCC(C)C # end\u{c}CCCC\n") == failed(expected)
}

test "a page break at either end of a line adds no line" {
  input = """
    # page 1
    \u{c}CCCCCl: 1-chlorobutane\u{c}CCC(Cl)C\u{c}\u{20}
    \u{c}
    CC(C)CCl\u{c}\u{c}CC(C)(C)Cl
    \u{c}
    """
  expected = """
    Line 2: CCCCCl is isomer 1.
    Line 3: CCC(Cl)C is isomer 2.
    Line 5: CC(C)CCl is isomer 3.
    Line 6: CC(C)(C)Cl is isomer 4.

    Complete: 4 of 4 isomers of C4H9Cl, with 0 repeats and 0 mistakes.

    """
  expect run_tool("check C4H9Cl", input) == passed(expected)
}

test "check names repeats and mistakes, and draws what's missing" {
  input = "# Propanols\nCCCO\n\nHOCH2CH2CH3  # figure 2\nCCO\nCC(=O)C\nCOCC\n"
  expected = """
    Line 2: CCCO is isomer 1.
    Line 4: HOCH2CH2CH3 is a repeat of isomer 1, from line 2.
    Line 5: CCO is a mistake: it's C2H6O, not C3H8O.
    Line 6: CC(=O)C is a mistake: at character 4, only single bonds are allowed.
    Line 7: COCC is isomer 3.

    Missing isomer 2: CC(O)C

        CH3-CH-CH3
            |
            OH

    Incomplete: 2 of 3 isomers of C3H8O, with 1 repeat and 2 mistakes.

    """
  expect run_tool("check C3H8O", input) == failed(expected)
}

test "check draws every isomer that's missing" {
  expected = """
    Line 1: CCCCC is isomer 1.

    Missing isomer 2: CCC(C)C

        CH3-CH2-CH--CH3
                |
                CH3

    Missing isomer 3: CC(C)(C)C

            CH3
            |
        CH3-C---CH3
            |
            CH3

    Incomplete: 1 of 3 isomers of C5H12, with 0 repeats and 0 mistakes.

    """
  expect run_tool("check C5H12", "CCCCC") == failed(expected)
}

test "name prints each structure's name on a line" {
  expect run_tool("name CH4 '(CH3)2CHCH2OH' ' CH₃–O–C₂H₅\u{200b}' C")
    == passed("methane\n2-methylpropan-1-ol\nmethoxyethane\nmethane\n")
}

test "name prints no name if a structure has none, and says why" {
  too_long = "C".repeat(17)
  (structure, message): (Text, Text) = each(
    ("OCCO", "can't name OCCO: it has more than one atom of oxygen or a halogen"),
    ("ClCO", "can't name ClCO: it has more than one atom of oxygen or a halogen"),
    ("H-H", "can't name H-H: it has no carbon"),
    ("O", "can't name O: it has no carbon"),
    (too_long, "can't name {too_long}: it has more than 16 carbons"),
    ("C=C", "C=C is a mistake: at character 2, only single bonds are allowed"),
    ("-CH3", "-CH3 is a mistake: at character 1, expected an element, such as C, O or Cl"),
    ("C:x", "C:x is a mistake: at character 2, expected an element, such as C, O or Cl"),
    ("", " is a mistake: at character 1, expected an element, such as C, O or Cl"),
  )
  (arguments, times) = each(("CCCC '{structure}' CC", 1), ("'{structure}' CC '{structure}'", 2))
  expect run_tool("name {arguments}") == refused(List.filled(times, message))
}

test "draw --names puts the name in each heading" {
  expected = """
    C3H8O has 3 isomers.

    Isomer 1 (propan-1-ol): CCCO

        CH3-CH2-CH2-OH

    Isomer 2 (propan-2-ol): CC(O)C

        CH3-CH-CH3
            |
            OH

    Isomer 3 (methoxyethane): CCOC

        CH3-CH2-O-CH3

    """
  expect run_tool(each("draw --names C3H8O", "draw C3H8O --names")) == passed(expected)
}

test "check --names puts the name after every isomer's number" {
  expected = """
    Line 1: CC(C)C is isomer 2 (2-methylpropane).
    Line 2: C(CH3)3H is a repeat of isomer 2 (2-methylpropane), from line 1.
    Line 3: CCC is a mistake: it's C3H8, not C4H10.

    Missing isomer 1 (butane): CCCC

        CH3-CH2-CH2-CH3

    Incomplete: 1 of 2 isomers of C4H10, with 1 repeat and 1 mistake.

    """
  expect run_tool("check --names C4H10", "CC(C)C\nC(CH3)3H\nCCC") == failed(expected)
}

test "draw --only draws just that kind, and each keeps its number" {
  alcohols = """
    C3H8O has 2 alcohols.

    Isomer 1 (propan-1-ol): CCCO

        CH3-CH2-CH2-OH

    Isomer 2 (propan-2-ol): CC(O)C

        CH3-CH-CH3
            |
            OH

    """
  expect run_tool("draw --only alcohols --names C3H8O") == passed(alcohols)
}

test "draw --only counts a lone ether in the singular" {
  expect run_tool("draw --only ethers C2H6O")
    == passed("C2H6O has 1 ether.\n\nIsomer 2: COC\n\n    CH3-O-CH3\n")
}

test "check --only passes a set with every isomer of that kind" {
  expected = """
    Line 1: (CH3)3COH is isomer 4.
    Line 2: OCCCC is isomer 1.
    Line 3: CH3CH(OH)C2H5 is isomer 2.
    Line 4: (CH3)2CHCH2OH is isomer 3.

    Complete: 4 of 4 alcohols of C4H10O, with 0 repeats and 0 mistakes.

    """
  set = "(CH3)3COH\nOCCCC\nCH3CH(OH)C2H5\n(CH3)2CHCH2OH\n"
  expect run_tool("check --only alcohols C4H10O set.txt", files: [("set.txt", set)])
    == passed(expected)
}

test "an ether among the alcohols is a mistake each time it comes" {
  input = """
    CCCCO: 1-butanol
    CC(O)CC: butan-1-ol
    CCOCC: diethyl ether
    C2H5OC2H5
    COCC
    OC(C)CC
    CC(C)CO

    """
  expected = """
    Line 1: CCCCO is isomer 1.
    Line 2: CC(O)CC is isomer 2.
    Line 2: the caption should be butan-2-ol, not butan-1-ol, which is isomer 1.
    Line 3: CCOCC is a mistake: it's an ether, not an alcohol.
    Line 4: C2H5OC2H5 is a mistake: it's an ether, not an alcohol.
    Line 5: COCC is a mistake: it's C3H8O, not C4H10O.
    Line 6: OC(C)CC is a repeat of isomer 2, from line 2.
    Line 7: CC(C)CO is isomer 3.

    Missing isomer 4: CC(C)(O)C

            OH
            |
        CH3-C---CH3
            |
            CH3

    Incomplete: 3 of 4 alcohols of C4H10O, with 1 repeat, 3 mistakes and 1 wrong caption.

    """
  expect run_tool("check --only alcohols C4H10O", input) == failed(expected)
}

test "with --only, a wrong caption is still traced to the other kind" {
  expected = """
    Line 1: COCC is isomer 3 (methoxyethane).
    Line 1: the caption should be methoxyethane, not 2-propanol, which is isomer 2.
    Line 2: CC(O)C is a mistake: it's an alcohol, not an ether.

    Complete: 1 of 1 ether of C3H8O, with 0 repeats, 1 mistake and 1 wrong caption.

    """
  expect run_tool("check --only ethers --names C3H8O", "COCC: 2-propanol\nCC(O)C: x")
    == failed(expected)
}

// What the model expects of check, given what draw prints. This has to run inside `with_tool`.
fn modeled_check(formula: Str, lines: [SetLine], noun: Str = "isomer") -> CommandResult {
  expected = expected_check(formula, run_command("draw {formula}").stdout, lines, noun)
  CommandResult { exit_code: expected.exit_code, stdout: expected.report }
}

test "check prints just what the models expect" (lines: List<SetLine>) {
  with_tool(() => {
    for formula in ["C2H5I", "C3H8O", "C4H10O"] {
      expect run_command("check {formula}", lines.map(line => line.text).join("\n"))
        == modeled_check(formula, lines)
    }
  })
}

test "check --only prints just what the models expect" (lines: List<SetLine>) {
  input = lines.map(line => line.text).join("\n")
  with_tool(() => {
    for formula in ["C3H8O", "C4H10O"] {
      for noun in ["alcohol", "ether"] {
        expect run_command("check --only {noun}s {formula}", input)
          == modeled_check(formula, lines, noun)
      }
    }
  })
}

const line_endings: List<Text> = ["\n", "\r\n", "\r", "\u{b}", "\u{85}", "\u{2028}", "\u{2029}"]

test "every line is checked, however the lines end" (lines: List<SetLine>) {
  with_tool(() => {
    expected = modeled_check("C3H8O", lines)
    for ending in line_endings {
      for note in ["", " # figure"] {
        input = lines.map(line => "{line.text}{note}{ending}").join("")
        expect run_command("check C3H8O", input) == expected
      }
    }
  })
}

table PagePiece | text: Str   | is_visible: Bool {
  structure     | "CC"        | true
  caption       | ": ethane"  | true
  note          | " # figure" | true
  page_break    | "\u{c}"     | false
  space         | " \u{a0}"   | false
  mark          | "\u{feff}"  | false
}

// Spells out what each page break stands for: the end of a line if it has something visible on both
// sides, and otherwise a space.
fn without_page_breaks(line: [PagePiece]) -> Text {
  var text = "", start = 0
  for at, piece in line {
    if piece is not :page_break {
      text.add(piece.text)
    } else if line[start..at].any(p => p.is_visible) and line[at..].any(p => p.is_visible) {
      text.add("\n")
      start = at
    } else {
      text.add(" ")
    }
  }

  text
}

test "every line is checked under its number, wherever the pages break" {
  var lines: List<List<PagePiece>> = [[]]
  for _ in 0..5 {
    lines = [[]] + lines.flat_map(line => PagePiece.all.map(piece => line + [piece]))
  }

  ending = each(line_endings)
  input = lines.map(line => line.map(piece => piece.text).join("")).join(ending)
  spelled_out = lines.map(line => without_page_breaks(line)).join("\n")
  with_tool(() => {
    expect run_command("check C2H6", input) == run_command("check C2H6", spelled_out)
  })
}

test "an empty set is missing all that draw prints" {
  formula = formula_of(7, each(other_atoms))
  with_tool(() => {
    expect run_command("check {formula}", "") == modeled_check(formula, [])
  })
}

test "a set passes only if it's complete and has nothing extra" {
  (input, verdict) = each(
    ("", "Incomplete: 0 of 2 isomers of C4H10, with 0 repeats and 0 mistakes."),
    ("CCCC\nC(C)CC", "Incomplete: 1 of 2 isomers of C4H10, with 1 repeat and 0 mistakes."),
    ("CCCC\nC(C)(C)C\nCCCC", "Complete: 2 of 2 isomers of C4H10, with 1 repeat and 0 mistakes."),
    ("CCCC\nC(C)(C)C\nCCC", "Complete: 2 of 2 isomers of C4H10, with 0 repeats and 1 mistake."),
  )
  checked = run_tool("check C4H10", input)
  expect checked.exit_code == 1 and checked.stdout.ends_with("\n{verdict}\n")
}

test "one halogen never stands for another" {
  wanted = each("F", "Cl", "Br", "I")
  written = each("F", "Cl", "Br", "I")
  expected = if written == wanted {
    """
      Line 1: CC{wanted} is isomer 1.

      Complete: 1 of 1 isomer of C2H5{wanted}, with 0 repeats and 0 mistakes.

      """
  } else {
    """
      Line 1: CC{written} is a mistake: it's C2H5{written}, not C2H5{wanted}.

      Missing isomer 1: CC{wanted}

          CH3-CH2-{wanted}

      Incomplete: 0 of 1 isomer of C2H5{wanted}, with 0 repeats and 1 mistake.

      """
  }

  expect run_tool("check C2H5{wanted}", "CC{written}")
    == if written == wanted { passed(expected) } else { failed(expected) }
}

test "a line of stray bytes is a mistake, and can't reach the terminal" {
  checked = run_tool("check CH4", ['C', 0x1b, 0xff, '\n', 'C'])
  expect checked.stdout.ends_with("1 of 1 isomer of CH4, with 0 repeats and 1 mistake.\n")
  expect not checked.stdout.has(0x1b)
}

test "a set that can't be read gets no verdict" {
  expect run_tool("check C4H10 lost") == refused(["\"lost\": no such file or folder"])
}

test "a bad formula is refused, with the reason" {
  reason = "it would need a ring or a multiple bond. Did you mean C4H10?"
  expect run_tool("count C4H8") == refused(["can't use that formula: {reason}"])
}

test "a command without its operand exits with 2" {
  expect run_tool(each("count", "name")).exit_code == 2
}

test "--help prints the usage" { expect run_tool("--help").stdout.contains("usage") }

test "a formula with none of the kind is refused, and the kind is named" {
  command = each("count", "draw", "check")
  (formula, kind) =
    each(("CH4O", "ethers"), ("C4H10", "alcohols"), ("C4H10", "ethers"), ("C4H9Cl", "alcohols"))
  expect run_tool("{command} --only {kind} {formula}", "CO") == refused(["{formula} has no {kind}"])
}

test "any other word after --only is refused" {
  command = each("count", "draw", "check")
  word = each("alcohol", "ether", "Alcohols", "alkanes", "isomers", "alcohols,ethers", "''", "")
  with_tool(() => {
    after = run_command("{command} C4H10O --only {word}")
    expect after.exit_code == 2 and after.stdout.is_empty()
    expect after.stderr.contains("--only")

    expect run_command("{command} C4H10O --only={word} --only ethers")
      is CommandResult { exit_code: 2, .. }

    // With no word, --only takes the formula, so the message is that there's no formula.
    before = run_command("{command} --only {word} C4H10O")
    expect before.exit_code == 2 and before.stdout.is_empty()
  })
}
