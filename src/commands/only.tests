// How --only narrows count, draw and check to the alcohols or the ethers.
import server/scenarios { CommandResult, run_command }
import /src/main { failed, modeled_check, passed, refused, run_tool, with_tool }
import /test/report_model { SetLine }

with scenarios

test "count --only prints the number of that kind" {
  (arguments, count) = each(
    ("--only alcohols C5H12O", 8),
    ("--only ethers C6H14O", 15),
    ("C4H9OH --only=ethers", 3),
    ("--only ethers --only alcohols C4H10O", 4),
    ("--only alcohols C₄H₉OH --only ethers", 3),
  )
  expect run_tool("count {arguments}") == passed("{count}\n")
}

test "draw --only draws just that kind, and each keeps its number" {
  alcohols = """
    C3H8O has 2 alcohols.

    Isomer 1 (propan-1-ol): CCCO

        CH3-CH2-CH2-OH

    Isomer 2 (propan-2-ol): CC(O)C

        CH3-CH-CH3
            |
            OH

    """
  expect run_tool("draw --only alcohols --names C3H8O") == passed(alcohols)
}

test "draw --only counts a lone ether in the singular" {
  expect run_tool("draw --only ethers C2H6O")
    == passed("C2H6O has 1 ether.\n\nIsomer 2: COC\n\n    CH3-O-CH3\n")
}

test "check --only passes a set with every isomer of that kind" {
  expected = """
    Line 1: (CH3)3COH is isomer 4.
    Line 2: OCCCC is isomer 1.
    Line 3: CH3CH(OH)C2H5 is isomer 2.
    Line 4: (CH3)2CHCH2OH is isomer 3.

    Complete: 4 of 4 alcohols of C4H10O, with 0 repeats and 0 mistakes.

    """
  set = "(CH3)3COH\nOCCCC\nCH3CH(OH)C2H5\n(CH3)2CHCH2OH\n"
  expect run_tool("check --only alcohols C4H10O set.txt", files: [("set.txt", set)])
    == passed(expected)
}

test "an ether among the alcohols is a mistake each time it comes" {
  input = """
    CCCCO: 1-butanol
    CC(O)CC: butan-1-ol
    CCOCC: diethyl ether
    C2H5OC2H5
    COCC
    OC(C)CC
    CC(C)CO

    """
  expected = """
    Line 1: CCCCO is isomer 1.
    Line 2: CC(O)CC is isomer 2.
    Line 2: the caption should be butan-2-ol, not butan-1-ol, which is isomer 1.
    Line 3: CCOCC is a mistake: it's an ether, not an alcohol.
    Line 4: C2H5OC2H5 is a mistake: it's an ether, not an alcohol.
    Line 5: COCC is a mistake: it's C3H8O, not C4H10O.
    Line 6: OC(C)CC is a repeat of isomer 2, from line 2.
    Line 7: CC(C)CO is isomer 3.

    Missing isomer 4: CC(C)(O)C

            OH
            |
        CH3-C---CH3
            |
            CH3

    Incomplete: 3 of 4 alcohols of C4H10O, with 1 repeat, 3 mistakes and 1 wrong caption.

    """
  expect run_tool("check --only alcohols C4H10O", input) == failed(expected)
}

test "with --only, a wrong caption is still traced to the other kind" {
  expected = """
    Line 1: COCC is isomer 3 (methoxyethane).
    Line 1: the caption should be methoxyethane, not 2-propanol, which is isomer 2.
    Line 2: CC(O)C is a mistake: it's an alcohol, not an ether.

    Complete: 1 of 1 ether of C3H8O, with 0 repeats, 1 mistake and 1 wrong caption.

    """
  expect run_tool("check --only ethers --names C3H8O", "COCC: 2-propanol\nCC(O)C: x")
    == failed(expected)
}

test "check --only prints just what the models expect" (lines: List<SetLine>) {
  input = lines.map(line => line.text).join("\n")
  with_tool(() => {
    for formula in ["C3H8O", "C4H10O"] {
      for noun in ["alcohol", "ether"] {
        expect run_command("check --only {noun}s {formula}", input)
          == modeled_check(formula, lines, noun)
      }
    }
  })
}

test "a formula with none of the kind is refused, and the kind is named" {
  command = each("count", "draw", "check")
  (formula, kind) =
    each(("CH4O", "ethers"), ("C4H10", "alcohols"), ("C4H10", "ethers"), ("C4H9Cl", "alcohols"))
  expect run_tool("{command} --only {kind} {formula}", "CO") == refused(["{formula} has no {kind}"])
}

test "any other word after --only is refused" {
  command = each("count", "draw", "check")
  word = each("alcohol", "ether", "Alcohols", "alkanes", "isomers", "alcohols,ethers", "''", "")
  with_tool(() => {
    after = run_command("{command} C4H10O --only {word}")
    expect after.exit_code == 2 and after.stdout.is_empty()
    expect after.stderr.contains("--only")

    expect run_command("{command} C4H10O --only={word} --only ethers")
      is CommandResult { exit_code: 2, .. }

    // With no word, --only takes the formula, so the message is that there's no formula.
    before = run_command("{command} --only {word} C4H10O")
    expect before.exit_code == 2 and before.stdout.is_empty()
  })
}

test "the ethers are drawn under the numbers that follow the alcohols'" {
  expected = """
    C4H10O has 3 ethers.

    Isomer 5: CCCOC

        CH3-CH2-CH2-O-CH3

    Isomer 6: CC(OC)C

        CH3-CH--CH3
            |
            O
            |
            CH3

    Isomer 7: CCOCC

        CH3-CH2-O-CH2-CH3

    """
  expect run_tool("draw --only ethers C4H10O") == passed(expected)
}
