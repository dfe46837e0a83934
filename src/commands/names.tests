// The name command, and --names.
import server/scenarios
import /src/main { failed, passed, refused, run_tool }

with scenarios

test "name prints each structure's name on a line" {
  expect run_tool("name CH4 '(CH3)2CHCH2OH' ' CH₃–O–C₂H₅\u{200b}' C")
    == passed("methane\n2-methylpropan-1-ol\nmethoxyethane\nmethane\n")
}

test "name prints no name if a structure has none, and says why" {
  too_long = "C".repeat(17)
  (structure, message): (Text, Text) = each(
    ("OCCO", "can't name OCCO: it has more than one atom of oxygen or a halogen"),
    ("ClCO", "can't name ClCO: it has more than one atom of oxygen or a halogen"),
    ("H-H", "can't name H-H: it has no carbon"),
    ("O", "can't name O: it has no carbon"),
    (too_long, "can't name {too_long}: it has more than 16 carbons"),
    ("CH3(CH2)15CH3", "can't name CH3(CH2)15CH3: it has more than 16 carbons"),
    ("C=C", "C=C is a mistake: at character 2, only single bonds are allowed"),
    ("-CH3", "-CH3 is a mistake: at character 1, expected an element, such as C, O or Cl"),
    ("C:x", "C:x is a mistake: at character 2, expected an element, such as C, O or Cl"),
    ("", " is a mistake: at character 1, expected an element, such as C, O or Cl"),
  )
  (arguments, times) = each(("CCCC '{structure}' CC", 1), ("'{structure}' CC '{structure}'", 2))
  expect run_tool("name {arguments}") == refused(List.filled(times, message))
}

test "draw --names puts the name in each heading" {
  expected = """
    C3H8O has 3 isomers.

    Isomer 1 (propan-1-ol): CCCO

        CH3-CH2-CH2-OH

    Isomer 2 (propan-2-ol): CC(O)C

        CH3-CH-CH3
            |
            OH

    Isomer 3 (methoxyethane): CCOC

        CH3-CH2-O-CH3

    """
  expect run_tool(each("draw --names C3H8O", "draw C3H8O --names")) == passed(expected)
}

test "check --names puts the name after every isomer's number" {
  expected = """
    Line 1: CC(C)C is isomer 2 (2-methylpropane).
    Line 2: C(CH3)3H is a repeat of isomer 2 (2-methylpropane), from line 1.
    Line 3: CCC is a mistake: it's C3H8, not C4H10.

    Missing isomer 1 (butane): CCCC

        CH3-CH2-CH2-CH3

    Incomplete: 1 of 2 isomers of C4H10, with 1 repeat and 1 mistake.

    """
  expect run_tool("check --names C4H10", "CC(C)C\nC(CH3)3H\nCCC") == failed(expected)
}
