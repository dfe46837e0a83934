// What check says about a set's captions.
import server/scenarios { run_command }
import /src/main { failed, passed, run_tool, with_tool }
import /test/report_model { SetLine, counted }

with scenarios

test "right captions add nothing to the report" {
  input = """
    # the alcohols: four of them
    CCCCO: 1-Butanol
    CH3CH2CHOHCH3 : butan–2–ol # figure 2
    (CH3)2CHCH2OH:2-Methyl-1-propanol
    (CH3)3COH: 2-METHYLPROPAN-2-OL

    CCCOC: 1-methoxypropane
    CC(C)OC:
    C2H5OC2H5 # caption: ether
    """
  expected = """
    Line 2: CCCCO is isomer 1.
    Line 3: CH3CH2CHOHCH3 is isomer 2.
    Line 4: (CH3)2CHCH2OH is isomer 3.
    Line 5: (CH3)3COH is isomer 4.
    Line 7: CCCOC is isomer 5.
    Line 8: CC(C)OC is isomer 6.
    Line 9: C2H5OC2H5 is isomer 7.

    Complete: 7 of 7 isomers of C4H10O, with 0 repeats and 0 mistakes.

    """
  expect run_tool("check C4H10O", input) == passed(expected)
}

test "captions are checked on repeats, but not on mistakes" {
  input = """
    CCCCCl: 1-chlorobutane
    ClCCCC: 4-chlorobutane
    CC(Cl)CC
    CCCCl: 2-chlorobutane
    (CH3)3CCl: 2-chloro-2-methylpropane
    """
  expected = """
    Line 1: CCCCCl is isomer 1 (1-chlorobutane).
    Line 2: ClCCCC is a repeat of isomer 1 (1-chlorobutane), from line 1.
    Line 2: the caption should be 1-chlorobutane, not 4-chlorobutane.
    Line 3: CC(Cl)CC is isomer 2 (2-chlorobutane).
    Line 4: CCCCl is a mistake: it's C3H7Cl, not C4H9Cl.
    Line 5: (CH3)3CCl is isomer 4 (2-chloro-2-methylpropane).

    Missing isomer 3 (1-chloro-2-methylpropane): CC(C)CCl

        CH3-CH--CH2-Cl
            |
            CH3

    Incomplete: 3 of 4 isomers of C4H9Cl, with 1 repeat, 1 mistake and 1 wrong caption.

    """
  expect run_tool("check --names C4H9Cl", input) == failed(expected)
}

test "a wrong caption fails a set that's still complete" {
  expected = """
    Line 1: C is isomer 1.
    Line 1: the caption should be methane, not Marsh\u{fffd}gas.

    Complete: 1 of 1 isomer of CH4, with 0 repeats, 0 mistakes and 1 wrong caption.

    """
  expect run_tool("check CH4", "C: Marsh\u{1b}gas") == failed(expected)
}

test "check says whose name a swapped caption is" {
  input = """
    CCCCC: pentane
    CC(C)CC: 2,2-Dimethylpropane
    C(CH3)4: 2-methylbutane
    """
  expected = """
    Line 1: CCCCC is isomer 1.
    Line 2: CC(C)CC is isomer 2.
    Line 2: the caption should be 2-methylbutane, not 2,2-Dimethylpropane, which is isomer 3.
    Line 3: C(CH3)4 is isomer 3.
    Line 3: the caption should be 2,2-dimethylpropane, not 2-methylbutane, which is isomer 2.

    Complete: 3 of 3 isomers of C5H12, with 0 repeats, 0 mistakes and 2 wrong captions.

    """
  expect run_tool("check C5H12", input) == failed(expected)
}

test "a common name is no isomer's caption" {
  input = """
    CC(C)C: isobutane
    C(C)(C)C: Butane
    """
  expected = """
    Line 1: CC(C)C is isomer 2 (2-methylpropane).
    Line 1: the caption should be 2-methylpropane, not isobutane.
    Line 2: C(C)(C)C is a repeat of isomer 2 (2-methylpropane), from line 1.
    Line 2: the caption should be 2-methylpropane, not Butane, which is isomer 1.

    Missing isomer 1 (butane): CCCC

        CH3-CH2-CH2-CH3

    Incomplete: 1 of 2 isomers of C4H10, with 1 repeat, 0 mistakes and 2 wrong captions.

    """
  expect run_tool("check --names C4H10", input) == failed(expected)
}

test "a typeset caption is read as it looks, and quoted as it was written" {
  input = """
    CCCCC: pen\u{ad}tane
    CC(C)CC: 2\u{2011}methyl\u{200b}butane
    CC(C)(C)C: 2,2\u{2010}dimethyl\u{ad}propane
    CCC(C)C: 2-methyl butane
    C(CC)CC: 2\u{2011}methylbutane

    """
  expected = """
    Line 1: CCCCC is isomer 1.
    Line 2: CC(C)CC is isomer 2.
    Line 3: CC(C)(C)C is isomer 3.
    Line 4: CCC(C)C is a repeat of isomer 2, from line 2.
    Line 4: the caption should be 2-methylbutane, not 2-methyl butane.
    Line 5: C(CC)CC is a repeat of isomer 1, from line 1.
    Line 5: the caption should be pentane, not 2\u{2011}methylbutane, which is isomer 2.

    Complete: 3 of 3 isomers of C5H12, with 2 repeats, 0 mistakes and 2 wrong captions.

    """
  expect run_tool("check C5H12", input) == failed(expected)
}

test "a wrong caption is traced despite its invisible marks" {
  expect run_tool("check C4H10", "CC(C)C: bu\u{ad}ta\u{200b}ne").stdout
    .contains("should be 2-methylpropane, not bu\u{ad}ta\u{200b}ne, which is isomer 1.\n")
}

test "a caption may have the fl ligature, a minus sign or any dash" {
  input = """
    CCCCF: 1-\u{fb02}uorobutane
    CC(F)CC: 2\u{2212}fluorobutane
    CC(C)CF: 1\u{2014}\u{fb02}uoro\u{2012}2\u{2212}Methylpropane
    CC(C)(C)F: 2\u{2212}\u{fb02}uorobutane
    """
  expected = """
    Line 1: CCCCF is isomer 1.
    Line 2: CC(F)CC is isomer 2.
    Line 3: CC(C)CF is isomer 3.
    Line 4: CC(C)(C)F is isomer 4.
    Line 4: the caption should be 2-fluoro-2-methylpropane, not 2\u{2212}\u{fb02}uorobutane, which is isomer 2.

    Complete: 4 of 4 isomers of C4H9F, with 0 repeats, 0 mistakes and 1 wrong caption.

    """
  expect run_tool("check C4H9F", input) == failed(expected)
}

table Caption | text: Str {
  empty       | ""
  propanol    | "1-Propanol"
  isopropanol | "propan–2–ol"
  structure   | "CC(O)C"
  colons      | ":C:"
  hash        | "#C"
}

// Takes out all that the report says about captions.
fn without_captions(report: Str) -> Text {
  lines = report.lines().filter(line => not line.contains(": the caption should be "))
  wrong = report.lines().size - lines.size
  text = lines.map(line => "{line}\n").join("")
  if wrong == 0 { return text }
  text
    .replace(" and {counted(wrong, "wrong caption")}.", ".")
    .replace("repeat, ", "repeat and ")
    .replace("repeats, ", "repeats and ")
}

test "captions change nothing else in a report" (lines: List<(SetLine, Caption)>) {
  bare = lines.map(((line, _)) => line.text).join("\n")
  captioned = lines
    .map(((line, caption)) => if line is :blank { "" } else { "{line.text}:{caption.text}" })
    .join("\n")
  is_any_wrong = lines.any(pair => match pair {
    (_, :empty) | (:propanol | :turned_propanol, :propanol) | (:isopropanol, :isopropanol) => false
    (line, _) => line.formula == "C3H8O"
  })

  with_tool(() => {
    for command in ["check C3H8O", "check --names C3H8O"] {
      expected = run_command(command, bare)
      checked = run_command(command, captioned)
      expect without_captions(checked.stdout) == expected.stdout
      expect (checked.stdout != expected.stdout) == is_any_wrong
      expect checked.exit_code == if is_any_wrong { 1 } else { expected.exit_code }
    }
  })
}

test "a caption inside a note isn't checked" {
  input = "\u{feff}CCCC #1: 2-methylpropane\r# figure 2\u{2028}CC(C)C: #2 butane\r\n"
  expected = """
    Line 1: CCCC is isomer 1.
    Line 3: CC(C)C is isomer 2.

    Complete: 2 of 2 isomers of C4H10, with 0 repeats and 0 mistakes.

    """
  expect run_tool("check C4H10", input) == passed(expected)
}

test "a caption and a structure let off different characters" {
  input = """
    CCC\u{fb02}
    CH3\u{ad}CH2CH2F
    : 1-fluoropropane
    FCCC: 1-\u{fb02}uoro\tpropane
    CH₃CHFCH₃: ₂-fluoropropane
    """
  refusal = "expected an element, such as C, O or Cl"
  expected = """
    Line 1: CCC\u{fb02} is a mistake: at character 4, {refusal}.
    Line 2: CH3\u{ad}CH2CH2F is a mistake: at character 4, {refusal}.
    Line 3: : 1-fluoropropane is a mistake: at character 1, {refusal}.
    Line 4: FCCC is isomer 1.
    Line 4: the caption should be 1-fluoropropane, not 1-\u{fb02}uoro\u{fffd}propane.
    Line 5: CH₃CHFCH₃ is isomer 2.
    Line 5: the caption should be 2-fluoropropane, not ₂-fluoropropane.

    Complete: 2 of 2 isomers of C3H7F, with 0 repeats, 3 mistakes and 2 wrong captions.

    """
  expect run_tool("check C3H7F", input) == failed(expected)
}
