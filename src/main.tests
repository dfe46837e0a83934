// These tests run the real main on a simulated machine.
import server/scenarios { CommandResult, run_command, write_file }
import /test/model { formula_of, other_atoms }
import /test/report_model { Expected, SetLine, counted, expected_check }

fn with_tool(scene: fn()) {
  scenarios.run(main, autostart: false, files: [("butanes", "CC(C)C\nCCCC\n")], scene)
}

test "count prints the number of isomers" with scenarios {
  with_tool(() => {
    expect run_command("count C6H14") == CommandResult { stdout: "5\n" }
    expect run_command("count C4H9OH") == CommandResult { stdout: "7\n" }
  })
}

test "count --only prints the number of that kind" with scenarios {
  with_tool(() => {
    expect run_command("count --only alcohols C5H12O") == CommandResult { stdout: "8\n" }
    expect run_command("count --only ethers C6H14O") == CommandResult { stdout: "15\n" }
    expect run_command("count C4H9OH --only=ethers") == CommandResult { stdout: "3\n" }
    expect run_command("count --only ethers --only alcohols C4H10O")
      == CommandResult { stdout: "4\n" }
  })
}

test "draw numbers and draws every isomer" with scenarios {
  expected = """
    C4H10 has 2 isomers.

    Isomer 1: CCCC

        CH3-CH2-CH2-CH3

    Isomer 2: CC(C)C

        CH3-CH--CH3
            |
            CH3

    """
  with_tool(() => {
    expect run_command("draw C4H10") == CommandResult { stdout: expected }
  })
}

test "check passes a set with every isomer once" with scenarios {
  expected = """
    Line 1: CC(C)C is isomer 2.
    Line 2: CCCC is isomer 1.

    Complete: 2 of 2 isomers of C4H10, with 0 repeats and 0 mistakes.

    """
  with_tool(() => {
    expect run_command("check C4H10 butanes") == CommandResult { stdout: expected }
    expect run_command("check C4H10", input: "\u{feff}CC(C)C\r\nCCCC")
      == CommandResult { stdout: expected }

    // These were pasted from a web page, and joined from two files with byte-order marks.
    for input in ["CC(C)C\u{a0}\nCCCC\u{a0}# n\n\u{a0}", "\u{feff}CC(C)C\r\n\u{feff}CCCC\r\n"] {
      expect run_command("check C4H10", input: input) == CommandResult { stdout: expected }
    }
  })
}

test "a note ends at a carriage return, and hides nothing after it" with scenarios {
  expected = """
    Line 1: CCC is isomer 1.
    Line 2: C(C)C is a repeat of isomer 1, from line 1.
    Line 3: CCO is a mistake: it's C2H6O, not C3H8.

    Complete: 1 of 1 isomer of C3H8, with 1 repeat and 1 mistake.

    """
  with_tool(() => {
    expect run_command("check C3H8", input: "CCC # figure 1\rC(C)C # figure 2\nCCO\r")
      == CommandResult { exit_code: 1, stdout: expected }
  })
}

test "a note ends at a page break, and hides nothing after it" with scenarios {
  expected = """
    Line 1: CCCC is isomer 1.
    Line 2: CC(C)C is isomer 2.
    Line 3: CCCC is a repeat of isomer 1, from line 1.

    Complete: 2 of 2 isomers of C4H10, with 1 repeat and 0 mistakes.

    """
  with_tool(() => {
    expect run_command("check C4H10", input: "CCCC\nCC(C)C # end\u{c}CCCC\n")
      == CommandResult { exit_code: 1, stdout: expected }
  })
}

test "a page break at either end of a line adds no line" with scenarios {
  input = """
    # page 1
    \u{c}CCCCCl: 1-chlorobutane\u{c}CCC(Cl)C\u{c}\u{20}
    \u{c}
    CC(C)CCl\u{c}\u{c}CC(C)(C)Cl
    \u{c}
    """
  expected = """
    Line 2: CCCCCl is isomer 1.
    Line 3: CCC(Cl)C is isomer 2.
    Line 5: CC(C)CCl is isomer 3.
    Line 6: CC(C)(C)Cl is isomer 4.

    Complete: 4 of 4 isomers of C4H9Cl, with 0 repeats and 0 mistakes.

    """
  with_tool(() => {
    expect run_command("check C4H9Cl", input: input) == CommandResult { stdout: expected }
  })
}

test "check names repeats and mistakes, and draws what's missing" with scenarios {
  input = "# Propanols\nCCCO\n\nHOCH2CH2CH3  # figure 2\nCCO\nCC(=O)C\nCOCC\n"
  expected = """
    Line 2: CCCO is isomer 1.
    Line 4: HOCH2CH2CH3 is a repeat of isomer 1, from line 2.
    Line 5: CCO is a mistake: it's C2H6O, not C3H8O.
    Line 6: CC(=O)C is a mistake: at character 4, only single bonds are allowed.
    Line 7: COCC is isomer 3.

    Missing isomer 2: CC(O)C

        CH3-CH-CH3
            |
            OH

    Incomplete: 2 of 3 isomers of C3H8O, with 1 repeat and 2 mistakes.

    """
  with_tool(() => {
    expect run_command("check C3H8O", input: input)
      == CommandResult { exit_code: 1, stdout: expected }
  })
}

test "check draws every isomer that's missing" with scenarios {
  expected = """
    Line 1: CCCCC is isomer 1.

    Missing isomer 2: CCC(C)C

        CH3-CH2-CH--CH3
                |
                CH3

    Missing isomer 3: CC(C)(C)C

            CH3
            |
        CH3-C---CH3
            |
            CH3

    Incomplete: 1 of 3 isomers of C5H12, with 0 repeats and 0 mistakes.

    """
  with_tool(() => {
    expect run_command("check C5H12", input: "CCCCC")
      == CommandResult { exit_code: 1, stdout: expected }
  })
}

test "a ring doesn't complete a set of chains" with scenarios {
  input = """
    C(C)1CC(C)1
    CC(C)CC
    CC(C)(C)C
    """
  expected = """
    Line 1: C(C)1CC(C)1 is a mistake: at character 5, a number after a bracket needs the hydrogens written.
    Line 2: CC(C)CC is isomer 2.
    Line 3: CC(C)(C)C is isomer 3.

    Missing isomer 1: CCCCC

        CH3-CH2-CH2-CH2-CH3

    Incomplete: 2 of 3 isomers of C5H12, with 0 repeats and 1 mistake.

    """
  with_tool(() => {
    expect run_command("check C5H12", input: input)
      == CommandResult { exit_code: 1, stdout: expected }
  })
}

test "an aldehyde doesn't pass for an alcohol" with scenarios {
  input = """
    OHC-C-C: propan-1-ol
    OHC(C)C
    HOC(C)C
    COCC
    OHC-CH2-CH3
    """
  refusal = "a mistake: at character 1, OHC could be an aldehyde, so write HOC for an alcohol"
  expected = """
    Line 1: OHC-C-C is {refusal}.
    Line 2: OHC(C)C is {refusal}.
    Line 3: HOC(C)C is isomer 2.
    Line 4: COCC is isomer 3.
    Line 5: OHC-CH2-CH3 is a mistake: at character 3, this C has 2 bonds, but must have 4.

    Missing isomer 1: CCCO

        CH3-CH2-CH2-OH

    Incomplete: 2 of 3 isomers of C3H8O, with 0 repeats and 3 mistakes.

    """
  with_tool(() => {
    expect run_command("check C3H8O", input: input)
      == CommandResult { exit_code: 1, stdout: expected }
    expect run_command("name CCO OHC-C")
      == CommandResult { exit_code: 2, stderr: "isomers: OHC-C is {refusal}\n" }
    expect run_command("name HOCC OH-CC CCOH OHCH2CH3 OHC2H5")
      == CommandResult { stdout: "ethanol\n".repeat(5) }
  })
}

test "a number after a bracket is read only where hydrogens are written" with scenarios {
  input = """
    CCCC
    C(C)2C
    CC(C)2
    CH(CH3)3
    CH3(CH2)2CH3
    C(H)3C(H)2C(H)2C(H)3
    """
  expected = """
    Line 1: CCCC is isomer 1.
    Line 2: C(C)2C is a mistake: at character 5, a number after a bracket needs the hydrogens written.
    Line 3: CC(C)2 is a mistake: at character 6, a number after a bracket needs the hydrogens written.
    Line 4: CH(CH3)3 is isomer 2.
    Line 5: CH3(CH2)2CH3 is a repeat of isomer 1, from line 1.
    Line 6: C(H)3C(H)2C(H)2C(H)3 is a repeat of isomer 1, from line 1.

    Complete: 2 of 2 isomers of C4H10, with 2 repeats and 2 mistakes.

    """
  with_tool(() => {
    expect run_command("check C4H10", input: input)
      == CommandResult { exit_code: 1, stdout: expected }
  })
}

test "the H of an OH doesn't change which mistake is reported" with scenarios {
  input = """
    C(C)1CC1OH
    CC(C)2C=COH
    CC(C)2C(C)99OH
    HOC(C)1CC1
    C=C(C)2OH
    OHC(C)2C
    CC=COH
    C(H)3OH
    """
  refusal = "a number after a bracket needs the hydrogens written"
  expected = """
    Line 1: C(C)1CC1OH is a mistake: at character 5, {refusal}.
    Line 2: CC(C)2C=COH is a mistake: at character 6, {refusal}.
    Line 3: CC(C)2C(C)99OH is a mistake: at character 6, {refusal}.
    Line 4: HOC(C)1CC1 is a mistake: at character 7, {refusal}.
    Line 5: C=C(C)2OH is a mistake: at character 7, {refusal}.
    Line 6: OHC(C)2C is a mistake: at character 7, {refusal}.
    Line 7: CC=COH is a mistake: at character 3, only single bonds are allowed.
    Line 8: C(H)3OH is isomer 1.

    Complete: 1 of 1 isomer of CH4O, with 0 repeats and 7 mistakes.

    """
  with_tool(() => {
    expect run_command("check CH4O", input: input)
      == CommandResult { exit_code: 1, stdout: expected }
  })
}

test "check reads branches without their brackets" with scenarios {
  input = """
    Cl(CH2)3CH3
    CH3CHClC2H5
    CH2ClCH(CH3)2
    CH3CCl(CH3)2
    CH3CHC2H5Cl
    CHCl((CH2)2CH3)H
    """
  expected = """
    Line 1: Cl(CH2)3CH3 is isomer 1.
    Line 2: CH3CHClC2H5 is isomer 2.
    Line 3: CH2ClCH(CH3)2 is isomer 3.
    Line 4: CH3CCl(CH3)2 is isomer 4.
    Line 5: CH3CHC2H5Cl is a repeat of isomer 2, from line 2.
    Line 6: CHCl((CH2)2CH3)H is a repeat of isomer 1, from line 1.

    Complete: 4 of 4 isomers of C4H9Cl, with 2 repeats and 0 mistakes.

    """
  with_tool(() => {
    expect run_command("check C4H9Cl", input: input)
      == CommandResult { exit_code: 1, stdout: expected }
  })
}

test "check knows a condensed formula for a repeat" with scenarios {
  input = """
    CCOCC
    (CH3CH2)2O
    (C2H5)2O
    (CH3)(C2H5)CH-OH
    CH3CH(C2H5)OH
    HO(CH2)2C2H5
    CH3CHCH3CH2OH
    CH3COH(CH3)2
    ((CH3)2CH)OCH3
    C2H5CH2OCH3
    ((CH3)2CH)2O
    """
  expected = """
    Line 1: CCOCC is isomer 7.
    Line 2: (CH3CH2)2O is a repeat of isomer 7, from line 1.
    Line 3: (C2H5)2O is a repeat of isomer 7, from line 1.
    Line 4: (CH3)(C2H5)CH-OH is isomer 2.
    Line 5: CH3CH(C2H5)OH is a repeat of isomer 2, from line 4.
    Line 6: HO(CH2)2C2H5 is isomer 1.
    Line 7: CH3CHCH3CH2OH is isomer 3.
    Line 8: CH3COH(CH3)2 is isomer 4.
    Line 9: ((CH3)2CH)OCH3 is isomer 6.
    Line 10: C2H5CH2OCH3 is isomer 5.
    Line 11: ((CH3)2CH)2O is a mistake: it's C6H14O, not C4H10O.

    Complete: 7 of 7 isomers of C4H10O, with 3 repeats and 1 mistake.

    """
  with_tool(() => {
    expect run_command("check C4H10O", input: input)
      == CommandResult { exit_code: 1, stdout: expected }
  })
}

test "check quotes subscripts and en dashes as they were written" with scenarios {
  input = """
    CH₃–(CH₂)₄–CH₃
    (CH₃)₂CH(CH₂)₂CH₃
    (C₂H₅)₂CHCH₃
    (CH₃)₃C–C₂H₅
    (CH₃)₂CHCH(CH₃)₂
    (CH₃)₃C–CH–CH₃
    """
  expected = """
    Line 1: CH₃–(CH₂)₄–CH₃ is isomer 1.
    Line 2: (CH₃)₂CH(CH₂)₂CH₃ is isomer 2.
    Line 3: (C₂H₅)₂CHCH₃ is isomer 3.
    Line 4: (CH₃)₃C–C₂H₅ is isomer 4.
    Line 5: (CH₃)₂CHCH(CH₃)₂ is isomer 5.
    Line 6: (CH₃)₃C–CH–CH₃ is a mistake: at character 9, this C has 3 bonds, but must have 4.

    Complete: 5 of 5 isomers of C6H14, with 0 repeats and 1 mistake.

    """
  with_tool(() => {
    expect run_command("check C₆H₁₄", input: input)
      == CommandResult { exit_code: 1, stdout: expected }
  })
}

test "a typeset dash is a bond, and is quoted as it was written" with scenarios {
  input = """
    CH3\u{2010}CH2\u{2010}O\u{2010}CH2\u{2010}CH3
    H3C\u{2212}O\u{2212}(CH2)2\u{2212}CH3
    (CH₃)₂\u{2014}CH\u{2011}O\u{2012}CH₃
    CH3\u{2212}O\u{2212}CH\u{2212}CH2\u{2212}CH3
    C\u{2014}C\u{2014}O\u{2013}C-C
    """
  written = input.lines()
  expected = """
    Line 1: {written[0]} is isomer 7.
    Line 2: {written[1]} is isomer 5.
    Line 3: {written[2]} is isomer 6.
    Line 4: {written[3]} is a mistake: at character 7, this C has 3 bonds, but must have 4.
    Line 5: {written[4]} is a repeat of isomer 7, from line 1.

    Complete: 3 of 3 ethers of C4H10O, with 1 repeat and 1 mistake.

    """
  with_tool(() => {
    expect run_command("check --only ethers C4H10O", input: input)
      == CommandResult { exit_code: 1, stdout: expected }
    expect run_command("name OH\u{2212}CC CH3\u{2014}O\u{2014}CH3")
      == CommandResult { stdout: "ethanol\nmethoxymethane\n" }
  })
}

test "check says what's wrong with a condensed formula" with scenarios {
  input = """
    C4H9OH
    CH3OC3H7
    C2H5COCH3
    (CH3)3CHOH
    CH3CH2OHCH2CH3
    HO(CH2)3CH2
    CCCCO
    CCC(O)C
    CC(C)CO
    CCCOC
    CC(OC)C
    CCOCC
    """
  expected = """
    Line 1: C4H9OH is a mistake: at character 1, C4H9 could be more than one group.
    Line 2: CH3OC3H7 is a mistake: at character 5, C3H7 could be more than one group.
    Line 3: C2H5COCH3 is a mistake: at character 5, this C has 2 bonds, but must have 4.
    Line 4: (CH3)3CHOH is a mistake: at character 7, this C has 5 bonds, but must have 4.
    Line 5: CH3CH2OHCH2CH3 is a mistake: at character 4, this C has 5 bonds, but must have 4.
    Line 6: HO(CH2)3CH2 is a mistake: at character 9, this C has 3 bonds, but must have 4.
    Line 7: CCCCO is isomer 1.
    Line 8: CCC(O)C is isomer 2.
    Line 9: CC(C)CO is isomer 3.
    Line 10: CCCOC is isomer 5.
    Line 11: CC(OC)C is isomer 6.
    Line 12: CCOCC is isomer 7.

    Missing isomer 4: CC(C)(O)C

            OH
            |
        CH3-C---CH3
            |
            CH3

    Incomplete: 6 of 7 isomers of C4H10O, with 0 repeats and 6 mistakes.

    """
  with_tool(() => {
    expect run_command("check C4H10O", input: input)
      == CommandResult { exit_code: 1, stdout: expected }
  })
}

test "check passes a set that's copied from a textbook" with scenarios {
  input = """
    CH3(CH2)3OH
    CH3CHOHCH2CH3
    (CH3)2CHCH2OH
    (CH3)3COH
    H3C-O-(CH2)2-CH3
    (H3C)2CHOCH3
    C2H5OC2H5
    """
  expected = """
    Line 1: CH3(CH2)3OH is isomer 1.
    Line 2: CH3CHOHCH2CH3 is isomer 2.
    Line 3: (CH3)2CHCH2OH is isomer 3.
    Line 4: (CH3)3COH is isomer 4.
    Line 5: H3C-O-(CH2)2-CH3 is isomer 5.
    Line 6: (H3C)2CHOCH3 is isomer 6.
    Line 7: C2H5OC2H5 is isomer 7.

    Complete: 7 of 7 isomers of C4H10O, with 0 repeats and 0 mistakes.

    """
  with_tool(() => {
    expect run_command("check C4H10O", input: input) == CommandResult { stdout: expected }
  })
}

test "name prints each structure's name on a line" with scenarios {
  with_tool(() => {
    expect run_command("name CH4 '(CH3)2CHCH2OH' ' CH₃–O–C₂H₅\u{200b}' C")
      == CommandResult { stdout: "methane\n2-methylpropan-1-ol\nmethoxyethane\nmethane\n" }
  })
}

test "name prints no name if a structure has none, and says why" with scenarios {
  too_long = "C".repeat(17)
  (structure, message): (Text, Text) = each(
    ("OCCO", "can't name OCCO: it has more than one atom of oxygen or a halogen"),
    ("ClCO", "can't name ClCO: it has more than one atom of oxygen or a halogen"),
    ("H-H", "can't name H-H: it has no carbon"),
    ("O", "can't name O: it has no carbon"),
    (too_long, "can't name {too_long}: it has more than 16 carbons"),
    ("C=C", "C=C is a mistake: at character 2, only single bonds are allowed"),
    ("-CH3", "-CH3 is a mistake: at character 1, expected an element, such as C, O or Cl"),
    ("C:x", "C:x is a mistake: at character 2, expected an element, such as C, O or Cl"),
    ("", " is a mistake: at character 1, expected an element, such as C, O or Cl"),
  )
  with_tool(() => {
    expect run_command("name CCCC '{structure}' CC")
      == CommandResult { exit_code: 2, stderr: "isomers: {message}\n" }
    expect run_command("name '{structure}' CC '{structure}'")
      == CommandResult { exit_code: 2, stderr: "isomers: {message}\n".repeat(2) }
  })
}

test "draw --names puts the name in each heading" with scenarios {
  expected = """
    C3H8O has 3 isomers.

    Isomer 1 (propan-1-ol): CCCO

        CH3-CH2-CH2-OH

    Isomer 2 (propan-2-ol): CC(O)C

        CH3-CH-CH3
            |
            OH

    Isomer 3 (methoxyethane): CCOC

        CH3-CH2-O-CH3

    """
  with_tool(() => {
    expect run_command("draw --names C3H8O") == CommandResult { stdout: expected }
    expect run_command("draw C3H8O --names") == CommandResult { stdout: expected }
  })
}

test "check --names puts the name after every isomer's number" with scenarios {
  expected = """
    Line 1: CC(C)C is isomer 2 (2-methylpropane).
    Line 2: C(CH3)3H is a repeat of isomer 2 (2-methylpropane), from line 1.
    Line 3: CCC is a mistake: it's C3H8, not C4H10.

    Missing isomer 1 (butane): CCCC

        CH3-CH2-CH2-CH3

    Incomplete: 1 of 2 isomers of C4H10, with 1 repeat and 1 mistake.

    """
  with_tool(() => {
    expect run_command("check --names C4H10", input: "CC(C)C\nC(CH3)3H\nCCC")
      == CommandResult { exit_code: 1, stdout: expected }
  })
}

test "right captions add nothing to the report" with scenarios {
  input = """
    # the alcohols: four of them
    CCCCO: 1-Butanol
    CH3CH2CHOHCH3 : butan–2–ol # figure 2
    (CH3)2CHCH2OH:2-Methyl-1-propanol
    (CH3)3COH: 2-METHYLPROPAN-2-OL

    CCCOC: 1-methoxypropane
    CC(C)OC:
    C2H5OC2H5 # caption: ether
    """
  expected = """
    Line 2: CCCCO is isomer 1.
    Line 3: CH3CH2CHOHCH3 is isomer 2.
    Line 4: (CH3)2CHCH2OH is isomer 3.
    Line 5: (CH3)3COH is isomer 4.
    Line 7: CCCOC is isomer 5.
    Line 8: CC(C)OC is isomer 6.
    Line 9: C2H5OC2H5 is isomer 7.

    Complete: 7 of 7 isomers of C4H10O, with 0 repeats and 0 mistakes.

    """
  with_tool(() => {
    expect run_command("check C4H10O", input: input) == CommandResult { stdout: expected }
  })
}

test "captions are checked on repeats, but not on mistakes" with scenarios {
  input = """
    CCCCCl: 1-chlorobutane
    ClCCCC: 4-chlorobutane
    CC(Cl)CC
    CCCCl: 2-chlorobutane
    (CH3)3CCl: 2-chloro-2-methylpropane
    """
  expected = """
    Line 1: CCCCCl is isomer 1 (1-chlorobutane).
    Line 2: ClCCCC is a repeat of isomer 1 (1-chlorobutane), from line 1.
    Line 2: the caption should be 1-chlorobutane, not 4-chlorobutane.
    Line 3: CC(Cl)CC is isomer 2 (2-chlorobutane).
    Line 4: CCCCl is a mistake: it's C3H7Cl, not C4H9Cl.
    Line 5: (CH3)3CCl is isomer 4 (2-chloro-2-methylpropane).

    Missing isomer 3 (1-chloro-2-methylpropane): CC(C)CCl

        CH3-CH--CH2-Cl
            |
            CH3

    Incomplete: 3 of 4 isomers of C4H9Cl, with 1 repeat, 1 mistake and 1 wrong caption.

    """
  with_tool(() => {
    expect run_command("check --names C4H9Cl", input: input)
      == CommandResult { exit_code: 1, stdout: expected }
  })
}

test "a wrong caption fails a set that's still complete" with scenarios {
  expected = """
    Line 1: C is isomer 1.
    Line 1: the caption should be methane, not Marsh\u{fffd}gas.

    Complete: 1 of 1 isomer of CH4, with 0 repeats, 0 mistakes and 1 wrong caption.

    """
  with_tool(() => {
    expect run_command("check CH4", input: "C: Marsh\u{1b}gas")
      == CommandResult { exit_code: 1, stdout: expected }
  })
}

test "check says whose name a swapped caption is" with scenarios {
  input = """
    CCCCC: pentane
    CC(C)CC: 2,2-Dimethylpropane
    C(CH3)4: 2-methylbutane
    """
  expected = """
    Line 1: CCCCC is isomer 1.
    Line 2: CC(C)CC is isomer 2.
    Line 2: the caption should be 2-methylbutane, not 2,2-Dimethylpropane, which is isomer 3.
    Line 3: C(CH3)4 is isomer 3.
    Line 3: the caption should be 2,2-dimethylpropane, not 2-methylbutane, which is isomer 2.

    Complete: 3 of 3 isomers of C5H12, with 0 repeats, 0 mistakes and 2 wrong captions.

    """
  with_tool(() => {
    expect run_command("check C5H12", input: input)
      == CommandResult { exit_code: 1, stdout: expected }
  })
}

test "a common name is no isomer's caption" with scenarios {
  input = """
    CC(C)C: isobutane
    C(C)(C)C: Butane
    """
  expected = """
    Line 1: CC(C)C is isomer 2 (2-methylpropane).
    Line 1: the caption should be 2-methylpropane, not isobutane.
    Line 2: C(C)(C)C is a repeat of isomer 2 (2-methylpropane), from line 1.
    Line 2: the caption should be 2-methylpropane, not Butane, which is isomer 1.

    Missing isomer 1 (butane): CCCC

        CH3-CH2-CH2-CH3

    Incomplete: 1 of 2 isomers of C4H10, with 1 repeat, 0 mistakes and 2 wrong captions.

    """
  with_tool(() => {
    expect run_command("check --names C4H10", input: input)
      == CommandResult { exit_code: 1, stdout: expected }
  })
}

test "a typeset caption is read as it looks, and quoted as it was written" with scenarios {
  input = """
    CCCCC: pen\u{ad}tane
    CC(C)CC: 2\u{2011}methyl\u{200b}butane
    CC(C)(C)C: 2,2\u{2010}dimethyl\u{ad}propane
    CCC(C)C: 2-methyl butane
    C(CC)CC: 2\u{2011}methylbutane

    """
  expected = """
    Line 1: CCCCC is isomer 1.
    Line 2: CC(C)CC is isomer 2.
    Line 3: CC(C)(C)C is isomer 3.
    Line 4: CCC(C)C is a repeat of isomer 2, from line 2.
    Line 4: the caption should be 2-methylbutane, not 2-methyl butane.
    Line 5: C(CC)CC is a repeat of isomer 1, from line 1.
    Line 5: the caption should be pentane, not 2\u{2011}methylbutane, which is isomer 2.

    Complete: 3 of 3 isomers of C5H12, with 2 repeats, 0 mistakes and 2 wrong captions.

    """
  with_tool(() => {
    expect run_command("check C5H12", input: input)
      == CommandResult { exit_code: 1, stdout: expected }
    expect run_command("check C4H10", input: "CC(C)C: bu\u{ad}ta\u{200b}ne").stdout
      .contains("should be 2-methylpropane, not bu\u{ad}ta\u{200b}ne, which is isomer 1.\n")
  })
}

test "a caption may have the fl ligature, a minus sign or any dash" with scenarios {
  input = """
    CCCCF: 1-\u{fb02}uorobutane
    CC(F)CC: 2\u{2212}fluorobutane
    CC(C)CF: 1\u{2014}\u{fb02}uoro\u{2012}2\u{2212}Methylpropane
    CC(C)(C)F: 2\u{2212}\u{fb02}uorobutane
    """
  expected = """
    Line 1: CCCCF is isomer 1.
    Line 2: CC(F)CC is isomer 2.
    Line 3: CC(C)CF is isomer 3.
    Line 4: CC(C)(C)F is isomer 4.
    Line 4: the caption should be 2-fluoro-2-methylpropane, not 2\u{2212}\u{fb02}uorobutane, which is isomer 2.

    Complete: 4 of 4 isomers of C4H9F, with 0 repeats, 0 mistakes and 1 wrong caption.

    """
  with_tool(() => {
    expect run_command("check C4H9F", input: input)
      == CommandResult { exit_code: 1, stdout: expected }
  })
}

test "draw --only draws just that kind, and each keeps its number" with scenarios {
  alcohols = """
    C3H8O has 2 alcohols.

    Isomer 1 (propan-1-ol): CCCO

        CH3-CH2-CH2-OH

    Isomer 2 (propan-2-ol): CC(O)C

        CH3-CH-CH3
            |
            OH

    """
  with_tool(() => {
    expect run_command("draw --only alcohols --names C3H8O") == CommandResult { stdout: alcohols }
    expect run_command("draw --only ethers C2H6O")
      == CommandResult { stdout: "C2H6O has 1 ether.\n\nIsomer 2: COC\n\n    CH3-O-CH3\n" }
  })
}

test "check --only passes a set with every isomer of that kind" with scenarios {
  expected = """
    Line 1: (CH3)3COH is isomer 4.
    Line 2: OCCCC is isomer 1.
    Line 3: CH3CH(OH)C2H5 is isomer 2.
    Line 4: (CH3)2CHCH2OH is isomer 3.

    Complete: 4 of 4 alcohols of C4H10O, with 0 repeats and 0 mistakes.

    """
  with_tool(() => {
    write_file("set.txt", "(CH3)3COH\nOCCCC\nCH3CH(OH)C2H5\n(CH3)2CHCH2OH\n")
    expect run_command("check --only alcohols C4H10O set.txt") == CommandResult { stdout: expected }
  })
}

test "an ether among the alcohols is a mistake each time it comes" with scenarios {
  input = """
    CCCCO: 1-butanol
    CC(O)CC: butan-1-ol
    CCOCC: diethyl ether
    C2H5OC2H5
    COCC
    OC(C)CC
    CC(C)CO

    """
  expected = """
    Line 1: CCCCO is isomer 1.
    Line 2: CC(O)CC is isomer 2.
    Line 2: the caption should be butan-2-ol, not butan-1-ol, which is isomer 1.
    Line 3: CCOCC is a mistake: it's an ether, not an alcohol.
    Line 4: C2H5OC2H5 is a mistake: it's an ether, not an alcohol.
    Line 5: COCC is a mistake: it's C3H8O, not C4H10O.
    Line 6: OC(C)CC is a repeat of isomer 2, from line 2.
    Line 7: CC(C)CO is isomer 3.

    Missing isomer 4: CC(C)(O)C

            OH
            |
        CH3-C---CH3
            |
            CH3

    Incomplete: 3 of 4 alcohols of C4H10O, with 1 repeat, 3 mistakes and 1 wrong caption.

    """
  with_tool(() => {
    expect run_command("check --only alcohols C4H10O", input: input)
      == CommandResult { exit_code: 1, stdout: expected }
  })
}

test "with --only, a wrong caption is still traced to the other kind" with scenarios {
  expected = """
    Line 1: COCC is isomer 3 (methoxyethane).
    Line 1: the caption should be methoxyethane, not 2-propanol, which is isomer 2.
    Line 2: CC(O)C is a mistake: it's an alcohol, not an ether.

    Complete: 1 of 1 ether of C3H8O, with 0 repeats, 1 mistake and 1 wrong caption.

    """
  with_tool(() => {
    expect run_command("check --only ethers --names C3H8O", input: "COCC: 2-propanol\nCC(O)C: x")
      == CommandResult { exit_code: 1, stdout: expected }
  })
}

fn as_result(expected: Expected) -> CommandResult {
  CommandResult { exit_code: expected.exit_code, stdout: expected.report }
}

test "check prints just what the models expect" (lines: List<SetLine>) with scenarios {
  with_tool(() => {
    for formula in ["C2H5I", "C3H8O", "C4H10O"] {
      expect run_command("check {formula}", input: lines.map(line => line.text).join("\n"))
        == as_result(expected_check(formula, run_command("draw {formula}").stdout, lines))
    }
  })
}

test "check --only prints just what the models expect" (lines: List<SetLine>) with scenarios {
  input = lines.map(line => line.text).join("\n")
  with_tool(() => {
    for formula in ["C3H8O", "C4H10O"] {
      listing = run_command("draw {formula}").stdout
      for noun in ["alcohol", "ether"] {
        expect run_command("check --only {noun}s {formula}", input: input)
          == as_result(expected_check(formula, listing, lines, noun))
      }
    }
  })
}

table Caption | text: Str {
  empty       | ""
  propanol    | "1-Propanol"
  isopropanol | "propan–2–ol"
  structure   | "CC(O)C"
  colons      | ":C:"
  hash        | "#C"
}

// Takes out all that the report says about captions.
fn without_captions(report: Str) -> Text {
  lines = report.lines().filter(line => not line.contains(": the caption should be "))
  wrong = report.lines().size - lines.size
  text = lines.map(line => "{line}\n").join("")
  if wrong == 0 { return text }
  text
    .replace(" and {counted(wrong, "wrong caption")}.", ".")
    .replace("repeat, ", "repeat and ")
    .replace("repeats, ", "repeats and ")
}

test "captions change nothing else in a report" (lines: List<(SetLine, Caption)>) with scenarios {
  bare = lines.map(((line, _)) => line.text).join("\n")
  captioned = lines
    .map(((line, caption)) => if line is :blank { "" } else { "{line.text}:{caption.text}" })
    .join("\n")
  is_any_wrong = lines.any(pair => match pair {
    (_, :empty) | (:propanol | :turned_propanol, :propanol) | (:isopropanol, :isopropanol) => false
    (line, _) => line.formula == "C3H8O"
  })

  with_tool(() => {
    for command in ["check C3H8O", "check --names C3H8O"] {
      expected = run_command(command, input: bare)
      checked = run_command(command, input: captioned)
      expect without_captions(checked.stdout) == expected.stdout
      expect (checked.stdout != expected.stdout) == is_any_wrong
      expect checked.exit_code == if is_any_wrong { 1 } else { expected.exit_code }
    }
  })
}

const line_endings: List<Text> = ["\n", "\r\n", "\r", "\u{b}", "\u{85}", "\u{2028}", "\u{2029}"]

test "every line is checked, however the lines end" (lines: List<SetLine>) with scenarios {
  with_tool(() => {
    expected = as_result(expected_check("C3H8O", run_command("draw C3H8O").stdout, lines))
    for ending in line_endings {
      for note in ["", " # figure"] {
        input = lines.map(line => "{line.text}{note}{ending}").join("")
        expect run_command("check C3H8O", input: input) == expected
      }
    }
  })
}

table PagePiece | text: Str   | is_visible: Bool {
  structure     | "CC"        | true
  caption       | ": ethane"  | true
  note          | " # figure" | true
  page_break    | "\u{c}"     | false
  space         | " \u{a0}"   | false
  mark          | "\u{feff}"  | false
}

// Spells out what each page break stands for: the end of a line if it has something visible on both
// sides, and otherwise a space.
fn without_page_breaks(line: [PagePiece]) -> Text {
  var text = "", start = 0
  for at, piece in line {
    if piece is not :page_break {
      text.add(piece.text)
    } else if line[start..at].any(p => p.is_visible) and line[at..].any(p => p.is_visible) {
      text.add("\n")
      start = at
    } else {
      text.add(" ")
    }
  }

  text
}

test "every line is checked under its number, wherever the pages break" with scenarios {
  var lines: List<List<PagePiece>> = [[]]
  for _ in 0..5 {
    lines = [[]] + lines.flat_map(line => PagePiece.all.map(piece => line + [piece]))
  }

  ending = each(line_endings)
  input = lines.map(line => line.map(piece => piece.text).join("")).join(ending)
  spelled_out = lines.map(line => without_page_breaks(line)).join("\n")
  with_tool(() => {
    expect run_command("check C2H6", input: input) == run_command("check C2H6", input: spelled_out)
  })
}

test "an empty set is missing all that draw prints" with scenarios {
  formula = formula_of(7, each(other_atoms))
  with_tool(() => {
    expect run_command("check {formula}", input: "")
      == as_result(expected_check(formula, run_command("draw {formula}").stdout, []))
  })
}

test "a set passes only if it's complete and has nothing extra" with scenarios {
  (input, verdict) = each(
    ("", "Incomplete: 0 of 2 isomers of C4H10, with 0 repeats and 0 mistakes."),
    ("CCCC\nC(C)CC", "Incomplete: 1 of 2 isomers of C4H10, with 1 repeat and 0 mistakes."),
    ("CCCC\nC(C)(C)C\nCCCC", "Complete: 2 of 2 isomers of C4H10, with 1 repeat and 0 mistakes."),
    ("CCCC\nC(C)(C)C\nCCC", "Complete: 2 of 2 isomers of C4H10, with 0 repeats and 1 mistake."),
  )
  with_tool(() => {
    checked = run_command("check C4H10", input: input)
    expect checked.exit_code == 1 and checked.stdout.ends_with("\n{verdict}\n")
  })
}

test "one halogen never stands for another" with scenarios {
  wanted = each("F", "Cl", "Br", "I")
  written = each("F", "Cl", "Br", "I")
  expected = if written == wanted {
    """
      Line 1: CC{wanted} is isomer 1.

      Complete: 1 of 1 isomer of C2H5{wanted}, with 0 repeats and 0 mistakes.

      """
  } else {
    """
      Line 1: CC{written} is a mistake: it's C2H5{written}, not C2H5{wanted}.

      Missing isomer 1: CC{wanted}

          CH3-CH2-{wanted}

      Incomplete: 0 of 1 isomer of C2H5{wanted}, with 0 repeats and 1 mistake.

      """
  }

  with_tool(() => {
    expect run_command("check C2H5{wanted}", input: "CC{written}")
      == CommandResult { exit_code: if written == wanted { 0 } else { 1 }, stdout: expected }
  })
}

test "a line of stray bytes is a mistake, and can't reach the terminal" with scenarios {
  with_tool(() => {
    checked = run_command("check CH4", input: ['C', 0x1b, 0xff, '\n', 'C'])
    expect checked.stdout.ends_with("1 of 1 isomer of CH4, with 0 repeats and 1 mistake.\n")
    expect not checked.stdout.has(0x1b)
  })
}

test "a set that can't be read gets no verdict" with scenarios {
  with_tool(() => {
    expect run_command("check C4H10 lost")
      == CommandResult { exit_code: 2, stderr: "isomers: \"lost\": no such file or folder\n" }
  })
}

test "a bad formula or command line exits with 2" with scenarios {
  with_tool(() => {
    expect run_command("count C4H8") == CommandResult {
      exit_code: 2,
      stderr: "isomers: can't use that formula: it would need a ring or a multiple bond. "
        + "Did you mean C4H10?\n",
    }

    expect run_command("count").exit_code == 2
    expect run_command("name").exit_code == 2
    expect run_command("--help").stdout.contains("usage")
  })
}

test "a formula with none of the kind is refused, and the kind is named" with scenarios {
  command = each("count", "draw", "check")
  (formula, kind) =
    each(("CH4O", "ethers"), ("C4H10", "alcohols"), ("C4H10", "ethers"), ("C4H9Cl", "alcohols"))
  with_tool(() => {
    expect run_command("{command} --only {kind} {formula}", input: "CO")
      == CommandResult { exit_code: 2, stderr: "isomers: {formula} has no {kind}\n" }
  })
}

test "any other word after --only is refused" with scenarios {
  command = each("count", "draw", "check")
  word = each("alcohol", "ether", "Alcohols", "alkanes", "isomers", "alcohols,ethers", "''", "")
  with_tool(() => {
    refused = run_command("{command} C4H10O --only {word}")
    expect refused.exit_code == 2 and refused.stdout.is_empty()
    expect refused.stderr.contains("--only")

    expect run_command("{command} C4H10O --only={word} --only ethers")
      is CommandResult { exit_code: 2, .. }

    // With no word, --only takes the formula, so the message is that there's no formula.
    before = run_command("{command} --only {word} C4H10O")
    expect before.exit_code == 2 and before.stdout.is_empty()
  })
}
