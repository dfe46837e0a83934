// How check and name read a structure, and what they say about a mistake in one.
import server/scenarios
import /src/main { failed, passed, refused, run_tool }

with scenarios

test "check passes a set that's copied from a textbook" {
  input = """
    CH3(CH2)3OH
    CH3CHOHCH2CH3
    (CH3)2CHCH2OH
    (CH3)3COH
    H3C-O-(CH2)2-CH3
    (H3C)2CHOCH3
    C2H5OC2H5
    """
  expected = """
    Line 1: CH3(CH2)3OH is isomer 1.
    Line 2: CH3CHOHCH2CH3 is isomer 2.
    Line 3: (CH3)2CHCH2OH is isomer 3.
    Line 4: (CH3)3COH is isomer 4.
    Line 5: H3C-O-(CH2)2-CH3 is isomer 5.
    Line 6: (H3C)2CHOCH3 is isomer 6.
    Line 7: C2H5OC2H5 is isomer 7.

    Complete: 7 of 7 isomers of C4H10O, with 0 repeats and 0 mistakes.

    """
  expect run_tool("check C4H10O", input) == passed(expected)
}

test "check reads branches without their brackets" {
  input = """
    Cl(CH2)3CH3
    CH3CHClC2H5
    CH2ClCH(CH3)2
    CH3CCl(CH3)2
    CH3CHC2H5Cl
    CHCl((CH2)2CH3)H
    """
  expected = """
    Line 1: Cl(CH2)3CH3 is isomer 1.
    Line 2: CH3CHClC2H5 is isomer 2.
    Line 3: CH2ClCH(CH3)2 is isomer 3.
    Line 4: CH3CCl(CH3)2 is isomer 4.
    Line 5: CH3CHC2H5Cl is a repeat of isomer 2, from line 2.
    Line 6: CHCl((CH2)2CH3)H is a repeat of isomer 1, from line 1.

    Complete: 4 of 4 isomers of C4H9Cl, with 2 repeats and 0 mistakes.

    """
  expect run_tool("check C4H9Cl", input) == failed(expected)
}

test "check knows a condensed formula for a repeat" {
  input = """
    CCOCC
    (CH3CH2)2O
    (C2H5)2O
    (CH3)(C2H5)CH-OH
    CH3CH(C2H5)OH
    HO(CH2)2C2H5
    CH3CHCH3CH2OH
    CH3COH(CH3)2
    ((CH3)2CH)OCH3
    C2H5CH2OCH3
    ((CH3)2CH)2O
    """
  expected = """
    Line 1: CCOCC is isomer 7.
    Line 2: (CH3CH2)2O is a repeat of isomer 7, from line 1.
    Line 3: (C2H5)2O is a repeat of isomer 7, from line 1.
    Line 4: (CH3)(C2H5)CH-OH is isomer 2.
    Line 5: CH3CH(C2H5)OH is a repeat of isomer 2, from line 4.
    Line 6: HO(CH2)2C2H5 is isomer 1.
    Line 7: CH3CHCH3CH2OH is isomer 3.
    Line 8: CH3COH(CH3)2 is isomer 4.
    Line 9: ((CH3)2CH)OCH3 is isomer 6.
    Line 10: C2H5CH2OCH3 is isomer 5.
    Line 11: ((CH3)2CH)2O is a mistake: it's C6H14O, not C4H10O.

    Complete: 7 of 7 isomers of C4H10O, with 3 repeats and 1 mistake.

    """
  expect run_tool("check C4H10O", input) == failed(expected)
}

test "check says what's wrong with a condensed formula" {
  input = """
    C4H9OH
    CH3OC3H7
    C2H5COCH3
    (CH3)3CHOH
    CH3CH2OHCH2CH3
    HO(CH2)3CH2
    CCCCO
    CCC(O)C
    CC(C)CO
    CCCOC
    CC(OC)C
    CCOCC
    """
  expected = """
    Line 1: C4H9OH is a mistake: at character 1, C4H9 could be more than one group.
    Line 2: CH3OC3H7 is a mistake: at character 5, C3H7 could be more than one group.
    Line 3: C2H5COCH3 is a mistake: at character 5, this C has 2 bonds, but must have 4.
    Line 4: (CH3)3CHOH is a mistake: at character 7, this C has 5 bonds, but must have 4.
    Line 5: CH3CH2OHCH2CH3 is a mistake: at character 4, this C has 5 bonds, but must have 4.
    Line 6: HO(CH2)3CH2 is a mistake: at character 9, this C has 3 bonds, but must have 4.
    Line 7: CCCCO is isomer 1.
    Line 8: CCC(O)C is isomer 2.
    Line 9: CC(C)CO is isomer 3.
    Line 10: CCCOC is isomer 5.
    Line 11: CC(OC)C is isomer 6.
    Line 12: CCOCC is isomer 7.

    Missing isomer 4: CC(C)(O)C

            OH
            |
        CH3-C---CH3
            |
            CH3

    Incomplete: 6 of 7 isomers of C4H10O, with 0 repeats and 6 mistakes.

    """
  expect run_tool("check C4H10O", input) == failed(expected)
}

test "check quotes subscripts and en dashes as they were written" {
  input = """
    CH₃–(CH₂)₄–CH₃
    (CH₃)₂CH(CH₂)₂CH₃
    (C₂H₅)₂CHCH₃
    (CH₃)₃C–C₂H₅
    (CH₃)₂CHCH(CH₃)₂
    (CH₃)₃C–CH–CH₃
    """
  expected = """
    Line 1: CH₃–(CH₂)₄–CH₃ is isomer 1.
    Line 2: (CH₃)₂CH(CH₂)₂CH₃ is isomer 2.
    Line 3: (C₂H₅)₂CHCH₃ is isomer 3.
    Line 4: (CH₃)₃C–C₂H₅ is isomer 4.
    Line 5: (CH₃)₂CHCH(CH₃)₂ is isomer 5.
    Line 6: (CH₃)₃C–CH–CH₃ is a mistake: at character 9, this C has 3 bonds, but must have 4.

    Complete: 5 of 5 isomers of C6H14, with 0 repeats and 1 mistake.

    """
  expect run_tool("check C₆H₁₄", input) == failed(expected)
}

test "a typeset dash is a bond, and is quoted as it was written" {
  input = """
    CH3\u{2010}CH2\u{2010}O\u{2010}CH2\u{2010}CH3
    H3C\u{2212}O\u{2212}(CH2)2\u{2212}CH3
    (CH₃)₂\u{2014}CH\u{2011}O\u{2012}CH₃
    CH3\u{2212}O\u{2212}CH\u{2212}CH2\u{2212}CH3
    C\u{2014}C\u{2014}O\u{2013}C-C
    """
  written = input.lines()
  expected = """
    Line 1: {written[0]} is isomer 7.
    Line 2: {written[1]} is isomer 5.
    Line 3: {written[2]} is isomer 6.
    Line 4: {written[3]} is a mistake: at character 7, this C has 3 bonds, but must have 4.
    Line 5: {written[4]} is a repeat of isomer 7, from line 1.

    Complete: 3 of 3 ethers of C4H10O, with 1 repeat and 1 mistake.

    """
  expect run_tool("check --only ethers C4H10O", input) == failed(expected)
}

test "name reads a typeset dash as a bond" {
  expect run_tool("name OH\u{2212}CC CH3\u{2014}O\u{2014}CH3")
    == passed("ethanol\nmethoxymethane\n")
}

test "a ring doesn't complete a set of chains" {
  input = """
    C(C)1CC(C)1
    CC(C)CC
    CC(C)(C)C
    """
  expected = """
    Line 1: C(C)1CC(C)1 is a mistake: at character 5, a number after a bracket needs the hydrogens written.
    Line 2: CC(C)CC is isomer 2.
    Line 3: CC(C)(C)C is isomer 3.

    Missing isomer 1: CCCCC

        CH3-CH2-CH2-CH2-CH3

    Incomplete: 2 of 3 isomers of C5H12, with 0 repeats and 1 mistake.

    """
  expect run_tool("check C5H12", input) == failed(expected)
}

const aldehyde_mistake =
  "a mistake: at character 1, OHC could be an aldehyde, so write HOC for an alcohol"

test "an aldehyde doesn't pass for an alcohol" {
  input = """
    OHC-C-C: propan-1-ol
    OHC(C)C
    HOC(C)C
    COCC
    OHC-CH2-CH3
    """
  expected = """
    Line 1: OHC-C-C is {aldehyde_mistake}.
    Line 2: OHC(C)C is {aldehyde_mistake}.
    Line 3: HOC(C)C is isomer 2.
    Line 4: COCC is isomer 3.
    Line 5: OHC-CH2-CH3 is a mistake: at character 3, this C has 2 bonds, but must have 4.

    Missing isomer 1: CCCO

        CH3-CH2-CH2-OH

    Incomplete: 2 of 3 isomers of C3H8O, with 0 repeats and 3 mistakes.

    """
  expect run_tool("check C3H8O", input) == failed(expected)
}

test "name refuses what could be an aldehyde" {
  expect run_tool("name CCO OHC-C") == refused(["OHC-C is {aldehyde_mistake}"])
}

test "name reads an alcohol that can't be an aldehyde" {
  expect run_tool("name HOCC OH-CC CCOH OHCH2CH3 OHC2H5") == passed("ethanol\n".repeat(5))
}

test "a number after a bracket is read only where hydrogens are written" {
  input = """
    CCCC
    C(C)2C
    CC(C)2
    CH(CH3)3
    CH3(CH2)2CH3
    C(H)3C(H)2C(H)2C(H)3
    """
  expected = """
    Line 1: CCCC is isomer 1.
    Line 2: C(C)2C is a mistake: at character 5, a number after a bracket needs the hydrogens written.
    Line 3: CC(C)2 is a mistake: at character 6, a number after a bracket needs the hydrogens written.
    Line 4: CH(CH3)3 is isomer 2.
    Line 5: CH3(CH2)2CH3 is a repeat of isomer 1, from line 1.
    Line 6: C(H)3C(H)2C(H)2C(H)3 is a repeat of isomer 1, from line 1.

    Complete: 2 of 2 isomers of C4H10, with 2 repeats and 2 mistakes.

    """
  expect run_tool("check C4H10", input) == failed(expected)
}

test "the H of an OH doesn't change which mistake is reported" {
  input = """
    C(C)1CC1OH
    CC(C)2C=COH
    CC(C)2C(C)99OH
    HOC(C)1CC1
    C=C(C)2OH
    OHC(C)2C
    CC=COH
    C(H)3OH
    """
  refusal = "a number after a bracket needs the hydrogens written"
  expected = """
    Line 1: C(C)1CC1OH is a mistake: at character 5, {refusal}.
    Line 2: CC(C)2C=COH is a mistake: at character 6, {refusal}.
    Line 3: CC(C)2C(C)99OH is a mistake: at character 6, {refusal}.
    Line 4: HOC(C)1CC1 is a mistake: at character 7, {refusal}.
    Line 5: C=C(C)2OH is a mistake: at character 7, {refusal}.
    Line 6: OHC(C)2C is a mistake: at character 7, {refusal}.
    Line 7: CC=COH is a mistake: at character 3, only single bonds are allowed.
    Line 8: C(H)3OH is isomer 1.

    Complete: 1 of 1 isomer of CH4O, with 0 repeats and 7 mistakes.

    """
  expect run_tool("check CH4O", input) == failed(expected)
}

test "a chlorine isn't taken for a carbon, and each line gets the mistake of its own reading" {
  input = """
    OHCl
    OHCCl
    H3CCl
    H3Cl
    CCClCOH
    (C)2COH
    HC(C)2Cl
    """
  expected = """
    Line 1: OHCl is a mistake: it's HClO, not CH3Cl.
    Line 2: OHCCl is {aldehyde_mistake}.
    Line 3: H3CCl is isomer 1.
    Line 4: H3Cl is a mistake: at character 2, a number can't go here, and rings aren't allowed.
    Line 5: CCClCOH is a mistake: at character 3, this Cl has 2 bonds, but must have 1.
    Line 6: (C)2COH is a mistake: at character 4, a number after a bracket needs the hydrogens written.
    Line 7: HC(C)2Cl is a mistake: at character 4, this C has 1 bond, but must have 4.

    Complete: 1 of 1 isomer of CH3Cl, with 0 repeats and 6 mistakes.

    """
  expect run_tool("check CH3Cl", input) == failed(expected)
}
