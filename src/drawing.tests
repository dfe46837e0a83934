import ./fixtures { isomers_of }
import /test/drawing_model { read_drawing }
import /test/model { formula_of, graph_of, other_atoms }
import ./notation { parse_structure }

fn drawing_of(structure: Str) -> Text { draw(parse_structure(structure).standard()) }

test "every drawing reads back as its molecule" {
  for isomer in isomers_of(formula_of(each(1..=10), each(other_atoms))) {
    expect read_drawing(draw(isomer)).key() == graph_of(isomer).key()
  }
}

test "a crowded molecule reads back" {
  molecule = parse_structure(
    each(
      "C(C(CH3)3)4",
      "C(C(CH3)3)3C(CH3)2OH",
      "C(C(CH3)2C(CH3)3)2(C(CH3)(OH)CH3)CH3",
      "C(C(C(CH3)3)3)2(CH3)Cl",
    )
  )
  shown = each(molecule, molecule.standard())
  expect read_drawing(draw(shown)).key() == graph_of(molecule).key()
}

test "the longest chain is in one row" {
  expect drawing_of("C") == "CH4\n"
  expect drawing_of("OCC") == "CH3-CH2-OH\n"
  expect drawing_of("C(Cl)(C)(C)CC") == """
            Cl
            |
    CH3-CH2-C---CH3
            |
            CH3

    """
}

test "a bond meets an OH at its O, from every side" {
  expect drawing_of("CCCO") == "CH3-CH2-CH2-OH\n"
  expect drawing_of("CC(O)C") == "CH3-CH-CH3\n    |\n    OH\n"
  expect drawing_of("CC(C)(O)C") == "    OH\n    |\nCH3-C---CH3\n    |\n    CH3\n"
  expect drawing_of("CCCC(C(C)(C)O)CCC") == """
    CH3-CH2-CH2----CH--CH2-CH2-CH3
                   |
                HO-C---CH3
                   |
                   CH3

    """
}

test "the tests' own reader refuses a misleading drawing" {
  expect read_drawing(
    each("OH-CH3", "CH3-HO", "HO\n|\nCH3", "CH3\n|\nHO", "CH3-", "CH4 |")
  ) fails :stray_bond
  expect read_drawing(each("CH3CH3", "CH3=CH3", "CH3-H")) fails :unknown_label
  expect read_drawing(each("CH4 CH4", "CH2-CH2\n|   |\nCH2-CH2")) fails :ring_or_pieces
  expect read_drawing(each("CH2-CH2", "CH3-O", "CH3-Cl-CH3")) fails :wrong_bonds
}
