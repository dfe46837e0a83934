import /test/model { formula_of, other_atoms, with_subscripts }

fn refusal(text: Str) -> Text {
  formula = parse_formula(text) catch e { return e.reason }
  "accepted as {formula.text()}"
}

test "each family is read" {
  expect parse_formula("CH4") == Formula { carbons: 1, family: :alkane }
  expect parse_formula("C4H10O") == Formula { carbons: 4, family: :alcohol_or_ether }
  expect parse_formula("C16H33Cl") == Formula { carbons: 16, family: :halide(:chlorine) }
}

test "elements may be repeated, and in any order" {
  expect parse_formula("CH3CH2OH").text() == "C2H6O"
  expect parse_formula("C1H4").text() == "CH4"
  expect parse_formula("BrH3C").text() == "CH3Br"
}

test "subscript digits are digits" (formula: Formula) {
  expect parse_formula(with_subscripts(formula.text())) == formula
  expect parse_formula("C1₀H₂2").text() == "C10H22"
}

test "a formula reads back from its text" (formula: Formula) {
  expect parse_formula(formula.text()) == formula
}

test "the hydrogens have to fill the bonds exactly" {
  expect refusal("C4H8") == "it would need a ring or a multiple bond. Did you mean C4H10?"
  expect refusal("CO") == "it would need a ring or a multiple bond. Did you mean CH4O?"
  expect refusal("C4H9") == "it would leave a bond unfilled. Did you mean C4H10?"
  expect refusal("C2H6F") == "it has more hydrogens than there are bonds for. Did you mean C2H5F?"
}

test "a formula outside the spec is refused" {
  expect refusal(each("", "H2O", "HCl")) == "it has no carbon"
  expect refusal(each("C17H36", "C9H19C8H17")) == "it has more than 16 carbons"
  expect refusal(each("C2H6O2", "CH2Cl2", "CH2BrI", "C2H5OCl"))
    == "it has more than one atom of oxygen or a halogen"
  expect refusal("CH5N") == "N isn't one of C, H, O, F, Cl, Br and I"
}

test "of all the counts of atoms, just those of a saturated formula are read" {
  first = each(other_atoms)
  second = each(other_atoms + ["O2", "Cl2"])
  other = first + second
  for carbons in 1..=17 {
    for hydrogens in 1..=37 {
      is_allowed = carbons <= 16
        and other_atoms.has(other)
        and hydrogens == 2 * carbons + if other is "" | "O" { 2 } else { 1 }
      for text in ["C{carbons}H{hydrogens}{other}", "{first}H{hydrogens}C{carbons}{second}"] {
        read: Text? = parse_formula(text).text() catch _ { none }
        expect read == if is_allowed { formula_of(carbons, other) } else { none }
      }
    }
  }
}

test "a mistyped formula is refused" {
  expect refusal(each("c4h10", "C4 H10", "C-4", "C⁴H¹⁰", "C₄–H₁₀", "2CH4"))
    == "expected an element, such as C, O or Cl"
  expect refusal("C2H6O0") == "a count can't begin with zero"
  expect refusal(each("C4294967296", "CH99999999999999999999")) == "that count is far too large"
}

test "any text is read or refused" (text: Text) { _ = refusal(text) }
