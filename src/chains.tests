import ./notation { parse_structure }

// Writes a chain's carbons in order, each with the first atoms of its other groups, apart from H.
fn outline(chain: Group) -> Text {
  :carbon(on) = chain else return if chain == hydrogen { "" } else { "({chain.element().symbol})" }
  sides = [on.second, on.third].filter(side => side != hydrogen)
  "C{sides.map(side => "({side.element().symbol})").join("")}{outline(on.first)}"
}

fn parents_of(text: Str) -> List<Text> {
  Set.of(parent_chains(parse_structure(text)).map(chain => outline(chain))).keys().sorted()
}

test "a longest chain is found from both of its ends" {
  expect parents_of("C") == ["C"]
  expect parents_of(each("CC(CC)C", "C(C)(C)CC")) == ["CC(C)CC", "CCC(C)C"]
  expect parents_of("CCC(C(C)C)CC") == ["CC(C)C(C)CC", "CCC(C)C(C)C", "CCC(C)CC"]
}

test "a parent includes the carbon with an OH, but not just any oxygen or halogen" {
  expect parents_of("CCC(CO)CC") == ["C(O)C(C)CC", "CCC(C)C(O)"]
  expect parents_of(each("CCC(CCl)CC", "CCC(COC)CC")) == ["CCC(C)CC"]
}

test "an ether's parent may be on either side of its oxygen" {
  expect parents_of("CCCOC(C)C") == ["C(O)CC", "CC(O)C", "CCC(O)"]
  expect parents_of("CCOC(C)C") == ["CC(O)C"]
}
