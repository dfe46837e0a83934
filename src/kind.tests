import ./notation { parse_structure }

fn kinds_of(structure: Str) -> List<Kind> {
  Kind.all.filter(kind => has_kind(parse_structure(structure), kind))
}

test "an alcohol has an OH, wherever it's written" {
  structure = each("CO", "OC", "HOCH3", "H-O-CH3", "CC(O)C", "CC(C)(CO)C", "(CH3)3COH", "O(H)CH3")
  expect kinds_of(structure) == [:alcohols]
}

test "an ether has its oxygen between two carbons" {
  expect kinds_of(each("COC", "O(C)C", "CC(OC)C", "CC(C)(COC)C", "(C2H5)2O")) == [:ethers]
}

test "a molecule without oxygen is of neither kind" {
  expect kinds_of(each("C", "CC(C)C", "CCCl", "FC")).is_empty()
}
