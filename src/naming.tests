import ./fixtures { isomers_of }
import ./notation { parse_structure }
import /test/model { formula_of, graph_of, other_atoms }
import /test/name_model { model_name }
import /test/name_reader { read_name }
import /test/textbook { condensed_text }

fn named(text: Str) -> Text { name_of(parse_structure(text)) }

test "simple molecules of each family are named" {
  expect named("CH4") == "methane"
  expect named("CH3OH") == "methanol"
  expect named("CH3F") == "fluoromethane"
  expect named("C2H5Br") == "bromoethane"
  expect named("CCO") == "ethanol"
  expect named("CH3OC2H5") == "methoxyethane"
  expect named("(CH3)2CHCH2OH") == "2-methylpropan-1-ol"
  expect named("CC(C)C(O)C") == "3-methylbutan-2-ol"
  expect named("CC(C)CC(C)(C)C") == "2,2,4-trimethylpentane"
  expect named("CCC(CC)CO") == "2-ethylbutan-1-ol"
  expect named("CCC(CC)CCl") == "3-(chloromethyl)pentane"
  expect named("CC(I)C(C)C") == "2-iodo-3-methylbutane"
  expect named("CC(OC)C(C)C") == "2-methoxy-3-methylbutane"
  expect named("CCCOC(C)C") == "1-(1-methylethoxy)propane"
  expect named("CCCCCOCCCCC") == "1-pentoxypentane"
  expect named("CH3(CH2)14CH3") == "hexadecane"
}

test "ties between chains are broken in turn, and branches may have branches" {
  expect named("CCC(C(C)C)C(C)C") == "3-ethyl-2,4-dimethylpentane"
  expect named("CCC(C)C(CC)CC") == "3-ethyl-4-methylhexane"
  expect named("CC(C)CCCCC(C)C(C)CC") == "2,7,8-trimethyldecane"
  expect named("CCC(COC(C)C)CC") == "3-[(1-methylethoxy)methyl]pentane"
  expect named("CCC(COC(CC)CC)CC") == "3-(2-ethylbutoxy)pentane"
  expect named("CCCC(C(C)C)(CO)C(C)C") == "2,2-bis(1-methylethyl)pentan-1-ol"
  expect named("CCCC(C(C)(C)C)C(CC)CCC") == "4-(1,1-dimethylethyl)-5-ethyloctane"
  expect named("CCCC(C(C)CC)(CC(C)C)CCCO") == "5-methyl-4-(2-methylpropyl)-4-propylheptan-1-ol"
  expect named("CCCC(C(C)(I)C)C(C)(C)C") == "3-(1,1-dimethylethyl)-2-iodo-2-methylhexane"
  expect named("CCCC(COC(C(C)C)C(C)C)CC") == "3-\{[2-methyl-1-(1-methylethyl)propoxy]methyl}hexane"
  expect named("CC(C)C(C)(C)C(C)(C)C(C)(C)C(C)(C)C") == "2,2,3,3,4,4,5,5,6-nonamethylheptane"
  expect named("CCCCC(CO)(CC(C)C)C(C)CC") == "2-(1-methylpropyl)-2-(2-methylpropyl)hexan-1-ol"
}

test "every stem is spelled as chemists spell it" {
  expect List.filled_by(16, i => named("C".repeat(i + 1))).join(" ")
    == "methane ethane propane butane pentane hexane heptane octane nonane decane undecane "
      + "dodecane tridecane tetradecane pentadecane hexadecane"
}

test "a two-carbon branch has locants, though a two-carbon parent has none" {
  expect named("CCCC(CCCl)CCC") == "4-(2-chloroethyl)heptane"
  expect named("CCOCC") == "ethoxyethane"
}

test "a multiplier counts in alphabetical order only inside brackets" {
  expect named("CCC(CC)C(C)(C)CC") == "4-ethyl-3,3-dimethylhexane"
  expect named("CCCC(CC)C(C(C)(C)C)CCCC") == "5-(1,1-dimethylethyl)-4-ethylnonane"
}

test "the name that's first alphabetically breaks the last tie" {
  // From the oxygen's other side, it would be 3-(2-ethylpentoxy)hexane.
  expect named(each("CCCC(CC)COC(CC)CCC", "CCCC(CC)OCC(CC)CCC"))
    == "3-[(1-ethylbutoxy)methyl]hexane"
}

test "locants are compared as numbers" {
  expect named("CC(C)CCCCCCCC(Cl)CC") == "10-chloro-2-methyldodecane"
  expect comes_before("2-methyl", "10-methyl")
}

test "a name describes its molecule, and is the one that the model prefers" {
  for isomer in isomers_of(formula_of(each(1..=10), each(other_atoms))) {
    (name, graph) = (name_of(isomer), graph_of(isomer))
    expect (name, read_name(name)?.key()) == (model_name(graph), graph.key())
  }
}

test "a molecule gets one name, however it's written" {
  for isomer in isomers_of(formula_of(each(1..=7), each(other_atoms))) {
    for seed in u64(0)..20 {
      text = condensed_text(graph_of(isomer), seed)
      expect (text, named(text)) == (text, name_of(isomer))
    }
  }
}

test "three like branches in brackets are cited with tris" {
  molecule = parse_structure("CCCC(C(C)C)C(C(C)C)(CO)C(C)C")
  expect name_of(molecule) == "2,2,3-tris(1-methylethyl)hexan-1-ol"
  expect read_name(name_of(molecule))?.key() == graph_of(molecule).key()
}
