import sim
import ./fixtures { catalog_of, isomers_of }
import /test/model {
  Graph, all_graphs, formula_of, graph_of, other_atoms, symbols_of, typeset_dashes, with_subscripts,
  with_typeset_dashes,
}
import /test/structure_model { read_structure }
import /test/textbook { condensed_text }

fn standard_text(text: Str) -> Text {
  molecule = parse_structure(text) catch e { return "{e.column}: {e.message}" }
  structure_text(molecule.standard())
}

// Every way to write the part of a graph that begins at `atom`: its branches in every order.
fn spellings(graph: Graph, atom: Int, parent: Int?, shows_hydrogens: Bool) -> List<Text> {
  hydrogens = if shows_hydrogens { graph.hydrogens(atom) } else { 0 }
  label = graph.symbols[atom] + if hydrogens == 0 { "" } else { "H{hydrogens}" }
  branches = graph.neighbors[atom].filter(next => next != parent)
  endings(graph, atom, branches, shows_hydrogens).map(ending => label + ending)
}

fn endings(graph: Graph, atom: Int, branches: [Int], shows_hydrogens: Bool) -> List<Text> {
  if branches.is_empty() { return [""] }
  if branches is [last] { return spellings(graph, last, atom, shows_hydrogens) }
  branches.flat_map(first => {
    rests = endings(graph, atom, branches.filter(other => other != first), shows_hydrogens)
    spellings(graph, first, atom, shows_hydrogens)
      .flat_map(text => rests.map(rest => "({text}){rest}"))
  })
}

test "a molecule gets one number, from every atom and with its branches in every order" {
  carbons = each(1..=6)
  other = each(other_atoms)
  shows_hydrogens = each(false, true)
  catalog = catalog_of(formula_of(carbons, other))
  for graph in all_graphs(symbols_of(carbons, other)) {
    expected = List
      .filled_by(catalog.count(), i => i + 1)
      .first_where(number => graph_of(catalog.isomer(number)).key() == graph.key())
    expect expected is not none
    for atom in 0..graph.symbols.size {
      for text in spellings(graph, atom, none, shows_hydrogens) {
        expect catalog.number_of(parse_structure(text)) == expected
      }
    }
  }
}

test "a molecule gets one number, however it's condensed" {
  (carbons, other) = (each(1..=6), each(other_atoms))
  catalog = catalog_of(formula_of(carbons, other))
  for number in 1..=catalog.count() {
    graph = graph_of(catalog.isomer(number))
    for seed in u64(0)..100 {
      text = condensed_text(graph, seed)
      expect (text, catalog.number_of(parse_structure(text))) == (text, number)
    }
  }
}

test "an isomer reads back from its text" {
  for isomer in isomers_of(each("C10H22", "C8H18O", "C8H17F", "C8H17Cl", "C8H17Br", "C8H17I")) {
    expect parse_structure(structure_text(isomer)).standard() == isomer
  }
}

test "the longest chains are numbered first, and alcohols before ethers" {
  (formula, listed) = each(
    ("C6H14", "CCCCCC CCCC(C)C CCC(C)CC CCC(C)(C)C CC(C)C(C)C"),
    ("C4H9Cl", "CCCCCl CCC(Cl)C CC(C)CCl CC(C)(Cl)C"),
    ("C4H10O", "CCCCO CCC(O)C CC(C)CO CC(C)(O)C CCCOC CC(OC)C CCOCC"),
  )
  expect isomers_of(formula).map(isomer => structure_text(isomer)).join(" ") == listed
}

test "hydrogens, dashes and repeated branches may be written" {
  expect standard_text(each("CCO", "CCOH", "HOCH2CH3", "CH3-CH2-OH", "C(-O)-C")) == "CCO"
  expect standard_text(each("CH3C(CH3)2CH3", "C(CH3)4", "C(C)(C)(C)(C)")) == "CC(C)(C)C"
}

test "subscript digits are digits, and an en dash is a dash" {
  expect standard_text(each("CH₃–CH(CH₃)₂", "CH3–CH(-CH₃)2")) == "CC(C)C"
  expect standard_text("CH₃–CH–CH₃") == "5: this C has 3 bonds, but must have 4"
  expect standard_text("C–C(C)₂") == "7: a number after a bracket needs the hydrogens written"
  expect standard_text(each("CH₃\u{2015}CH₃", "CH₃\u{2213}CH₃", "CH₃³", "CH₃₊"))
    == "4: expected an element, such as C, O or Cl"
}

test "(CH2) is a link of the chain, wherever it stands" {
  butane = each("CH3(CH2)2CH3", "CH3-(CH2)2-CH3", "CH3(CH2)(CH2)1CH3", "H(CH2)4H", "CH3(CH2)2(CH3)")
  expect standard_text(butane) == "CCCC"
  expect standard_text("(CH2)(CH3)2") == "CCC"
  expect standard_text("CH((CH2)2CH3)(CH3)(CH2)2CH3") == "CCCC(C)CCC"
  expect standard_text("HO(CH2)16H") == "C".repeat(16) + "O"
}

test "links don't close a ring" {
  expect standard_text("(CH2)4O") == "7: this O has 1 bond, but must have 2"
  expect standard_text("(CH2)6") == "2: this C has 3 bonds, but must have 4"
  expect standard_text("C(CH2)2C") == "8: this C has 1 bond, but must have 4"
}

test "C2H5 is an ethyl group, joined by its CH2" {
  expect standard_text(each("C2H5OC2H5", "C2H5-O-CH2CH3", "O(C2H5)2")) == "CCOCC"
  expect standard_text("CH3CH(C2H5)OH") == "CCC(O)C"
  expect standard_text(each("C2H5H", "HC2H5")) == "CC"
  expect standard_text("C2H5") == "1: this C has 3 bonds, but must have 4"
  expect standard_text("CH3-C2H5-CH3") == "5: this C has 5 bonds, but must have 4"
  expect standard_text("C2H5CO") == "6: this O has 1 bond, but must have 2"
}

test "a larger alkyl group doesn't say which shape is meant" {
  before = each("", "CH3O", "CH3CH2-", "CH3CH(", "C2H5")
  for carbons in 3..=120 {
    alkyl = "C{carbons}H{2 * carbons + 1}"
    expect standard_text("{before}{with_subscripts(alkyl)}")
      == "{before.size + 1}: {alkyl} could be more than one group"
  }
}

test "no other formula stands for a group" {
  formula = each("C1H3", "C2H4", "C2H6", "C2H51", "C02H5", "C3H8", "C6H5", "C9223372036854775807H1")
  expect standard_text("{formula}OH") == "2: a number can't go here, and rings aren't allowed"
}

test "a halogen, OH, CH3 or C2H5 in mid-chain is a branch of the carbon before it" {
  group = each("F", "Cl", "Br", "I", "OH", "CH3", "C2H5")
  (before, after) = each(
    ("CH3CH", "CH3"),
    ("CH3-CH", "-CH3"),
    ("CH3C", "(CH3)2"),
    ("CH3C(CH3)", "(CH2)2CH3"),
    ("CH3CCH3", "C2H5"),
    ("CH3CH", "H"),
    ("(CH2)", "CH3"),
  )
  expect parse_structure("{before}{group}{after}") == parse_structure("{before}({group}){after}")
}

test "a branch needs its brackets after a dash, after an oxygen, or without hydrogens" {
  expect standard_text("CH3-CH-Cl-CH3") == "8: this Cl has 2 bonds, but must have 1"
  expect standard_text("OCH3CH3") == "2: this C has 5 bonds, but must have 4"
  expect standard_text(each("CCClC", "CCClCOH")) == "3: this Cl has 2 bonds, but must have 1"
  expect standard_text("CCOHC") == "3: this O has 3 bonds, but must have 2"
}

test "a group is a branch only if its whole count matches" {
  expect standard_text("CH3OH1") == "CO"
  expect standard_text("CH3CH34") == "4: this C has 35 bonds, but must have 4"
  expect standard_text("CH3CHCl1CH3") == "8: a number can't go here, and rings aren't allowed"
}

test "brackets that begin a line hang from the first atom after them" {
  expect standard_text(each("(CH3)3COH", "(CH3)3-C-OH", "(CH3)(OH)C(CH3)2")) == "CC(C)(O)C"
  expect standard_text("(CH3)(C2H5)CH-OH") == "CCC(O)C"
  expect standard_text(each("(CH3)(CH2)2CH3", "(CH3)-(CH2)2-CH3", "(C2H5)C2H5")) == "CCCC"
  expect standard_text(each("(C)CO", "(C)(C)COH", "(OH)CC"))
    == "1: expected an element, such as C, O or Cl"
}

test "such a bracket joins by its one atom that lacks a bond" {
  expect standard_text(each("(CH3CH2)2O", "(CH2CH3)2O", "(CH3CH2O)C2H5", "(H(CH2)2)2O")) == "CCOCC"
  isopropyl_ether = each("((CH3)2CH)2O", "(CH3CHCH3)2O", "(CH3CH(O)CH3)CH(CH3)2")
  expect standard_text(isopropyl_ether) == standard_text("CC(C)OC(C)C")
}

test "such a bracket is a mistake unless just one bond is lacking" {
  expect standard_text("(CH3CH3)OH") == "2: this C has 5 bonds, but must have 4"
  expect standard_text("(CH2CH2)O") == "5: this C has 3 bonds, but must have 4"
  expect standard_text("(CH3CH)O") == "5: this C has 3 bonds, but must have 4"
  expect standard_text("(CH3)2CO") == "8: this O has 1 bond, but must have 2"

  // The outer bracket can't join by a bond that the inner one has left over.
  expect standard_text("((CH2CH2)CH3)OH") == "6: this C has 3 bonds, but must have 4"
}

test "a later bracket joins by its first atom" {
  expect standard_text("CH3CH(CH3CH2)OH") == "10: this C has 3 bonds, but must have 4"
  expect standard_text("CH3CH((CH3)2CH)OH") == "7: expected an element, such as C, O or Cl"
}

test "a line may begin with its first carbon's hydrogens" {
  expect standard_text(each("H3C-CH3", "H3CCH3", "H2CH-CH3", "(H3C)CH3")) == "CC"
  expect standard_text(each("(H3C)2CHOH", "HCOH(CH3)2", "H3CCHOHCH3")) == "CC(O)C"
  expect standard_text("H4C") == "C"
  expect standard_text("H2C-CH3") == "3: this C has 3 bonds, but must have 4"
}

test "no other atom's hydrogens may come before it" {
  refusal = "a number can't go here, and rings aren't allowed"
  expect standard_text(each("H2O", "H1Cl", "H3-C-CH3")) == "2: {refusal}"
  expect standard_text(each("CH3-H2C-OH", "CH3(H3C)")) == "6: {refusal}"
  expect standard_text("(CH3)H2COH") == "7: {refusal}"
}

test "an atom with the wrong number of bonds is refused" {
  expect standard_text("CC(C)(C)(C)C") == "2: this C has 5 bonds, but must have 4"
  expect standard_text("CO(C)C") == "2: this O has 3 bonds, but must have 2"
  expect standard_text("CClC") == "2: this Cl has 2 bonds, but must have 1"
  expect standard_text("CH3CH3CH3") == "1: this C has 5 bonds, but must have 4"
  expect standard_text("CH3-CH3-CH3") == "5: this C has 5 bonds, but must have 4"
  expect standard_text("CH3C(CH3)CH3") == "4: this C has 3 bonds, but must have 4"
  expect standard_text("CH3CH2O") == "7: this O has 1 bond, but must have 2"
  expect standard_text("CH4294967295") == "1: this C has 4,294,967,295 bonds, but must have 4"
}

test "a mistake is reported with its column" {
  expect standard_text(each("C=C", "C#C")) == "2: only single bonds are allowed"
  expect standard_text("C1CC1") == "2: a number can't go here, and rings aren't allowed"
  expect standard_text("CC ethane") == "3: a structure has no spaces, and a note begins with #"
  expect standard_text("CC(C") == "3: this bracket is never closed"
  expect standard_text("CC)C") == "3: this bracket was never opened"
  expect standard_text(each("C()C", "C-", "CCé")) == "3: expected an element, such as C, O or Cl"
  expect standard_text("CCN") == "3: N isn't one of C, H, O, F, Cl, Br and I"
}

test "the largest structure is read, even with each hydrogen as a branch" {
  text = "H" + each("C(H)(H)", "C(H)2").repeat(16) + "O-H"
  expect standard_text(text) == "C".repeat(16) + "O"
}

test "a huge structure is refused" {
  text = each(
    "C".repeat(100_000),
    "C(".repeat(100_000),
    "C(CH3)4000000000",
    "CH3(CH2)4000000000CH3",
    "(CH2)".repeat(100_000),
    "(".repeat(100_000) + "CH3",
    "(CH3)".repeat(100_000),
    "H4294967295CH4294967295",
    "(".repeat(30) + "CH3" + ")3C".repeat(30),
    "C2H5".repeat(100_000),
    "C(".repeat(30) + "CH3" + ")3".repeat(30),
  )
  expect standard_text(text).ends_with("this is larger than any formula that's allowed")
}

// The program and the model both refuse the text, or both read it as the same molecule.
fn expect_model_agrees(text: Str) {
  expected = read_structure(text)
  key: Text? = graph_of(parse_structure(text)).key() catch e {
    if e.message.starts_with("this is larger") and expected?.is_too_large() == true { return }
    none
  }

  expect (text, key) == (text, expected?.key())

  // As a book prints it, it's the same molecule, or the same mistake at the same character.
  for first in 0..if text.has('-') { typeset_dashes.size } else { 1 } {
    expect standard_text(with_typeset_dashes(with_subscripts(text), first)) == standard_text(text)
  }
}

// Each _ stands for some hydrogens, or none.
const skeletons: List<Text> = [
  "C_", "C_C_", "C_O_", "O_C_C_", "C_O_C_", "C_(I_)C_", "C_(C_)2C_",
  "(C_)2C_O_", "(C_C_)2O_", "((C_C_)C_)O_", "C_Cl_C_", "C_C_O_C_", "_C_C_", "(_C)2_C_",
]

test "a structure with any numbers of hydrogens is read only if they fill its bonds" {
  var texts: List<Text> = [""]
  pieces = each(skeletons).split('_').list()
  for piece in pieces[..pieces.size - 1] {
    texts = texts.flat_map(text => ["", "H", "H2", "H3", "H4", "H5"].map(h => "{text}{piece}{h}"))
  }

  for text in texts { expect_model_agrees(text) }
}

test "a bracket that's repeated any number of times is read only if there are bonds for it" {
  before = each("C", "CC", "CH", "CH2", "O", "CO", "Br")
  branch = each("C", "CH3", "H", "CH2")
  after = each("", "C", "H")
  for count in 0..=12 { expect_model_agrees("{before}({branch}){count}{after}") }
}

test "a double bond, a triple bond or a radical isn't filled in with hydrogens" {
  expect parse_structure(each("CH2CH2", "CHCH", "CH2O", "CH2CHCl", "CCH", "CH3CH2", "CH3C")) fails _
}

test "OHC at the start needs a hydrogen on a carbon, and any other mistake comes first" {
  expect standard_text(each("OHC", "OHCC", "OHC-C", "OHC(C)(C)C", "OHCCl", "OHCCOH"))
    == "1: OHC could be an aldehyde, so write HOC for an alcohol"
  expect standard_text(each("OH(CC)", "OH1CC", "O(H)CC", "OHC(H)2C(H)3")) == "CCO"
  expect parse_structure("OHCl") succeeds
  expect standard_text("OHC=C") == "4: only single bonds are allowed"
  expect standard_text("OHC(C)(C)(C)C") == "3: this C has 5 bonds, but must have 4"
}

// The ways to write an aldehyde's group at the start of a line, and anywhere after it.
const leading_aldehydes: List<Text> = [
  "OHC", "OCH", "O=CH", "HCO", "HC(O)", "CHO", "(OHC)", "(CHO)",
]

const later_aldehydes: List<Text> = ["CHO", "CH=O", "CH(O)", "C(O)H", "C(H)O", "OHC"]

// Each aldehyde is a chloride with that group in place of its Cl.
test "no aldehyde is read as a chain, however it's written" {
  (carbons, shows_hydrogens, bond) = (each(1..=5), each(false, true), each("", "-"))
  for graph in all_graphs(symbols_of(carbons, "Cl")) {
    for text in graph.atoms().flat_map(atom => spellings(graph, atom, none, shows_hydrogens)) {
      aldehydes = if text.strip_prefix("Cl") is some(rest) {
        leading_aldehydes.flat_map(group => ["{group}{bond}{rest}", "{group}({rest})"])
      } else {
        later_aldehydes.map(group => text.replace("Cl", bond + group))
      }

      for aldehyde in aldehydes { expect parse_structure(aldehyde) fails _ }
    }
  }
}

test "a number after a bracket needs a hydrogen on a carbon" {
  refusal = "a number after a bracket needs the hydrogens written"
  expect standard_text(each("C(C)4", "C(C)2C", "C(C)1CC(C)1", "C(C)2OH", "C(C)5", "C(C)4000000000"))
    == "5: {refusal}"
  expect standard_text(each("C(C(C)2)2", "CCO(H)1")) == "7: {refusal}"
  expect standard_text(each("(C)2CO", "(C)2COH")) == "4: {refusal}"
  expect standard_text(each("CC\nC(C)2", "CC\nC(C)2OH")) == "8: {refusal}"
  expect standard_text("C(H)4") == "C"
}

// None of these has an H that could be a carbon's, or a number after a bracket.
const bare_pieces: List<Text> = [
  "C", "OH", "OH2", "Cl", "C1", "(", "(C)", "=", " ", "\n", "é", "C(C)(C)(C)(C)(C)",
]

test "with no H but an oxygen's, the first number after a bracket is the mistake that's reported" {
  refusal = "a number after a bracket needs the hydrogens written"
  pairs = bare_pieces.flat_map(first => bare_pieces.map(second => first + second))
  runs = pairs + bare_pieces + ["", "C".repeat(100)]
  start = each("", "HO", "HOH")
  for before in runs {
    opening = "{start}{before})"
    for after in runs + ["C(C)99OH"] {
      text = "{opening}2{after}"
      expect (text, standard_text(text)) == (text, "{opening.char_count() + 1}: {refusal}")
    }
  }
}

// A number there may close a ring, lengthen the chain or count branches. With no hydrogens to tell
// which, any reading could be a molecule that wasn't meant.
test "a structure without hydrogens is refused with a number anywhere, or a ring's pair of them" {
  number = each(1..=4)
  for graph in all_graphs(symbols_of(each(1..=5), each("", "O", "Cl"))) {
    for text in graph.atoms().flat_map(atom => spellings(graph, atom, none, false)) {
      for end in 0..=text.size {
        marked = "{text[..end]}{number}{text[end..]}"
        expect parse_structure(marked) fails _
        for start in 0..end {
          expect parse_structure("{marked[..start]}{number}{marked[start..]}") fails _
        }
      }
    }
  }
}

test "hydrogens on a carbon are checked, however they're written" {
  expect standard_text("C(H)2C(H)2") == "6: this C has 3 bonds, but must have 4"
  expect standard_text("C(H)(H)C(H)-H") == "8: this C has 3 bonds, but must have 4"
  expect standard_text("HCC") == "3: this C has 1 bond, but must have 4"
  expect standard_text(each("HC(H)2C(H)3", "C(H)3C(H)2-H")) == "CC"
  expect standard_text(each("CCO(H)", "CCO-H", "H-O-CC", "O(CC)H")) == "CCO"
}

table Token | text: Str {
  carbon    | "C"
  oxygen    | "O"
  chlorine  | "Cl"
  hydrogen  | "H"
  two       | "2"
  open      | "("
  close     | ")"
  dash      | "-"
}

test "every short run of tokens is read as the model reads it" {
  var texts: List<Text> = [each(Token.all).text]
  for _ in 0..4 {
    texts = texts.flat_map(text => Token.all.map(token => text + token.text))
    for text in texts { expect_model_agrees(text) }
  }
}

test "any run of tokens is read as the model reads it" (tokens: List<Token>) {
  expect_model_agrees(tokens.map(token => token.text).join(""))
}

// Random tokens seldom make a structure, so this starts from one.
test "a structure with a typing slip is read as the model reads it" {
  text = each(
    "CH3C(CH3)2CH2OH",
    "CC(C(C)2F)(-C)C",
    "CC(C(C)(C)F)(-C)C",
    "HOCH(CH2-CH3)2",
    "C(C(CH3)3)3Br",
    "IC(H)2C(H)3",
    "CH3-(CH2)2CH((CH2)F)CH3",
    "C2H5CH(C2H5)OC2H5",
    "((CH3)2CH)(CH3CHCH3)CH-OH",
    "(CH3CH(O)CH3)-(CH2)2H",
    "((CH3CH2)CH2)2O",
    "H3C-CHClCH3",
    "(H3C)(H2CCH3)(HC(CH3)2)COH",
    "CH3CClCH3CHC2H5CH3",
    "CH2OH-C(CHCH3H)CH3(CH3)",
  )
  expect_model_agrees_on_slips(text)
}

test "a condensed formula with a typing slip is read as the model reads it" (seed: u64) {
  catalog = catalog_of(sim.one_of(["C5H12", "C5H12O", "C4H9Cl"]))
  isomer = catalog.isomer(1 + Sim.below(catalog.count()))
  expect_model_agrees_on_slips(condensed_text(graph_of(isomer), seed))
}

fn expect_model_agrees_on_slips(text: Str) {
  slips = Token.all.map(token => Text(token.text)) + ["", "0", "1", "3", "4", "F", "Br", "I"]
  for at in 0..=text.size {
    for typed in slips {
      expect_model_agrees("{text[..at]}{typed}{text[at..]}")
      if at < text.size { expect_model_agrees("{text[..at]}{typed}{text[at + 1..]}") }
    }
  }
}
