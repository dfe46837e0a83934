import ./fixtures { catalog_of, isomers_of }
import /test/model { all_graphs, formula_of, graph_of, symbols_of }

fn counts_up_to(carbons: Int, other: Str) -> List<Int> {
  List.filled_by(carbons, i => Int(catalog_of(formula_of(i + 1, other)).count()))
}

// These are sequences A000602 and A000598 in the On-Line Encyclopedia of Integer Sequences. The
// last list is the alcohols, which are as many as the halides, added to the ethers.
test "the counts are the published ones" {
  expect counts_up_to(12, "") == [1, 1, 1, 2, 3, 5, 9, 18, 35, 75, 159, 355]
  expect counts_up_to(10, each("F", "Cl", "Br", "I")) == [1, 1, 2, 4, 8, 17, 39, 89, 211, 507]
  expect counts_up_to(10, "O") == [1, 2, 3, 7, 14, 32, 72, 171, 405, 989]
}

test "the isomers are the model's, each once" {
  carbons = each(1..=7)
  other = each("", "O", "Cl")
  listed = isomers_of(formula_of(carbons, other)).map(isomer => graph_of(isomer).key())
  expect listed.sorted()
    == all_graphs(symbols_of(carbons, other)).map(graph => graph.key()).sorted()
}

test "an isomer has its own number, and none under another formula" {
  catalog = catalog_of("C6H13Br")
  for number in 1..=catalog.count() {
    expect catalog.number_of(catalog.isomer(number)) == number
    expect catalog_of("C6H13I").number_of(catalog.isomer(number)) is none
    expect catalog_of("C5H11Br").number_of(catalog.isomer(number)) is none
  }
}
