import ./fixtures { selection_of }
import /test/model { all_graphs, formula_of, graph_of, symbols_of }

// The alcohols are sequence A000598 in the On-Line Encyclopedia of Integer Sequences.
test "each kind's counts are the published ones" {
  expect List.filled_by(10, i => Int(selection_of(formula_of(i + 1, "O"), :alcohols).count()))
    == [1, 1, 2, 4, 8, 17, 39, 89, 211, 507]
  expect List.filled_by(9, i => Int(selection_of(formula_of(i + 2, "O"), :ethers).count()))
    == [1, 1, 3, 6, 15, 33, 82, 194, 482]
}

test "a kind's isomers are the model's, each once" {
  carbons = each(2..=7)
  kind = each(Kind.all)
  selection = selection_of(formula_of(carbons, "O"), kind)
  listed = selection.numbers.map(number => graph_of(selection.catalog.isomer(number)).key())
  graphs = all_graphs(symbols_of(carbons, "O")).filter(graph => graph.kind() == kind.singular)
  expect listed.sorted() == graphs.map(graph => graph.key()).sorted()
}

test "the alcohols and then the ethers have every number, in order" {
  formula = formula_of(each(2..=10), "O")
  whole = selection_of(formula)
  expect whole.numbers == List.filled_by(whole.catalog.count(), i => i + 1)
  expect selection_of(formula, :alcohols).numbers + selection_of(formula, :ethers).numbers
    == whole.numbers
}

test "a formula with none of the kind is refused" {
  expect selection_of("CH4O", :ethers) fails NoneOfKind { kind: :ethers, .. }
  formula = formula_of(each(1, 4), each("", "F", "Cl", "Br", "I"))
  expect selection_of(formula, each(Kind.all)) fails NoneOfKind { .. }
}
