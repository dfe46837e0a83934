// Reads back every drawing that the built program, $PROGRAM, can print.
import ./all_formulas { check_all_listings }
import ./drawing_model { read_drawing }
import ./listing { Fault, Listing }
import ./model { Graph, formula_of, symbols_of }

// Sequences A000602 and A000598 in the On-Line Encyclopedia of Integer Sequences, from no carbons.
const alkanes: List<Int> = [1, 1, 1, 1, 2, 3, 5, 9, 18, 35, 75, 159, 355, 802, 1858, 4347, 10359]

const alkyls: List<Int> = [
  1, 1, 1, 2, 4, 8, 17, 39, 89, 211, 507, 1238, 3057, 7639, 19241, 48865, 124906,
]

fn published_count(carbons: Int, other: Str) -> Int {
  if other == "" { return alkanes[carbons] }
  if other != "O" { return alkyls[carbons] }

  // An oxygen joins two alkyl groups, in either order. In an alcohol, one has no carbons.
  var ordered_pairs = 0
  for left in 0..=carbons { ordered_pairs += alkyls[left] * alkyls[carbons - left] }
  (ordered_pairs + if carbons % 2 == 0 { alkyls[carbons / 2] } else { 0 }) / 2
}

// Isomers are numbered in order of this: alcohols before ethers, and then longer chains first.
fn place_in_order(graph: Graph) -> (Bool, Int) {
  is_ether = graph.symbols.find("O") is some(oxygen) and graph.hydrogens(oxygen) == 0
  (is_ether, -graph.longest_chain())
}

fn check_drawings(listing: Listing, carbons: Int, other: Str) {
  count = published_count(carbons, other)
  title = "{formula_of(carbons, other)} has {count.with_noun("isomer", "isomers")}."
  if listing.title != title or listing.isomers.size != count {
    fail Fault { what: "expected: {title}" }
  }

  symbols = symbols_of(carbons, other).sorted()
  var seen = Set<Text>(), last_place = (false, -carbons)
  for isomer in listing.isomers {
    graph = read_drawing(isomer.drawing) catch e { fail isomer.fault("{e}\n{isomer.drawing}") }
    if graph.key() != isomer.graph().key() {
      fail isomer.fault("it shows another molecule\n{isomer.drawing}")
    }

    if graph.symbols.sorted() != symbols { fail isomer.fault("it has another formula") }
    if not seen.add(graph.key()) { fail isomer.fault("it's a repeat") }
    place = place_in_order(graph)
    if place < last_place { fail isomer.fault("it's out of order") }
    last_place = place
  }
}

fn main() -> u8 { check_all_listings(has_names: false, check_drawings) }
