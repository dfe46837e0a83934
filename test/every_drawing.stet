// Reads back every drawing that the built program, $PROGRAM, can print.
import cores
import exec { any_argument }
import io
import system
import ./drawing_model { read_drawing }
import ./model { Graph, formula_of, other_atoms, symbols_of }
import ./structure_model { read_structure }

// Sequences A000602 and A000598 in the On-Line Encyclopedia of Integer Sequences, from no carbons.
const alkanes: List<Int> = [1, 1, 1, 1, 2, 3, 5, 9, 18, 35, 75, 159, 355, 802, 1858, 4347, 10359]

const alkyls: List<Int> = [
  1, 1, 1, 2, 4, 8, 17, 39, 89, 211, 507, 1238, 3057, 7639, 19241, 48865, 124906,
]

data Wrong { what: Text }

fn published_count(carbons: Int, other: Str) -> Int {
  if other == "" { return alkanes[carbons] }
  if other != "O" { return alkyls[carbons] }

  // An oxygen joins two alkyl groups, in either order. In an alcohol, one has no carbons.
  var ordered_pairs = 0
  for left in 0..=carbons { ordered_pairs += alkyls[left] * alkyls[carbons - left] }
  (ordered_pairs + if carbons % 2 == 0 { alkyls[carbons / 2] } else { 0 }) / 2
}

// Isomers are numbered in order of this: alcohols before ethers, and then longer chains first.
fn place_in_order(graph: Graph) -> (Bool, Int) {
  is_ether = graph.symbols.find("O") is some(oxygen) and graph.hydrogens(oxygen) == 0
  (is_ether, -graph.longest_chain())
}

// Returns the molecule that's drawn, if it's the one in the heading.
fn read_isomer(number: Int, heading: Str, drawing: Str) -> Graph {
  structure = heading.strip_prefix("Isomer {number}: ") else fail Wrong { what: "its number" }
  written = read_structure(structure) else fail Wrong { what: "its structure can't be read" }
  drawn = read_drawing(drawing) catch e { fail Wrong { what: "{e}" } }
  if drawn.key() != written.key() { fail Wrong { what: "it shows another molecule" } }
  drawn
}

// Returns the first thing that's wrong with a formula's listing.
fn fault_in(listing: Str, carbons: Int, other: Str) -> Text? {
  blocks = listing.split_text("\n\n").list()
  count = published_count(carbons, other)
  title = "{formula_of(carbons, other)} has {count.with_noun("isomer", "isomers")}."
  if blocks[0] != title or blocks.size != 1 + 2 * count { return "expected: {title}" }

  symbols = symbols_of(carbons, other).sorted()
  var seen = Set<Text>(), last_place = (false, -carbons)
  for number in 1..=count {
    (heading, drawing) = (blocks[2 * number - 1], blocks[2 * number])
    graph = read_isomer(number, heading, drawing) catch e {
      return "{heading}: {e.what}\n{drawing}"
    }

    if graph.symbols.sorted() != symbols { return "{heading}: it has another formula" }
    if not seen.add(graph.key()) { return "{heading}: it's a repeat" }
    place = place_in_order(graph)
    if place < last_place { return "{heading}: it's out of order" }
    last_place = place
  }

  none
}

fn main() -> u8 {
  program = Env.get("PROGRAM") else panic("PROGRAM isn't set")
  var formulas = List<(Int, Text)>()
  for carbons in reverse 1..17 {
    for other in other_atoms { formulas.push((carbons, other)) }
  }

  faults = cores.map(formulas, ((carbons, other)) => {
    formula = formula_of(carbons, other)
    listing = exec.output("{program} draw {any_argument(formula)}", timeout: 10m)
    fault_in(listing, carbons, other).map(fault => "{formula}: {fault}")
  })

  for fault in faults.filter_map(fault => fault) { io.print_error(fault) }
  if faults.all(fault => fault is none) { 0 } else { 1 }
}
