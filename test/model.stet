// A slow and obvious model of the spec, which shares no logic with the program: a molecule is a
// list of atoms, each with a list of its neighbors. Hydrogens are left out.
import /src/group { Group }
import /src/molecule { Molecule }

pub data Graph { symbols: List<Text> = [], neighbors: List<List<Int>> = [] }

// What a formula may have besides carbon and hydrogen.
pub const other_atoms: List<Text> = ["", "O", "F", "Cl", "Br", "I"]

pub fn proper_bonds(symbol: Str) -> Int {
  match symbol {
    "C" => 4
    "O" => 2
    else => 1
  }
}

pub fn Graph.atoms(self) -> List<Int> { List.filled_by(@symbols.size, atom => atom) }

pub fn Graph.add_atom(edit self, symbol: Str) -> Int {
  @symbols.push(symbol)
  @neighbors.push([])
  @symbols.size - 1
}

pub fn Graph.add_bond(edit self, a: Int, b: Int) {
  @neighbors[a].push(b)
  @neighbors[b].push(a)
}

pub fn Graph.hydrogens(self, atom: Int) -> Int {
  proper_bonds(@symbols[atom]) - @neighbors[atom].size
}

// Whether it has more atoms than a formula may.
pub fn Graph.is_too_large(self) -> Bool {
  carbons = @symbols.count(symbol => symbol == "C")
  carbons > 16 or @symbols.size > carbons + 1
}

// "alcohol" if it has an OH, "ether" if it has an oxygen between two carbons, and else empty.
pub fn Graph.kind(self) -> Text {
  oxygen = @symbols.find("O") else return ""
  if @hydrogens(oxygen) > 0 { return "alcohol" }
  if @neighbors[oxygen].all(atom => @symbols[atom] == "C") { "ether" } else { "" }
}

// How many carbons are in the longest chain of carbons.
pub fn Graph.longest_chain(self) -> Int {
  @atoms().map(atom => @chain_from(atom, none)).max() else 0
}

fn Graph.chain_from(self, atom: Int, parent: Int?) -> Int {
  if @symbols[atom] != "C" { return 0 }
  var longest = 0
  for next in @neighbors[atom] {
    if next != parent { longest = max(longest, @chain_from(next, atom)) }
  }

  1 + longest
}

// Two graphs have the same key just when they're the same molecule. If there's an atom besides
// carbon, it saves time to start only from there.
pub fn Graph.key(self) -> Text {
  others = @atoms().filter(atom => @symbols[atom] != "C")
  starts = if others.is_empty() { @atoms() } else { others }
  starts.map(atom => @key_from(atom, none)).min() else "H2"
}

fn Graph.key_from(self, atom: Int, parent: Int?) -> Text {
  branches = @neighbors[atom].filter(next => next != parent).map(next => @key_from(next, atom))
  "({@symbols[atom]}{branches.sorted().join("")})"
}

// Every molecule of these atoms, once. Each is grown an atom at a time, from any atom, in any
// order.
pub fn all_graphs(symbols: [Text]) -> List<Graph> {
  var found = Map<Text, Graph>()
  if symbols.size == 1 { return [Graph { symbols: [symbols[0]], neighbors: [[]] }] }
  for last in Set.of(symbols) {
    var others = copy symbols
    _ = others.remove(symbols.find(last) else panic("it came from the list"))
    for smaller in all_graphs(others) {
      for atom in 0..smaller.symbols.size {
        if smaller.hydrogens(atom) == 0 { continue }
        var graph = smaller
        graph.add_bond(atom, graph.add_atom(last))
        found[graph.key()] = graph
      }
    }
  }

  found.values()
}

pub fn graph_of(molecule: Molecule) -> Graph {
  var graph = Graph {}
  left = add_group(edit graph, molecule.left)
  right = add_group(edit graph, molecule.right)
  if left is some(a) and right is some(b) { graph.add_bond(a, b) }
  graph
}

fn add_group(edit graph: Graph, group: Group) -> Int? {
  (symbol, branches): (Str, List<Group>) = match group {
    :end(:hydrogen) => return none
    :end(:fluorine) => ("F", [])
    :end(:chlorine) => ("Cl", [])
    :end(:bromine) => ("Br", [])
    :end(:iodine) => ("I", [])
    :end(_) => panic("an end atom makes one bond")
    :oxygen(next) => ("O", [next.value])
    :carbon(on) => ("C", [on.first, on.second, on.third])
  }

  atom = graph.add_atom(symbol)
  for branch in branches {
    if add_group(edit graph, branch) is some(next) { graph.add_bond(atom, next) }
  }

  atom
}

// The atoms of a formula: this many carbons, and `other` unless it's empty.
pub fn symbols_of(carbons: Int, other: Str) -> List<Text> {
  var symbols = List.filled_by(carbons, _ => Text("C"))
  if not other.is_empty() { symbols.push(other) }
  symbols
}

// The formula of those atoms.
pub fn formula_of(carbons: Int, other: Str) -> Text {
  start = if carbons == 1 { Text("C") } else { "C{carbons}" }
  "{start}H{2 * carbons + if other is "" | "O" { 2 } else { 1 }}{other}"
}

// All that may be printed in place of a hyphen or a bond.
pub const typeset_dashes: List<Text> = [
  "\u{2010}",
  "\u{2011}",
  "\u{2012}",
  "\u{2013}",
  "\u{2014}",
  "\u{2212}",
]

// Prints the text's dashes as each of those in turn, beginning at position `first` among them.
pub fn with_typeset_dashes(text: Str, first: Int) -> Text {
  var printed = ""
  for at, part in text.split('-').list() {
    if at > 0 {
      printed.add(typeset_dashes[(first + at - 1) % typeset_dashes.size])
    }

    printed.add(part)
  }

  printed
}

pub fn with_subscripts(text: Str) -> Text {
  var printed = Text(text)
  for digit, subscript in "₀₁₂₃₄₅₆₇₈₉".char_list() {
    printed = printed.replace("{digit}", "{subscript}")
  }

  printed
}
