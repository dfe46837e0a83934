// Reads bracket notation as README.md describes it, and shares nothing with the program's reader.
import ./model { Graph }

const digits = ascii_set("0123456789")
const symbols: List<Text> = ["Cl", "Br", "C", "O", "F", "I", "H"]

// Returns none if the text isn't a structure, or an atom has the wrong number of bonds.
pub fn read_structure(text: Str) -> Graph? {
  graph = try written_atoms(try without_repeats(text))
  is_exact = graph.atoms().any(atom => {
    graph.symbols[atom] == "C" and graph.neighbors[atom].any(next => graph.symbols[next] == "H")
  })

  if not is_exact and text.split(')').list()[1..].any(after => after.skip(0, digits) > 0) {
    return none
  }

  for atom in 0..graph.symbols.size {
    free_bonds = graph.hydrogens(atom)
    if free_bonds < 0 or (free_bonds > 0 and is_exact) { return none }
  }

  without_hydrogens(graph)
}

// Takes a number off the front of the text. It's 1 if there's none.
fn cut_count(text: Str) -> (Int, Str)? {
  end = text.skip(0, digits)
  if end == 0 { return (1, text) }
  if text.starts_with("0") { return none }
  (try text[..end].to_int(), text[end..])
}

// Spells out C(H)2 as C(H)(H).
fn without_repeats(text: Str) -> Text? {
  var done = "", openings = List<Int>(), rest = text
  while not rest.is_empty() {
    character = rest[..1]
    rest = rest[1..]
    if character == "(" { openings.push(done.size) }
    done.add(character)
    if character == ")" {
      (copies, after) = try cut_count(rest)
      if copies > 4 { return none }
      done.add(done[try openings.pop()..].repeat(copies - 1))
      rest = after
    }
  }

  if openings.is_empty() { done } else { none }
}

// Every atom that's written, even the hydrogens. The brackets have to be balanced.
fn written_atoms(text: Str) -> Graph? {
  if ["((", "()", "-(", "-)", "--"].any(pair => text.contains(pair)) { return none }
  if text.is_empty() or text[0] is '(' | '-' or text.ends_with("-") { return none }

  var graph = Graph {}, last: Int? = none, forks = List<Int?>(), rest = text
  while not rest.is_empty() {
    if rest[0] is '(' | ')' | '-' {
      if rest[0] == '(' { forks.push(last) }
      if rest[0] == ')' { last = try forks.pop() }
      rest = rest[1..]
      continue
    }

    symbol = try symbols.first_where(symbol => rest.starts_with(symbol))
    rest = rest[symbol.size..]
    atom = graph.add_atom(symbol)
    if last is some(earlier) { graph.add_bond(earlier, atom) }
    last = atom

    if rest.starts_with("H") {
      (count, after) = try cut_count(rest[1..])
      if count > 4 { return none }
      for _ in 0..count { graph.add_bond(atom, graph.add_atom("H")) }
      rest = after
    }
  }

  graph
}

fn without_hydrogens(graph: Graph) -> Graph {
  kept = graph.atoms().filter(atom => graph.symbols[atom] != "H")
  Graph {
    symbols: kept.map(atom => graph.symbols[atom]),
    neighbors: kept.map(atom => graph.neighbors[atom].filter_map(next => kept.find(next))),
  }
}
