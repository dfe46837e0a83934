// Reads bracket notation as README.md describes it, and shares nothing with the program's reader.
import ./model { Graph }

const digits = ascii_set("0123456789")
const symbols: List<Text> = ["Cl", "Br", "C", "O", "F", "I", "H"]
const bare_branches: List<Text> = ["F", "Cl", "Br", "I", "OH", "CH3", "C2H5"]

// Returns none if the text isn't a structure, or an atom has the wrong number of bonds. The
// condensed forms come second, so they can't change what any other line means.
pub fn read_structure(text: Str) -> Graph? {
  read_as(text, is_condensed: false) else read_as(text, is_condensed: true)
}

fn read_as(text: Str, is_condensed: Bool) -> Graph? {
  graph = try written_atoms(try without_repeats(text), is_condensed)
  is_exact = graph.atoms().any(atom => {
    graph.symbols[atom] == "C" and graph.neighbors[atom].any(next => graph.symbols[next] == "H")
  })

  has_repeat = text.split(')').list()[1..].any(after => after.skip(0, digits) > 0)
  if (has_repeat or is_condensed) and not is_exact { return none }

  could_be_aldehyde = text.strip_prefix("OH") is some(rest) and cut_atom(rest) is some(("C", _, _))
  if could_be_aldehyde and not is_exact { return none }

  for atom in 0..graph.symbols.size {
    free_bonds = graph.hydrogens(atom)
    if free_bonds < 0 or (free_bonds > 0 and is_exact) { return none }
  }

  without_hydrogens(graph)
}

// Takes a number off the front of the text. It's 1 if there's none.
fn cut_count(text: Str) -> (Int, Str)? {
  end = text.skip(0, digits)
  if end == 0 { return (1, text) }
  if text.starts_with("0") { return none }
  (try text[..end].to_int(), text[end..])
}

// Spells out C(H)2 as C(H)(H).
fn without_repeats(text: Str) -> Text? {
  var done = "", openings = List<Int>(), rest = text
  while not rest.is_empty() {
    character = rest[..1]
    rest = rest[1..]
    if character == "(" { openings.push(done.size) }
    done.add(character)
    if character == ")" {
      (copies, after) = try cut_count(rest)
      if copies > if done.ends_with("(CH2)") { 99 } else { 4 } { return none }
      done.add(done[try openings.pop()..].repeat(copies - 1))
      rest = after
    }
  }

  if openings.is_empty() { done } else { none }
}

// An open bracket is a branch of an atom, or else begins a line. That kind has the number of its
// first atom, and the atoms that the brackets before it will join by.
type Fork = branch(Int) | opening(Int, List<Int>)

// Every atom that's written, even the hydrogens. The brackets have to be balanced.
fn written_atoms(text: Str, is_condensed: Bool) -> Graph? {
  var graph = Graph {}, last: Int? = none, forks = List<Fork>(), rest = text
  var waiting = List<Int>()  // These are joined to the next atom.
  while not rest.is_empty() {
    before = text[..text.size - rest.size]
    is_link = is_condensed and rest.starts_with("(CH2)")
    if rest[0] is '(' | ')' | '-' and not is_link {
      if before.ends_with("-") { return none }
      if rest[0] == '-' {
        if last is none and waiting.is_empty() { return none }
      } else if rest[0] == ')' {
        if before.ends_with("(") or last is none { return none }
        match try forks.pop() {
          :branch(atom) => last = atom
          :opening(start, earlier) => {
            waiting = earlier + [try only_free_bond(graph, start)]
            last = none
          }
        }
      } else if last is some(atom) {
        if before.ends_with("(") { return none }
        forks.push(:branch(atom))
      } else {
        if not is_condensed { return none }
        forks.push(:opening(graph.symbols.size, replace(edit waiting, [])))
      }

      rest = rest[1..]
      continue
    }

    if is_condensed and last is none and waiting.is_empty() and rest.starts_with("H") {
      (count, after) = try cut_count(rest[1..])
      if count <= 4 and after.starts_with("C") and not after.starts_with("Cl") {
        waiting = List.filled_by(count, _ => graph.add_atom("H"))
        rest = after
      }
    }

    is_ethyl = is_condensed and rest.starts_with("C2H5")
    is_after_carbon = last is some(carbon)
      and graph.symbols[carbon] == "C"
      and not (before.ends_with("-") or before.ends_with("("))
    branch = if is_condensed and is_after_carbon { bare_branch(rest) } else { none }
    (symbol, hydrogens, after) = if is_link {
      ("C", 2, rest[5..])
    } else if is_ethyl {
      ("C", 2, rest[4..])
    } else if branch is some(halogen) and symbols.has(halogen) {
      (halogen, 0, rest[halogen.size..])
    } else {
      try cut_atom(rest)
    }

    atom = add_with_hydrogens(edit graph, symbol, hydrogens)
    if is_ethyl { graph.add_bond(atom, add_with_hydrogens(edit graph, "C", 3)) }
    if last is some(earlier) { graph.add_bond(earlier, atom) }
    for earlier in replace(edit waiting, []) { graph.add_bond(earlier, atom) }
    if branch is none { last = atom }
    rest = after
  }

  if last is none or text.ends_with("-") { none } else { graph }
}

// The atom from `start` on that lacks a bond, if just one bond is lacking.
fn only_free_bond(graph: Graph, start: Int) -> Int? {
  [atom] = graph.atoms()[start..].filter(atom => graph.hydrogens(atom) != 0) else return none
  if graph.hydrogens(atom) == 1 { atom } else { none }
}

// The group at the front of the text, if it's one that needs no brackets.
fn bare_branch(text: Str) -> Str? {
  for group in bare_branches {
    if text.strip_prefix(group) is some(after) and after.skip(0, digits) == 0 { return group }
  }

  none
}

// Takes a symbol and its hydrogens off the front of the text.
fn cut_atom(text: Str) -> (Str, Int, Str)? {
  symbol = try symbols.first_where(symbol => text.starts_with(symbol))
  rest = text[symbol.size..]
  if not rest.starts_with("H") { return (symbol, 0, rest) }
  (hydrogens, after) = try cut_count(rest[1..])
  if hydrogens > 4 { none } else { (symbol, hydrogens, after) }
}

fn add_with_hydrogens(edit graph: Graph, symbol: Str, hydrogens: Int) -> Int {
  atom = graph.add_atom(symbol)
  for _ in 0..hydrogens { graph.add_bond(atom, graph.add_atom("H")) }
  atom
}

fn without_hydrogens(graph: Graph) -> Graph {
  kept = graph.atoms().filter(atom => graph.symbols[atom] != "H")
  Graph {
    symbols: kept.map(atom => graph.symbols[atom]),
    neighbors: kept.map(atom => graph.neighbors[atom].filter_map(next => kept.find(next))),
  }
}
