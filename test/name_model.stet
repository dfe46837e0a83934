// Names a molecule straight from README.md's words, by listing every chain and direction. It shares
// nothing with the program's naming.
import ./model { Graph }
import ./name_reader { bracket_multipliers, halogens, multipliers, stems }

// One way to name a chain, with all that it's preferred for, from the most important. Low is best.
data Candidate {
  hydroxyl: Int,
  fewer_branches: Int,
  sorted_locants: List<Int>,
  cited_locants: List<Int>,
  place: (Text, List<Int>),
  name: Text,
}

Candidate is Ordered

pub fn model_name(graph: Graph) -> Text {
  carbons = graph.atoms().filter(atom => graph.symbols[atom] == "C")
  alcohol_carbon = carbons.find_where(atom => graph.neighbors[atom].any(next => is_oh(graph, next)))
  paths = carbons
    .flat_map(first => paths_from(graph, first, none))
    .filter(path => alcohol_carbon is not some(at) or path.has(carbons[at]))
  best_of(graph, paths, none, "").name
}

fn is_oh(graph: Graph, atom: Int) -> Bool {
  graph.symbols[atom] == "O" and graph.hydrogens(atom) == 1
}

// Every chain of carbons that begins at `first`, and leads away from `before`.
fn paths_from(graph: Graph, first: Int, before: Int?) -> List<List<Int>> {
  var paths: List<List<Int>> = [[first]]
  for next in graph.neighbors[first] {
    if next == before or graph.symbols[next] != "C" { continue }
    for rest in paths_from(graph, next, first) { paths.push([first] + rest) }
  }

  paths
}

// A branch hangs from the atom `joined`, and has an ending. A parent has neither.
fn best_of(graph: Graph, paths: [List<Int>], joined: Int?, ending: Str) -> Candidate {
  longest = paths.map(path => path.size).max()
  candidates = paths
    .filter(path => path.size == longest)
    .map(path => candidate_of(graph, path, joined, ending))
  best = candidates.min() else panic("there's no chain")
  if candidates.any(other => other.place == best.place and other.name != best.name) {
    panic("the rules don't decide between {best.name} and another name")
  }

  best
}

fn candidate_of(graph: Graph, path: [Int], joined: Int?, ending: Str) -> Candidate {
  var hydroxyl = 0, locants = Map<Text, List<Int>>()
  for at, atom in path {
    for next in graph.neighbors[atom] {
      if next == joined or path.has(next) { continue }
      if is_oh(graph, next) {
        hydroxyl = at + 1
      } else {
        locants.get_or_insert(branch_name(graph, next, atom), []).push(at + 1)
      }
    }
  }

  has_locants = not (path.size == 1 or (path.size == 2 and joined is none))
  var name = "", cited_locants = List<Int>()
  for branch in locants.keys().sorted_by(branch => place_of(branch)) {
    own = locants.get(branch) else panic("it's a key")
    if not name.is_empty() { name.add("-") }
    if has_locants { name.add("{own.map(locant => "{locant}").join(",")}-") }
    name.add(
      (if branch[0] is '(' | '[' | '{' { bracket_multipliers } else { multipliers })[own.size - 1]
    )
    name.add(branch)
    cited_locants.extend(own)
  }

  name.add(stems[path.size - 1])
  if joined is not none {
    name.add(ending)
  } else if hydroxyl == 0 {
    name.add("ane")
  } else {
    name.add(if has_locants { "an-{hydroxyl}-ol" } else { "anol" })
  }

  Candidate {
    hydroxyl,
    fewer_branches: -cited_locants.size,
    sorted_locants: cited_locants.sorted(),
    cited_locants,
    place: place_of(name),
    name,
  }
}

fn branch_name(graph: Graph, atom: Int, joined: Int) -> Text {
  for (symbol, prefix) in halogens {
    if graph.symbols[atom] == symbol { return prefix }
  }

  best = if graph.symbols[atom] == "O" {
    first = graph.neighbors[atom].first_where(next => next != joined) else panic("it's an OH")
    best_of(graph, paths_from(graph, first, atom), atom, "oxy")
  } else {
    best_of(graph, paths_from(graph, atom, joined), joined, "yl")
  }

  if best.cited_locants.is_empty() { return best.name }
  if best.name.contains("]") { return "\{{best.name}}" }
  if best.name.contains(")") { "[{best.name}]" } else { "({best.name})" }
}

// Where a name comes in alphabetical order.
fn place_of(name: Str) -> (Text, List<Int>) {
  var letters = "", locants = List<Int>(), number = 0
  for byte in name.bytes {
    if byte is '0'..='9' {
      number = 10 * number + Int(byte - '0')
      continue
    }

    if number > 0 { locants.push(replace(edit number, 0)) }
    if byte is 'a'..='z' { letters.push(byte) }
  }

  (letters, locants)
}
