// Writes a molecule as a textbook might, choosing at random among the condensed forms. It starts
// from the molecule, so it knows the right answer without reading anything.
import random
import ./model { Graph }

const bare_groups: List<Text> = ["F", "Cl", "Br", "I", "OH", "CH3", "C2H5"]
const repeated: List<Text> = ["(CH2)", "(CH3)", "(H3C)", "(C2H5)", "(CH3CH2)", "((CH3)2CH)"]

type Writer { graph: Graph, rng: random.Rng }

pub fn condensed_text(graph: Graph, seed: u64) -> Text {
  var writer = Writer { graph, rng: random.new(seed) }
  var text = writer.line(graph.atoms(), joined: none)
  for bracket in repeated {
    if not text.contains(bracket.repeat(2)) { continue }
    for count in reverse 2..17 {
      text = text.replace(bracket.repeat(count), "{bracket}{count}")
    }
  }

  text
}

// Writes these atoms from any one of them. If they're in a bracket, it joins by the atom `joined`.
fn Writer.line(edit self, atoms: [Int], joined: Int?) -> Text {
  first = @rng.choice(atoms) else panic("a line has an atom")
  var opening = "", others = List<Int>()
  for next in @neighbors(first, atoms) {
    side = side_of(@graph, next, first).filter(atom => atoms.has(atom))
    if side.all(atom => atom != joined) and @is_heads() {
      opening.add("({@line(side, next)})")
    } else {
      others.push(next)
    }
  }

  if not opening.is_empty() and @is_heads() { opening.push('-') }
  opening + @chain(first, others, atoms, begins_line: opening.is_empty())
}

// Writes an atom and these of its neighbors, with all that's beyond them.
fn Writer.chain(
  edit self,
  atom: Int,
  take neighbors: List<Int>,
  atoms: [Int],
  begins_line: Bool,
) -> Text {
  var text = @label(atom, begins_line)
  methyl = neighbors.find_where(next => @is_carbon_with(next, 3))
  if @is_carbon_with(atom, 2) and methyl is some(at) and @is_heads() {
    text = "C2H5"
    _ = neighbors.remove(at)
  }

  for at, next in neighbors {
    beyond = @neighbors(next, atoms).filter(other => other != atom)
    branch = @chain(next, beyond, atoms, begins_line: false)
    text.add(
      if at == neighbors.size - 1 and @rng.chance(0.8) {
        if @is_heads() { "-{branch}" } else { branch }
      } else if @graph.symbols[atom] == "C" and bare_groups.has(branch) and @is_heads() {
        branch
      } else if branch == "CH2" {
        "(-CH2)"  // Without the dash, it would be a link.
      } else {
        "({branch})"
      }
    )
  }

  text
}

fn Writer.label(edit self, atom: Int, begins_line: Bool) -> Text {
  symbol = Text(@graph.symbols[atom])
  hydrogens = ["", "H", "H2", "H3", "H4"][@graph.hydrogens(atom)]
  if @is_carbon_with(atom, 2) and @is_heads() { return "(CH2)" }
  if begins_line and @is_heads() { "{hydrogens}{symbol}" } else { "{symbol}{hydrogens}" }
}

// Those among `atoms`, in any order.
fn Writer.neighbors(edit self, atom: Int, atoms: [Int]) -> List<Int> {
  var neighbors = @graph.neighbors[atom].filter(next => atoms.has(next))
  @rng.shuffle(edit neighbors)
  neighbors
}

fn Writer.is_carbon_with(self, atom: Int, hydrogens: Int) -> Bool {
  @graph.symbols[atom] == "C" and @graph.hydrogens(atom) == hydrogens
}

fn Writer.is_heads(edit self) -> Bool { @rng.chance(0.5) }

// The atoms on this atom's side of its bond to `parent`.
fn side_of(graph: Graph, atom: Int, parent: Int) -> List<Int> {
  beyond = graph.neighbors[atom].filter(next => next != parent)
  beyond.flat_map(next => side_of(graph, next, atom)) + [atom]
}
