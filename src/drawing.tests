import ./catalog { Catalog }
import ./formula { parse_formula }
import /test/model { Graph, formula_of, graph_of, other_atoms }
import ./notation { parse_structure }

fn drawing_of(structure: Str) -> Text { draw(parse_structure(structure).standard()) }

// A label in a drawing, such as CH2, which fills the columns from `start` up to `end`.
data Label { row: Int, start: Int, end: Int, symbol: Text, hydrogens: Int }

const label_characters = ascii_set_where(c => c is 'A'..='Z' | 'a'..='z' | '0'..='9')

fn labels_in(lines: [Str]) -> List<Label> {
  var labels = List<Label>()
  for row, line in lines {
    var start = 0
    while start < line.size {
      end = line.skip(start, label_characters)
      if end > start {
        text = if line[start..end] == "HO" { "OH" } else { line[start..end] }
        (symbol, count) = text.cut('H')
        hydrogens = if count is some(digits) { digits.to_int() else 1 } else { 0 }
        labels.push(Label { row, start, end, symbol, hydrogens })
      }

      start = end + 1
    }
  }

  labels
}

// Reads a drawing as a person would, from its characters alone. It expects every stroke to be part
// of a bond between two atoms, and every atom to have its proper number of bonds.
fn read_drawing(drawing: Str) -> Graph {
  lines = drawing.lines()
  labels = labels_in(lines)
  var graph = Graph {}, strokes = 0
  for label in labels { _ = graph.add_atom(label.symbol) }

  for atom, label in labels {
    column = lines[label.row].skip(label.end, "-")
    if column > label.end {
      next = labels.find_where(other => other.row == label.row and other.start == column)
      graph.add_bond(atom, next else panic("a bond leads nowhere"))
    }

    var row = label.row + 1
    while lines.get(row) is some(line) and line.get(label.start) == '|' { row += 1 }
    if row > label.row + 1 {
      next = labels.find_where(other => other.row == row and other.start == label.start)
      graph.add_bond(atom, next else panic("a bond leads nowhere"))
    }

    strokes += column - label.end + row - label.row - 1
  }

  expect strokes == drawing.count("-") + drawing.count("|")
  expect graph.neighbors.sum(list => list.size) == 2 * (labels.size - 1)
  for atom, label in labels { expect label.hydrogens == graph.hydrogens(atom) }
  graph
}

test "every drawing reads back as its molecule" {
  catalog = Catalog(parse_formula(formula_of(each(1..=10), each(other_atoms))))
  for number in 1..=catalog.count() {
    isomer = catalog.isomer(number)
    expect read_drawing(draw(isomer)).key() == graph_of(isomer).key()
  }
}

test "a crowded molecule reads back" {
  molecule = parse_structure(
    each("C(C(C)3)4", "C(C(C)3)3C(C)2O", "C(C(C)2C(C)3)2(C(C)(O)C)C", "C(C(C(C)3)3)2(C)Cl")
  )
  shown = each(molecule, molecule.standard())
  expect read_drawing(draw(shown)).key() == graph_of(molecule).key()
}

test "the longest chain is in one row" {
  expect drawing_of("C") == "CH4\n"
  expect drawing_of("OCC") == "CH3-CH2-OH\n"
  expect drawing_of("C(Cl)(C)(C)CC") == """
            Cl
            |
    CH3-CH2-C---CH3
            |
            CH3

    """
}
