// Reads a drawing as a person would, from its characters alone.
import ./model { Graph }

pub type Misdrawn = unknown_label | stray_bond | ring_or_pieces | wrong_bonds

// A label such as CH2 or HO, which fills the columns from `start` up to `end`. Its atom's symbol
// begins at `column`.
data Label { row: Int, start: Int, end: Int, column: Int, symbol: Text, hydrogens: Int }

const label_characters = ascii_set_where(c => c is not ' ' | '-' | '|')

table meaning(label: Str) -> (Str, Int)? {
  "C"          => ("C", 0)
  "CH"         => ("C", 1)
  "CH2"        => ("C", 2)
  "CH3"        => ("C", 3)
  "CH4"        => ("C", 4)
  "O"          => ("O", 0)
  "OH" or "HO" => ("O", 1)
  "F"          => ("F", 0)
  "Cl"         => ("Cl", 0)
  "Br"         => ("Br", 0)
  "I"          => ("I", 0)
  else         => none
}

fn labels_in(lines: [Str]) -> List<Label> {
  var labels = List<Label>()
  for row, line in lines {
    var start = 0
    while start < line.size {
      end = line.skip(start, label_characters)
      if end > start {
        text = line[start..end]
        (symbol, hydrogens) = meaning(text) else fail Misdrawn.unknown_label
        column = if text == "HO" { start + 1 } else { start }
        labels.push(Label { row, start, end, column, symbol, hydrogens })
      }

      start = end + 1
    }
  }

  labels
}

// Every stroke has to be part of a bond between two atoms, and every atom has to have its proper
// number of bonds. A bond has to meet an OH at its O, though CH3-C is the usual way to write a
// carbon.
pub fn read_drawing(drawing: Str) -> Graph {
  lines = drawing.lines()
  labels = labels_in(lines)
  var graph = Graph {}, strokes = 0
  for label in labels { _ = graph.add_atom(label.symbol) }

  for atom, label in labels {
    column = lines[label.row].skip(label.end, "-")
    if column > label.end {
      next = labels.find_where(other => other.row == label.row and other.column == column)
        else fail Misdrawn.stray_bond
      if lines[label.row][label.start..label.end] == "OH" { fail Misdrawn.stray_bond }

      graph.add_bond(atom, next)
    }

    var row = label.row + 1
    while lines.get(row) is some(line) and line.get(label.column) == '|' { row += 1 }
    if row > label.row + 1 {
      next = labels.find_where(other => other.row == row and other.column == label.column)
        else fail Misdrawn.stray_bond
      graph.add_bond(atom, next)
    }

    strokes += column - label.end + row - label.row - 1
  }

  if strokes != drawing.count("-") + drawing.count("|") { fail Misdrawn.stray_bond }

  if graph.neighbors.sum(list => list.size) != 2 * (labels.size - 1) {
    fail Misdrawn.ring_or_pieces
  }

  if graph.atoms().any(atom => labels[atom].hydrogens != graph.hydrogens(atom)) {
    fail Misdrawn.wrong_bonds
  }

  graph
}
