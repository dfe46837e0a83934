// Draws a molecule in text. Each atom's first branch goes straight on and the others go sideways,
// so a molecule in standard form has its longest carbon chain in one row.
import ./element { Element }
import ./group { Group, hydrogen }
import ./molecule { Molecule }

table Direction | x: Int | y: Int {
  right         | 1      | 0
  down          | 0      | 1
  up            | 0      | -1
  left          | -1     | 0
}

// Where an atom's branches go, in order. Only the first atom can need the fourth, which leads back.
table exits(heading: Direction) -> [Direction; 4] {
  :right => [:right, :down, :up, :left]
  :left  => [:left, :down, :up, :right]
  :down  => [:down, :right, :left, :up]
  :up    => [:up, :right, :left, :down]
}

type Cell = atom(label: Text) | horizontal_bond | vertical_bond

// Cells by (x, y), with the first atom at (0, 0). Atoms are at even positions, which leaves room
// for the bonds between them.
type Figure { cells: Map<(Int, Int), Cell> }

// Every line of the result ends with a line break.
pub fn draw(molecule: Molecule) -> Text {
  lay_out(molecule.right.element(), molecule.first_branches(), :right).text()
}

fn lay_out(element: Element, branches: [Group], heading: Direction) -> Figure {
  drawn = branches.filter(branch => branch != hydrogen)
  label = label_of(element, branches.size - drawn.size, heading)
  var figure = Figure { cells: Map.of_pairs([((0, 0), Cell.atom(label))]) }

  // The chain comes last, so that it's the one to stretch if the side branches are in its way.
  for i, branch in reverse drawn {
    direction = exits(heading)[i]
    figure.attach(lay_out(branch.element(), branch.branches(), direction), direction)
  }

  figure
}

fn label_of(element: Element, hydrogen_count: Int, heading: Direction) -> Text {
  hydrogens = Element.hydrogen.with_count(hydrogen_count)

  // OH-C would look like a bond to the hydrogen.
  if element is :oxygen and heading is :left { return "{hydrogens}O" }
  "{element.symbol}{hydrogens}"
}

// Joins a branch to the first atom, by the shortest bond that leaves it clear of the rest. The bond
// itself crosses nothing, because every branch lies wholly on its own side of its atom.
fn Figure.attach(edit self, branch: Figure, direction: Direction) {
  var distance = 2
  while not @has_room_for(branch, direction, distance) { distance += 2 }

  bond: Cell = if direction.y == 0 { :horizontal_bond } else { :vertical_bond }
  for step in 1..distance { @cells[moved((0, 0), direction, step)] = bond }
  for position, cell in branch.cells { @cells[moved(position, direction, distance)] = cell }
}

fn Figure.has_room_for(self, branch: Figure, direction: Direction, distance: Int) -> Bool {
  branch.cells.all((position, _) => {
    (x, y) = moved(position, direction, distance)
    x * direction.x + y * direction.y > 0 and not @cells.has((x, y))
  })
}

fn moved(position: (Int, Int), direction: Direction, distance: Int) -> (Int, Int) {
  (position.0 + direction.x * distance, position.1 + direction.y * distance)
}

fn Figure.text(self) -> Text {
  var left = 0, right = 0, top = 0, bottom = 0
  for (x, y), _ in @cells {
    left = min(left, x)
    right = max(right, x)
    top = min(top, y)
    bottom = max(bottom, y)
  }

  var widths = List.filled(right - left + 1, 1)
  for (x, _), cell in @cells {
    if cell is :atom(label) { widths[x - left] = max(widths[x - left], label.size) }
  }

  var text = ""
  for y in top..=bottom {
    var line = ""
    for column, width in widths { line.add(@cell_text(left + column, y, width)) }
    text.add("{line.trim_end()}\n")
  }

  text
}

fn Figure.cell_text(self, x: Int, y: Int, width: Int) -> Text {
  match @cells.get((x, y)) {
    none => " ".repeat(width)
    some(:horizontal_bond) => "-".repeat(width)
    some(:vertical_bond) => "|".pad_end(width)
    some(:atom(label)) if @cells.has((x + 1, y)) => label.pad_end(width, '-')
    some(:atom(label)) => label.pad_end(width)
  }
}
