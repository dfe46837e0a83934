// Bracket notation: a chain of atoms, with each branch in brackets after the atom that it hangs
// from, as in CC(C)CO or CH3CH(CH3)CH2OH.
import scan
import ./element { Element, read_count, read_element }
import ./formula { max_carbons }
import ./group { Group, carbon, hydrogen, oxygen }
import ./molecule { Molecule }

// The largest formula has this many atoms. A structure with more can't be an isomer, and stopping
// there keeps a very long line from overflowing the stack.
const max_atoms = 3 * max_carbons + 3

type Reader { input: scan.Scanner, fills_hydrogens: Bool, atoms_read: Int = 0 }

// An atom, with a group for each of its bonds but the one that led to it.
type Atom { element: Element, branches: List<Group> }

pub fn parse_structure(text: Str) -> Molecule {
  // Once a carbon's hydrogens are written, one that's left out is a mistake in the structure.
  var reader = Reader { input: scan.new(text), fills_hydrogens: not text.contains("CH") }
  var first = reader.read_chain(bonds_before: 0)
  if not reader.input.is_at_end() { fail reader.input.error("this bracket was never opened") }

  left = first.branches.pop() else panic("every element makes a bond")
  Molecule { left, right: first.group() }
}

// Reads an atom and all that follows it, up to a closing bracket or the end.
fn Reader.read_chain(edit self, bonds_before: Int) -> Atom {
  start = @input.offset()
  element = @read_symbol()
  hydrogens = if @input.eat("H") { read_count(edit @input) } else { 0 }
  branches = @read_branches()

  bonds = bonds_before + hydrogens + branches.size
  if bonds > element.bonds or (bonds < element.bonds and not @fills_hydrogens) {
    found = bonds.with_noun("bond", "bonds")
    fail @input.error_at(start, "this {element.symbol} has {found}, but must have {element.bonds}")
  }

  var atom = Atom { element, branches }
  atom.branches.grow_to(element.bonds - bonds_before, hydrogen)
  atom
}

fn Reader.read_symbol(edit self) -> Element {
  match @input.peek() {
    some('=' | '#') => fail @input.error("only single bonds are allowed")
    some('0'..='9') => fail @input.error("a number can't go here, and rings aren't allowed")
    some(' ' | '\t') => fail @input.error("a structure has no spaces, and a note begins with #")
    else => @count_atoms(1)
  }

  read_element(edit @input)
}

// Reads the branches in brackets, and then the rest of the chain, which is one more branch.
fn Reader.read_branches(edit self) -> List<Group> {
  var branches = List<Group>()
  while @input.peek() is some('(') { branches.append(@read_bracket()) }
  if @input.peek() is not none | some(')') { branches.push(@read_group()) }
  branches
}

// Reads a branch such as (CH3), or several that are alike, such as (CH3)2.
fn Reader.read_bracket(edit self) -> List<Group> {
  start = @input.offset()
  atoms_before = @atoms_read
  _ = @input.next()
  branch = @read_group()
  if not @input.eat(")") { fail @input.error_at(start, "this bracket is never closed") }

  copies = read_count(edit @input)
  @count_atoms((@atoms_read - atoms_before) * (copies - 1))
  List.filled(copies, branch)
}

fn Reader.read_group(edit self) -> Group {
  _ = @input.eat("-")
  @read_chain(bonds_before: 1).group()
}

fn Reader.count_atoms(edit self, count: Int) {
  @atoms_read += count
  if @atoms_read > max_atoms {
    fail @input.error("this is larger than any formula that's allowed")
  }
}

fn Atom.group(self) -> Group {
  match (@element, @branches[..]) {
    (:carbon, [first, second, third]) => carbon(first, second, third)
    (:oxygen, [next]) => oxygen(next)
    (_, []) => :end(@element)
    else => panic("an atom's bonds are checked as it's read")
  }
}

// Writes a molecule without its hydrogens. Each atom's first branch continues the chain.
pub fn structure_text(molecule: Molecule) -> Text {
  chain_text(molecule.right.element(), molecule.first_branches())
}

fn chain_text(element: Element, branches: [Group]) -> Text {
  texts = branches
    .filter(branch => branch != hydrogen)
    .map(branch => chain_text(branch.element(), branch.branches()))
  [rest_of_chain, ..] = texts else return element.symbol
  in_brackets = texts[1..].map(text => "({text})").join("")
  "{element.symbol}{in_brackets}{rest_of_chain}"
}
