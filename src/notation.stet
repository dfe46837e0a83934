// Bracket notation: a chain of atoms, with each branch in brackets after the atom that it hangs
// from, as in CC(C)CO or CH3CH(CH3)CH2OH.
import scan
import ./bonding { Atom, molecule_of }
import ./element { Element, digits, read_count, read_element, with_plain_digits }
import ./formula { max_carbons }
import ./group { Group, hydrogen }
import ./molecule { Molecule }

// The largest formula has this many atoms. A structure with more can't be an isomer, and stopping
// there keeps a very long line from overflowing the stack.
const max_atoms = 3 * max_carbons + 3

const en_dash = "–"

// These brackets lengthen the chain, and are never a branch.
const link = "(CH2)"

const ethyl = "C2H5"

type Reader { input: scan.Scanner, atoms_read: Int = 0 }

pub fn parse_structure(text: Str) -> Molecule {
  plain = with_plain_digits(text).replace(en_dash, "-")
  input = scan.new(plain)

  // Such a number may close a ring or lengthen the chain, and only hydrogens would show that.
  if number_after_bracket(plain) is some(offset) and not shows_hydrogens(input) {
    fail input.error_at(offset, "a number after a bracket needs the hydrogens written")
  }

  first = read_line(input)
  molecule_of(first) catch atom {
    found = atom.bonds.with_noun("bond", "bonds")
    message = "this {atom.element.symbol} has {found}, but must have {atom.element.bonds}"
    fail input.error_at(atom.offset, message)
  }
}

fn number_after_bracket(text: Str) -> Size? {
  for at in 1..text.size {
    if text[at - 1] == ')' and text[at].is_digit() { return at }
  }

  none
}

fn shows_hydrogens(input: scan.Scanner) -> Bool {
  input.text.has('H') and read_line(input).shows_hydrogens()
}

fn read_line(input: scan.Scanner) -> Atom {
  var reader = Reader { input }
  first = reader.read_chain()
  if not reader.input.is_at_end() { fail reader.input.error("this bracket was never opened") }
  first
}

// Reads an atom and all that follows it, up to a closing bracket or the end.
fn Reader.read_chain(edit self) -> Atom {
  if @is_at(link) { return @read_links() }

  var atom = @read_atom()
  atom.branches.append(@read_branches())
  atom
}

// Reads (CH2) or a run such as (CH2)3, and all that follows its last carbon.
fn Reader.read_links(edit self) -> Atom {
  offset = @input.offset() + 1
  _ = @input.eat(link)
  copies = read_count(edit @input)
  @count_atoms(copies)

  var chain = Atom { offset, element: :carbon, hydrogens: 2, branches: @read_branches() }
  for _ in 1..copies {
    chain = Atom { offset, element: :carbon, hydrogens: 2, branches: [chain] }
  }

  chain
}

// Reads a symbol and its hydrogens. For an ethyl group, that's its CH2, with the CH3 as a branch.
fn Reader.read_atom(edit self) -> Atom {
  offset = @input.offset()
  if @alkyl_ahead() is some(alkyl) {
    if alkyl != ethyl { fail @input.error("{alkyl} could be more than one group") }
    @count_atoms(2)
    _ = @input.eat(ethyl)
    methyl = Atom { offset, element: :carbon, hydrogens: 3, branches: [] }
    return Atom { offset, element: :carbon, hydrogens: 2, branches: [methyl] }
  }

  element = @read_symbol()
  hydrogens = if @input.eat("H") { read_count(edit @input) } else { 0 }
  Atom { offset, element, hydrogens, branches: [] }
}

// The formula that comes next, if it's C2H5, C3H7 or a larger alkyl group's.
fn Reader.alkyl_ahead(self) -> Text? {
  after = try @input.rest.strip_prefix("C")
  carbons = Int(try u32.of(try after[..after.skip(0, digits)].to_int()))
  formula = "C{carbons}H{2 * carbons + 1}"
  if carbons >= 2 and @is_at_group(formula) { formula } else { none }
}

fn Reader.read_symbol(edit self) -> Element {
  match @input.peek() {
    some('=' | '#') => fail @input.error("only single bonds are allowed")
    some('0'..='9') => fail @input.error("a number can't go here, and rings aren't allowed")
    some(c) if c.is_space() =>
      fail @input.error("a structure has no spaces, and a note begins with #")
    else => @count_atoms(1)
  }

  read_element(edit @input)
}

// Reads the branches in brackets, and then the rest of the chain, which is one more branch.
fn Reader.read_branches(edit self) -> List<Atom> {
  var branches = List<Atom>()
  while @is_at("(") and not @is_at(link) { branches.append(@read_bracket()) }
  if @input.peek() is not none | some(')') { branches.push(@read_branch()) }
  branches
}

// Reads a branch such as (CH3), or several that are alike, such as (CH3)2.
fn Reader.read_bracket(edit self) -> List<Atom> {
  start = @input.offset()
  atoms_before = @atoms_read
  _ = @input.next()
  branch = @read_branch()
  if not @input.eat(")") { fail @input.error_at(start, "this bracket is never closed") }

  copies = read_count(edit @input)
  @count_atoms((@atoms_read - atoms_before) * (copies - 1))
  List.filled(copies, branch)
}

fn Reader.read_branch(edit self) -> Atom {
  _ = @input.eat("-")
  @read_chain()
}

fn Reader.is_at(self, text: Str) -> Bool { @input.rest.starts_with(text) }

// A further digit would make it something else, such as C2H51.
fn Reader.is_at_group(self, group: Str) -> Bool {
  @is_at(group) and @input.rest.get(group.size) is not some('0'..='9')
}

fn Reader.count_atoms(edit self, count: Int) {
  @atoms_read += count
  if @atoms_read > max_atoms {
    fail @input.error("this is larger than any formula that's allowed")
  }
}

// Writes a molecule without its hydrogens. Each atom's first branch continues the chain.
pub fn structure_text(molecule: Molecule) -> Text {
  chain_text(molecule.right.element(), molecule.first_branches())
}

fn chain_text(element: Element, branches: [Group]) -> Text {
  texts = branches
    .filter(branch => branch != hydrogen)
    .map(branch => chain_text(branch.element(), branch.branches()))
  [rest_of_chain, ..] = texts else return element.symbol
  in_brackets = texts[1..].map(text => "({text})").join("")
  "{element.symbol}{in_brackets}{rest_of_chain}"
}
