// Bracket notation: a chain of atoms, with each branch in brackets after the atom that it hangs
// from, as in CC(C)CO or CH3CH(CH3)CH2OH. README.md gives the condensed forms, such as (CH3)2CHOH.
import scan
import ./bonding { Atom, molecule_of }
import ./element { Element, digits, halogens, read_count, read_element }
import ./formula { max_carbons }
import ./group { Group, hydrogen }
import ./molecule { Molecule }
import ./pasted

// The largest formula has this many atoms. A structure with more can't be an isomer, and stopping
// there keeps a very long line from overflowing the stack.
const max_atoms = 3 * max_carbons + 3

// These brackets lengthen the chain, and are never a branch.
const link = "(CH2)"

const ethyl = "C2H5"

// A chain can't pass through a halogen or one of these, so after a carbon each is a branch, even
// without brackets.
const end_groups: List<Text> = ["OH", "CH3", ethyl]

type Reader { input: scan.Scanner, is_condensed: Bool, atoms_read: Int = 0 }

// What a line's text tells about its hydrogens, before it has been read.
type Hydrogens = absent | only_on_oxygen | perhaps_on_carbon

// A line that shows a hydrogen on a carbon is read with the condensed forms. Any other is bare:
// it's read without them, and its hydrogens are filled in. Only a condensed reading can tell the
// two apart, so that's tried first, and a mistake that stops it is the one that's reported.
pub fn parse_structure(text: Str) -> Molecule {
  // An LF is the same mistake as a space, but it would restart the scanner's count of columns.
  plain = pasted.plain(text, :structure).replace("\n", " ")
  input = scan.new(plain)
  if is_tried_as_condensed(plain) {
    first = read_line(input, is_condensed: true)
    if first.shows_hydrogens() { return check_bonds(first, input) }
  }

  parse_bare(input)
}

fn is_tried_as_condensed(text: Str) -> Bool {
  match hydrogens_in(text) {
    :absent => false
    // It will turn out to be bare, so no other mistake may hide a number after a bracket.
    :only_on_oxygen => find_number_after_bracket(text) is none
    :perhaps_on_carbon => true
  }
}

// The H of an OH, or of an HO that begins the line, is never a carbon's. Any other may be.
fn hydrogens_in(text: Str) -> Hydrogens {
  written = text.count("H")
  if written == 0 { return :absent }
  on_oxygen = text.count("OH") + if text.starts_with("HO") { 1 } else { 0 }
  if written == on_oxygen { :only_on_oxygen } else { :perhaps_on_carbon }
}

// Of a bare line's mistakes, the one that's tested first here is reported.
fn parse_bare(input: scan.Scanner) -> Molecule {
  // Such a number may close a ring or lengthen the chain, and only hydrogens would show that.
  if find_number_after_bracket(input.text) is some(at) {
    fail input.error_at(at, "a number after a bracket needs the hydrogens written")
  }

  molecule = check_bonds(read_line(input, is_condensed: false), input)
  if could_be_aldehyde(input.text) {
    fail input.error_at(0, "OHC could be an aldehyde, so write HOC for an alcohol")
  }

  molecule
}

fn find_number_after_bracket(text: Str) -> Size? {
  for at in 1..text.size {
    if text[at - 1] == ')' and text[at].is_digit() { return at }
  }

  none
}

// OHC is also how an aldehyde begins, and filling in hydrogens would hide its double bond.
fn could_be_aldehyde(text: Str) -> Bool {
  text.strip_prefix("OH") is some(rest) and starts_with_carbon(rest)
}

// Chlorine's symbol begins with a C too, so neither OHCl nor H3Cl has a carbon.
fn starts_with_carbon(text: Str) -> Bool { text.starts_with("C") and not text.starts_with("Cl") }

// Makes a molecule of the atoms that were read from `input`, or points to one with the wrong bonds.
fn check_bonds(first: Atom, input: scan.Scanner) -> Molecule {
  molecule_of(first) catch atom {
    found = atom.bonds.with_noun("bond", "bonds")
    message = "this {atom.element.symbol} has {found}, but must have {atom.element.bonds}"
    fail input.error_at(atom.offset, message)
  }
}

fn read_line(input: scan.Scanner, is_condensed: Bool) -> Atom {
  var reader = Reader { input, is_condensed }
  hanging = reader.read_opening()
  first = reader.read_chain()
  if not reader.input.is_at_end() { fail reader.input.error("this bracket was never opened") }
  first.with_branches(hanging)
}

// Reads what comes before a line's first atom and hangs from it, as in (CH3)2CHOH or H3C-CH3.
fn Reader.read_opening(edit self) -> List<Atom> {
  if not @is_condensed { return [] }
  if @is_at_hydrogens_of_carbon() { return @read_hydrogens() }

  var hanging = List<Atom>()
  while @is_at_bracket() { hanging.append(@read_bracket(begins_line: true)) }
  if not hanging.is_empty() { _ = @input.eat("-") }
  hanging
}

// A lone H, as in HC, needs no rule: it's the first atom of an ordinary chain.
fn Reader.is_at_hydrogens_of_carbon(self) -> Bool {
  var ahead = @input
  ahead.eat("H") and not ahead.eat_while(digits).is_empty() and starts_with_carbon(ahead.rest)
}

fn Reader.read_hydrogens(edit self) -> List<Atom> {
  atom = @read_symbol()
  copies = read_count(edit @input)
  @count_atoms(copies - 1)
  List.filled(copies, atom)
}

// Reads the inside of a bracket that begins a line. Unless just one bond is lacking, the join
// leaves some atom with the wrong bonds, and that's the mistake that is reported.
fn Reader.read_hanging_group(edit self) -> Atom {
  max_depth max_atoms  // These can nest before any atom has been counted.

  hanging = @read_opening()
  first = @read_chain()
  first.seen_from_free_bond(hanging) else first.with_branches(hanging)
}

// Reads an atom and all that follows it, up to a closing bracket or the end.
fn Reader.read_chain(edit self) -> Atom {
  if @is_at(link) { return @read_links() }

  atom = @read_atom()
  atom.with_branches(@read_branches(atom.element))
}

// Reads (CH2) or a run such as (CH2)3, and all that follows its last carbon.
fn Reader.read_links(edit self) -> Atom {
  offset = @input.offset() + 1
  _ = @input.eat(link)
  copies = read_count(edit @input)
  @count_atoms(copies)

  var chain = Atom { offset, element: :carbon, hydrogens: 2, branches: @read_branches(:carbon) }
  for _ in 1..copies {
    chain = Atom { offset, element: :carbon, hydrogens: 2, branches: [chain] }
  }

  chain
}

// Reads a symbol and its hydrogens. For an ethyl group, that's its CH2, with the CH3 as a branch.
fn Reader.read_atom(edit self) -> Atom {
  offset = @input.offset()
  if @alkyl_ahead() is some(alkyl) {
    if alkyl != ethyl { fail @input.error("{alkyl} could be more than one group") }
    @count_atoms(2)
    _ = @input.eat(ethyl)
    methyl = Atom { offset, element: :carbon, hydrogens: 3, branches: [] }
    return Atom { offset, element: :carbon, hydrogens: 2, branches: [methyl] }
  }

  var atom = @read_symbol()
  if @input.eat("H") { atom.hydrogens = read_count(edit @input) }
  atom
}

// The formula that comes next, if it's C2H5, C3H7 or a larger alkyl group's.
fn Reader.alkyl_ahead(self) -> Text? {
  after = try @input.rest.strip_prefix("C")
  carbons = Int(try u32.of(try after[..after.skip(0, digits)].to_int()))
  formula = "C{carbons}H{2 * carbons + 1}"
  if carbons >= 2 and @is_at_group(formula) { formula } else { none }
}

fn Reader.read_symbol(edit self) -> Atom {
  match @input.peek() {
    some('=' | '#') => fail @input.error("only single bonds are allowed")
    some('0'..='9') => fail @input.error("a number can't go here, and rings aren't allowed")
    some(c) if c.is_space() =>
      fail @input.error("a structure has no spaces, and a note begins with #")
    else => @count_atoms(1)
  }

  offset = @input.offset()
  Atom { offset, element: read_element(edit @input), hydrogens: 0, branches: [] }
}

// Reads an atom's branches, and then the rest of the chain, which is one more branch.
fn Reader.read_branches(edit self, element: Element) -> List<Atom> {
  may_drop_brackets = @is_condensed and element is :carbon
  var branches = List<Atom>()
  loop {
    if @is_at_bracket() {
      branches.append(@read_bracket(begins_line: false))
    } else if may_drop_brackets and halogens.any(halogen => @is_at(halogen.symbol)) {
      branches.push(@read_symbol())  // An H after it is the carbon's, as in CH3CHClH.
    } else if may_drop_brackets and end_groups.any(group => @is_at_group(group)) {
      branches.push(@read_atom())
    } else {
      break
    }
  }

  if @input.peek() is not none | some(')') { branches.push(@read_branch()) }
  branches
}

// Reads a branch such as (CH3), or several that are alike, such as (CH3)2.
fn Reader.read_bracket(edit self, begins_line: Bool) -> List<Atom> {
  start = @input.offset()
  atoms_before = @atoms_read
  _ = @input.next()
  branch = if begins_line {
    @read_hanging_group() catch TooDeep(_) { fail @too_large() }
  } else {
    @read_branch()
  }

  if not @input.eat(")") { fail @input.error_at(start, "this bracket is never closed") }

  copies = read_count(edit @input)
  @count_atoms((@atoms_read - atoms_before) * (copies - 1))
  List.filled(copies, branch)
}

fn Reader.read_branch(edit self) -> Atom {
  _ = @input.eat("-")
  @read_chain()
}

fn Reader.is_at(self, text: Str) -> Bool { @input.rest.starts_with(text) }

fn Reader.is_at_bracket(self) -> Bool { @is_at("(") and not @is_at(link) }

// A further digit would make it something else, such as C2H51.
fn Reader.is_at_group(self, group: Str) -> Bool {
  @is_at(group) and @input.rest.get(group.size) is not some('0'..='9')
}

fn Reader.count_atoms(edit self, count: Int) {
  @atoms_read += count
  if @atoms_read > max_atoms { fail @too_large() }
}

fn Reader.too_large(self) -> scan.ParseError {
  @input.error("this is larger than any formula that's allowed")
}

// Writes a molecule without its hydrogens. Each atom's first branch continues the chain.
pub fn structure_text(molecule: Molecule) -> Text {
  chain_text(molecule.right.element(), molecule.first_branches())
}

fn chain_text(element: Element, branches: [Group]) -> Text {
  texts = branches
    .filter(branch => branch != hydrogen)
    .map(branch => chain_text(branch.element(), branch.branches()))
  [rest_of_chain, ..] = texts else return element.symbol
  in_brackets = texts[1..].map(text => "({text})").join("")
  "{element.symbol}{in_brackets}{rest_of_chain}"
}
