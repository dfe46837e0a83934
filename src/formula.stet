// Molecular formulas, such as C4H10O.
import scan
import ./element { Element, Halogen, read_count, read_element }
import ./pasted

// The spec asks for a small formula. Each further carbon would multiply the isomers by 2.6, so a
// larger formula is refused at once and not left to run out of memory.
pub const max_carbons = 16

pub type Carbons = Int where 1 <= it <= max_carbons

// What a formula has besides carbon and hydrogen.
pub type Family = alkane | alcohol_or_ether | halide(Halogen)

// With single bonds and no rings, these two decide the number of hydrogens.
pub data Formula { carbons: Carbons, family: Family }

pub type BadFormula { pub readonly reason: Text }

pub fn Formula.count(self, element: Element) -> Int {
  match element {
    :carbon => @carbons
    :hydrogen => if @family is :halide(_) { 2 * @carbons + 1 } else { 2 * @carbons + 2 }
    :oxygen => if @family is :alcohol_or_ether { 1 } else { 0 }
    else => if @family is :halide(halogen) and halogen == element { 1 } else { 0 }
  }
}

pub fn Formula.text(self) -> Text { formula_text(element => @count(element)) }

const hill_order: List<Element> = [
  :carbon,
  :hydrogen,
  :bromine,
  :chlorine,
  :fluorine,
  :iodine,
  :oxygen,
]

// Writes any counts of atoms as a formula, in the order that chemists use.
pub fn formula_text(count: fn(Element) -> Int) -> Text {
  hill_order.map(element => element.with_count(count(element))).join("")
}

// The elements may be in any order and may be repeated, so C2H5OH is C2H6O.
pub fn parse_formula(text: Str) -> Formula {
  // The formula has just the atoms that were counted in the text.
  claim if succeeds {
    count_atoms(text) returns counted
      and every element: Element { result.count(element) == (counted.get(element) else 0) }
  }

  counts = count_atoms(text) catch e { fail BadFormula { reason: e.message } }
  check_allowed(counts)
  carbons = counts.get(:carbon) else 0
  formula = Formula { carbons, family: family_of(counts) }

  hydrogens = counts.get(:hydrogen) else 0
  if hydrogens != formula.count(:hydrogen) { fail wrong_hydrogens(formula, hydrogens) }
  formula
}

fn count_atoms(text: Str) -> Map<Element, Int> {
  claim if succeeds {
    every _, count in result { count >= 1 }
  }

  plain = pasted.plain(text, :formula)
  var input = scan.new(plain), counts = Map<Element, Int>()
  while not input.is_at_end() {
    element = read_element(edit input)
    counts.get_or_insert(element, 0) += read_count(edit input)
  }

  counts
}

// Fails unless a formula may have these atoms, whatever its hydrogens.
pub fn check_allowed(counts: Map<Element, Int>) {
  claim if succeeds { 1 <= (counts.get(:carbon) else 0) <= max_carbons }
  claim if succeeds { heteroatoms(counts).values().sum() <= 1 }

  carbons = counts.get(:carbon) else 0
  if carbons < 1 { fail BadFormula { reason: "it has no carbon" } }
  if carbons > max_carbons {
    fail BadFormula { reason: "it has more than {max_carbons} carbons" }
  }

  if heteroatoms(counts).values().sum() > 1 {
    fail BadFormula { reason: "it has more than one atom of oxygen or a halogen" }
  }
}

// The atoms that are neither carbon nor hydrogen.
fn heteroatoms(counts: Map<Element, Int>) -> Map<Element, Int> {
  counts.filter((element, _) => element is not :carbon | :hydrogen)
}

fn family_of(counts: Map<Element, Int>) -> Family {
  match heteroatoms(counts).keys() {
    [] => :alkane
    [:oxygen] => :alcohol_or_ether
    [halogen, ..] => :halide(halogen)
  }
}

fn wrong_hydrogens(formula: Formula, hydrogens: Int) -> BadFormula {
  // Each ring or double bond takes the place of two hydrogens.
  shortfall = formula.count(:hydrogen) - hydrogens
  problem = if shortfall < 0 {
    "it has more hydrogens than there are bonds for"
  } else if shortfall % 2 == 0 {
    "it would need a ring or a multiple bond"
  } else {
    "it would leave a bond unfilled"
  }

  BadFormula { reason: "{problem}. Did you mean {formula.text()}?" }
}
