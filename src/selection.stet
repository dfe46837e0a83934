// The isomers that a command is about: all of a formula's, or just those of one kind. Each keeps
// its number in the catalog.
import ./catalog { Catalog, one_number_for_each_molecule }
import ./composition { has_formula }
import ./formula { Formula }
import ./kind { Kind, has_kind, is_of_kind, just_one_kind, same_molecules_share_a_kind }
import ./molecule { Molecule }

pub type Selection {
  pub readonly catalog: Catalog,
  pub readonly only: Kind?,
  pub readonly numbers: List<Int>,
}
  // Each isomer of the kind has its number here once, in rising order, and no other has.
  claim @numbers == numbers_below(@catalog, @only, @catalog.count() + 1)
  // So any isomer that's left out is of the other kind.
  claim @only is none or @catalog.formula.family is :alcohol_or_ether

pub data NoneOfKind { formula: Formula, kind: Kind }

pub fn Selection.new(formula: Formula, only: Kind?) -> Selection {
  claim if succeeds { result.catalog.formula == formula and result.only == only }

  // It's refused just when the formula has no molecule of that kind.
  claim fails
    == (only is not none and every molecule: Molecule { not is_wanted(molecule, formula, only) })

  catalog = Catalog(formula)
  var numbers = List<Int>()
  for number in 1..catalog.count() + 1 {
    invariant numbers == numbers_below(catalog, only, number)

    if is_kept(catalog.isomer(number), only) { numbers.push(number) }
  }

  prove every molecule: Molecule {
    if is_wanted(molecule, formula, only) { numbers.size > 0 }
  } by {
    numbers_are_the_wanted(catalog, only, molecule)
  }

  if not numbers.is_empty() {
    prove is_wanted(catalog.isomer_for(numbers[0]), formula, only)
    proof just_one_kind(catalog.isomer_for(numbers[0]), formula)
  }

  if only is some(kind) and numbers.is_empty() { fail NoneOfKind { formula, kind } }
  Selection { catalog, only, numbers }
}

pub fn Selection.count(self) -> Size { @numbers.size }

pub fn Selection.has(self, molecule: Molecule) -> Bool {
  claim result == is_wanted(molecule, @catalog.formula, @only)

  @catalog.number_of(molecule) is not none and is_kept(molecule, @only)
}

fn is_kept(molecule: Molecule, only: Kind?) -> Bool {
  kind = only else return true
  has_kind(molecule, kind)
}

// Whether a figure of this formula, and of this kind if one is given, has to show the molecule.
pub spec fn is_wanted(molecule: Molecule, formula: Formula, only: Kind?) -> Bool {
  has_formula(molecule, formula)
    and if only is some(kind) { is_of_kind(molecule, kind) } else { true }
}

pub spec fn numbers_below(catalog: Catalog, only: Kind?, limit: Int) -> [Int] {
  require limit <= catalog.count() + 1
  claim every number: Int {
    result.has(number)
      == (1 <= number < limit and is_wanted(catalog.isomer_for(number), catalog.formula, only))
  }

  if limit <= 1 { return [] }
  earlier = numbers_below(catalog, only, limit - 1)
  if is_wanted(catalog.isomer_for(limit - 1), catalog.formula, only) {
    earlier + [limit - 1]
  } else {
    earlier
  }
}

// However an isomer is written, its number is selected just when it's of the kind.
pub proof fn numbers_are_the_wanted(catalog: Catalog, only: Kind?, molecule: Molecule) {
  claim if has_formula(molecule, catalog.formula) {
    catalog.number_for(molecule) is some(number)
      and numbers_below(catalog, only, catalog.count() + 1).has(number)
        == is_wanted(molecule, catalog.formula, only)
  }

  if has_formula(molecule, catalog.formula) {
    one_number_for_each_molecule(catalog, molecule, molecule)
    if catalog.number_for(molecule) is some(number) and only is some(kind) {
      // The catalog's isomer of that number is the same molecule.
      same_molecules_share_a_kind(molecule, catalog.isomer_for(number), kind)
    }
  }
}

// The counts of alcohols and of ethers add up to the count without --only, which is the catalog's.
pub proof fn counts_add_up(catalog: Catalog, limit: Int) {
  require 1 <= limit <= catalog.count() + 1
  claim numbers_below(catalog, none, limit).size == limit - 1
  claim if catalog.formula.family is :alcohol_or_ether {
    numbers_below(catalog, :alcohols, limit).size + numbers_below(catalog, :ethers, limit).size
      == limit - 1
  }

  if limit > 1 {
    counts_add_up(catalog, limit - 1)
    just_one_kind(catalog.isomer_for(limit - 1), catalog.formula)
  }
}
