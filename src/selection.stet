// The isomers that a command is about: all of a formula's, or just those of one kind. Each keeps
// its number in the catalog.
import ./catalog { Catalog }
import ./composition { has_formula }
import ./formula { Formula }
import ./kind { Kind, has_kind }
import ./molecule { Molecule }

// `numbers` is in rising order.
pub type Selection {
  pub readonly catalog: Catalog,
  pub readonly only: Kind?,
  pub readonly numbers: List<Int>,
}

pub data NoneOfKind { formula: Formula, kind: Kind }

pub fn Selection.new(formula: Formula, only: Kind?) -> Selection {
  catalog = Catalog(formula)
  var numbers = List<Int>()
  for number in 1..catalog.count() + 1 {
    if is_kept(catalog.isomer(number), only) { numbers.push(number) }
  }

  if only is some(kind) and numbers.is_empty() { fail NoneOfKind { formula, kind } }
  Selection { catalog, only, numbers }
}

pub fn Selection.count(self) -> Size { @numbers.size }

pub fn Selection.has(self, molecule: Molecule) -> Bool {
  @catalog.number_of(molecule) is not none and is_kept(molecule, @only)
}

fn is_kept(molecule: Molecule, only: Kind?) -> Bool {
  kind = only else return true
  has_kind(molecule, kind)
}

// Whether a figure of this formula, and of this kind if one is given, has to show the molecule.
pub spec fn is_wanted(molecule: Molecule, formula: Formula, only: Kind?) -> Bool {
  has_formula(molecule, formula)
    and if only is some(kind) { has_kind(molecule, kind) } else { true }
}
