// A formula's isomers, for the tests of other modules.
import ./catalog { Catalog }
import ./formula { parse_formula }
import ./kind { Kind }
import ./molecule { Molecule }
import ./selection { Selection }

pub fn catalog_of(formula: Str) -> Catalog { Catalog(parse_formula(formula)) }

pub fn selection_of(formula: Str, only: Kind? = none) -> Selection {
  Selection(parse_formula(formula), only)
}

// In the order of their numbers.
pub fn isomers_of(formula: Str) -> List<Molecule> {
  catalog = catalog_of(formula)
  List.filled_by(catalog.count(), i => catalog.isomer(i + 1))
}
