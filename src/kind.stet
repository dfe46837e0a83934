// The two kinds of isomer that a formula with oxygen has.
import ./composition { all_atoms, atoms, halogens, has_formula }
import ./element { Element }
import ./formula { Formula }
import ./group { Group }
import ./molecule { Molecule }
import ./sameness { Route, followed, is_same }

part proofs/kind

// A case's name is the word after --only.
pub table Kind | singular: Str {
  alcohols     | "alcohol"
  ethers       | "ether"
}

pub fn Kind.other(self) -> Kind {
  if self is :alcohols { :ethers } else { :alcohols }
}

// Whether the molecule has an OH, for alcohols, or an oxygen between two carbons, for ethers.
pub fn has_kind(molecule: Molecule, kind: Kind) -> Bool {
  claim result == is_of_kind(molecule, kind)

  shows_kind(molecule.left, molecule.right.element(), kind)
    or shows_kind(molecule.right, molecule.left.element(), kind)
}

// `joined_to` is the atom at the far end of the group's free bond.
fn shows_kind(group: Group, joined_to: Element, kind: Kind) -> Bool {
  claim result == has_oxygen_of(group, joined_to, kind)

  match group {
    :end(_) => false
    :oxygen(next) =>
      kind_between(joined_to, next.value.element()) == kind or shows_kind(next.value, :oxygen, kind)
    :carbon(on) => {
      shows_kind(on.first, :carbon, kind)
        or shows_kind(on.second, :carbon, kind)
        or shows_kind(on.third, :carbon, kind)
    }
  }
}

// What an oxygen makes of its molecule, by the atoms on its two sides.
table kind_between(one: Element, other: Element) -> Kind? {
  :hydrogen | _         => :alcohols
  _         | :hydrogen => :alcohols
  :carbon   | :carbon   => :ethers
  _         | _         => none
}

// Every isomer with oxygen is of just one kind, and any other is of neither.
pub proof fn just_one_kind(molecule: Molecule, formula: Formula) {
  require has_formula(molecule, formula)
  claim if formula.family is :alcohol_or_ether {
    is_of_kind(molecule, :alcohols) != is_of_kind(molecule, :ethers)
  } else {
    not is_of_kind(molecule, :alcohols) and not is_of_kind(molecule, :ethers)
  }

  each_oxygen_has_one_kind(molecule.left, molecule.right.element())
  each_oxygen_has_one_kind(molecule.right, molecule.left.element())
}

// A molecule is of the same kind from any end, and with its branches in any order.
pub proof fn same_molecules_share_a_kind(a: Molecule, b: Molecule, kind: Kind) {
  claim if is_same(a, b) { is_of_kind(a, kind) == is_of_kind(b, kind) }

  prove every route: Route { is_of_kind(followed(a, route), kind) == is_of_kind(a, kind) } by {
    route_keeps_kind(a, route, kind)
  }
}
