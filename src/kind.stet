// The two kinds of isomer that a formula with oxygen has.
import ./element { Element }
import ./group { Group }
import ./molecule { Molecule }

// A case's name is the word after --only.
pub table Kind | singular: Str {
  alcohols     | "alcohol"
  ethers       | "ether"
}

pub fn Kind.other(self) -> Kind {
  if self is :alcohols { :ethers } else { :alcohols }
}

// Whether the molecule has an OH, for alcohols, or an oxygen between two carbons, for ethers.
pub fn has_kind(molecule: Molecule, kind: Kind) -> Bool {
  shows_kind(molecule.left, molecule.right.element(), kind)
    or shows_kind(molecule.right, molecule.left.element(), kind)
}

// `joined_to` is the atom at the far end of the group's free bond.
fn shows_kind(group: Group, joined_to: Element, kind: Kind) -> Bool {
  match group {
    :end(_) => false
    :oxygen(next) =>
      kind_between(joined_to, next.value.element()) == kind or shows_kind(next.value, :oxygen, kind)
    :carbon(on) => {
      shows_kind(on.first, :carbon, kind)
        or shows_kind(on.second, :carbon, kind)
        or shows_kind(on.third, :carbon, kind)
    }
  }
}

// What an oxygen makes of its molecule, by the atoms on its two sides.
table kind_between(one: Element, other: Element) -> Kind? {
  :hydrogen | _         => :alcohols
  _         | :hydrogen => :alcohols
  :carbon   | :carbon   => :ethers
  _         | _         => none
}
