// What it means for a molecule to have proper bonds and a formula, and that no way of writing it
// changes its formula. Only claims use this.
import ./element { Element }
import ./formula { Formula }
import ./group { Group, ranked }
import ./molecule { Molecule }
import ./sameness { Route, followed, is_same }

// The proper number of bonds, from chemistry and not from the table of elements.
pub spec fn valence(element: Element) -> Int {
  match element {
    :carbon => 4
    :oxygen => 2
    :hydrogen | :fluorine | :chlorine | :bromine | :iodine => 1
  }
}

pub spec fn on_other_bonds(group: Group) -> [Group] {
  match group {
    :end(_) => []
    :oxygen(next) => [next.value]
    :carbon(on) => [on.first, on.second, on.third]
  }
}

// Every atom of a molecule begins a group, whose free bond is joined to the rest.
pub proof fn every_atom_has_its_valence(group: Group) {
  claim on_other_bonds(group).size + 1 == valence(group.element())
}

pub spec fn atoms(group: Group, element: Element) -> Int {
  claim result >= 0

  own = if group.element() == element { 1 } else { 0 }
  match group {
    :end(_) => own
    :oxygen(next) => own + atoms(next.value, element)
    :carbon(on) =>
      own + atoms(on.first, element) + atoms(on.second, element) + atoms(on.third, element)
  }
}

pub spec fn all_atoms(molecule: Molecule, element: Element) -> Int {
  atoms(molecule.left, element) + atoms(molecule.right, element)
}

pub spec fn has_formula(molecule: Molecule, formula: Formula) -> Bool {
  every element: Element { all_atoms(molecule, element) == formula.count(element) }
}

pub spec fn halogens(group: Group) -> Int {
  atoms(group, :fluorine) + atoms(group, :chlorine) + atoms(group, :bromine) + atoms(group, :iodine)
}

// The atoms that are neither carbon nor hydrogen.
pub spec fn others(group: Group) -> Int { halogens(group) + atoms(group, :oxygen) }

pub spec fn is_alkyl(group: Group, carbons: Int) -> Bool {
  others(group) == 0 and atoms(group, :carbon) == carbons
}

// With every bond filled and no ring, the carbons decide how many end atoms there are.
pub proof fn end_atoms_fill_the_bonds(group: Group) {
  claim atoms(group, :hydrogen) + halogens(group) == 2 * atoms(group, :carbon) + 1
}

proof fn route_keeps_atoms(molecule: Molecule, route: Route, element: Element) {
  claim all_atoms(followed(molecule, route), element) == all_atoms(molecule, element)

  if route is :then(earlier, _) { route_keeps_atoms(molecule, earlier, element) }
}

pub proof fn same_molecules_share_a_formula(a: Molecule, b: Molecule, formula: Formula) {
  claim if is_same(a, b) { has_formula(a, formula) == has_formula(b, formula) }

  prove every route: Route, element: Element {
    all_atoms(followed(a, route), element) == all_atoms(a, element)
  } by {
    route_keeps_atoms(a, route, element)
  }
}

pub proof fn ranking_keeps_atoms(group: Group, element: Element) {
  about atoms(ranked(group), element)
  claim atoms(ranked(group), element) == atoms(group, element)
}
