// Turns a structure as it was written into a molecule, if every atom has its proper bonds.
import ./composition { all_atoms, atoms, on_other_bonds, valence }
import ./element { Element }
import ./group { Group, carbon, hydrogen, oxygen }
import ./molecule { Molecule }

// An atom as it was written, at `offset` in its text. `hydrogens` counts those right after its
// symbol. `branches` has the other atoms that it's bonded to, apart from any that led to it.
pub data Atom { offset: Size, element: Element, hydrogens: u32, branches: List<Atom> }

pub data WrongBonds { offset: Size, element: Element, bonds: Int }

pub fn Atom.with_branches(take self, take more: List<Atom>) -> Atom {
  @branches.append(more)
  self
}

// The same atoms and bonds, starting from an atom that lacks a bond, or none if there's no such
// atom. `behind` is bonded to this atom too, but isn't searched.
pub fn Atom.seen_from_free_bond(self, behind: [Atom]) -> Atom? {
  // No atom is lost or made up, and the new first atom does have a bond to spare.
  claim if result is some(first) {
    every element: Element {
      written_atoms(first, element)
        == written_atoms(self, element) + behind.sum(other => written_atoms(other, element))
    }
  }

  claim if result is some(first) {
    first.hydrogens + first.branches.size < valence(first.element)
  }

  whole = @with_branches(behind)
  if Int(@hydrogens) + whole.branches.size < @element.bonds { return whole }
  for at, branch in @branches {
    var rest = whole
    _ = rest.branches.remove(at)
    if branch.seen_from_free_bond([rest]) is some(found) { return found }
  }

  none
}

// Hydrogens are filled in only if no carbon has any written. Once one does, a hydrogen that's left
// out is a mistake, and may stand for a double bond.
pub fn molecule_of(first: Atom) -> Molecule {
  // It's refused just when an atom has too many bonds, or too few while hydrogens are shown.
  claim succeeds == has_proper_bonds(first, 0, not has_hydrogen_on_carbon(first))

  // The molecule has the atoms that were written, joined as they were written.
  claim if succeeds {
    is_written_as(first, result.right.element(), around_first(result))
  }

  // No atom is lost, and none is made up, apart from hydrogens where no carbon shows one.
  claim if succeeds {
    every element: Element {
      if element != :hydrogen or has_hydrogen_on_carbon(first) {
        all_atoms(result, element) == written_atoms(first, element)
      }
    }
  }

  var groups = bonded_groups(first, bonds_before: 0, fills_hydrogens: not first.shows_hydrogens())
  left = groups.pop() else panic("every element makes a bond")
  Molecule { left, right: group_of(first.element, groups) }
}

// Whether a hydrogen is written on any carbon from here on, in any way: CH, C(H), C-H or HC.
pub fn Atom.shows_hydrogens(self) -> Bool {
  claim result == has_hydrogen_on_carbon(self)

  if @element is :carbon and @hydrogens > 0 { return true }
  for branch in @branches {
    if (@element, branch.element) is (:carbon, :hydrogen) | (:hydrogen, :carbon) { return true }
    if branch.shows_hydrogens() { return true }
  }

  false
}

// A group for each of the atom's bonds, apart from any that led to it.
fn bonded_groups(atom: Atom, bonds_before: Int, fills_hydrogens: Bool) -> List<Group> {
  proved require 0 <= bonds_before <= 1
  claim succeeds == has_proper_bonds(atom, bonds_before, fills_hydrogens)
  claim if succeeds { result.size == valence(atom.element) - bonds_before }
  claim if succeeds { is_written_as(atom, atom.element, result) }
  claim if succeeds {
    every element: Element {
      if element != :hydrogen or not fills_hydrogens {
        result.sum(group => atoms(group, element)) == atoms_after(atom, element)
      }
    }
  }

  var groups = List<Group>()
  for at, branch in atom.branches {
    invariant groups.size == at
    invariant every earlier in atom.branches[..at] { has_proper_bonds(earlier, 1, fills_hydrogens) }
    invariant every i in 0..at {
      is_written_as(atom.branches[i], groups[i].element(), on_other_bonds(groups[i]))
    }

    invariant every element: Element {
      if element != :hydrogen or not fills_hydrogens {
        groups.sum(group => atoms(group, element))
          == atom.branches[..at].sum(earlier => written_atoms(earlier, element))
      }
    }

    groups.push(group_of(branch.element, bonded_groups(branch, 1, fills_hydrogens)))
  }

  bonds = bonds_before + atom.hydrogens + atom.branches.size
  if bonds > atom.element.bonds or (bonds < atom.element.bonds and not fills_hydrogens) {
    fail WrongBonds { offset: atom.offset, element: atom.element, bonds }
  }

  groups.grow_to(atom.element.bonds - bonds_before, hydrogen)
  groups
}

fn group_of(element: Element, branches: [Group]) -> Group {
  proved require branches.size == valence(element) - 1

  match (element, branches) {
    (:carbon, [first, second, third]) => carbon(first, second, third)
    (:oxygen, [next]) => oxygen(next)
    (_, []) => :end(element)
    else => panic("an atom's bonds have been checked")
  }
}

spec fn has_proper_bonds(atom: Atom, bonds_before: Int, may_lack: Bool) -> Bool {
  bonds = bonds_before + atom.hydrogens + atom.branches.size
  (bonds == valence(atom.element) or (may_lack and bonds < valence(atom.element)))
    and every branch in atom.branches { has_proper_bonds(branch, 1, may_lack) }
}

spec fn has_hydrogen_on_carbon(atom: Atom) -> Bool {
  (atom.element == :carbon and atom.hydrogens > 0) or any branch in atom.branches {
    (atom.element == :carbon and branch.element == :hydrogen)
      or (atom.element == :hydrogen and branch.element == :carbon)
      or has_hydrogen_on_carbon(branch)
  }
}

// Whether this element, with these groups on it, is the written atom with each of its branches and
// then nothing but hydrogens.
spec fn is_written_as(atom: Atom, element: Element, groups: [Group]) -> Bool {
  atom.element == element
    and groups.size >= atom.branches.size
    and (every i in atom.branches.size..groups.size { groups[i] == :end(:hydrogen) })
    and every i, branch in atom.branches {
      is_written_as(branch, groups[i].element(), on_other_bonds(groups[i]))
    }
}

spec fn around_first(molecule: Molecule) -> [Group] {
  on_other_bonds(molecule.right) + [molecule.left]
}

spec fn written_atoms(atom: Atom, element: Element) -> Int {
  own = if atom.element == element { 1 } else { 0 }
  hydrogens = if element == :hydrogen { Int(atom.hydrogens) } else { 0 }
  own + hydrogens + atom.branches.sum(branch => written_atoms(branch, element))
}

spec fn atoms_after(atom: Atom, element: Element) -> Int {
  written_atoms(atom, element) - if atom.element == element { 1 } else { 0 }
}
