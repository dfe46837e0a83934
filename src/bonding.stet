// Turns a structure as it was written into a molecule, if every atom has its proper bonds.
import ./element { Element }
import ./group { Group, carbon, hydrogen, oxygen }
import ./molecule { Molecule }

// An atom as it was written, at `offset` in its text. `hydrogens` counts those right after its
// symbol. `branches` has the atoms in its brackets, and then the next one in its chain.
pub data Atom { offset: Size, element: Element, hydrogens: u32, branches: List<Atom> }

pub data WrongBonds { offset: Size, element: Element, bonds: Int }

// Hydrogens are filled in only if no carbon has any written. Once one does, a hydrogen that's left
// out is a mistake, and may stand for a double bond.
pub fn molecule_of(first: Atom) -> Molecule {
  var groups = bonded_groups(first, bonds_before: 0, fills_hydrogens: not first.shows_hydrogens())
  left = groups.pop() else panic("every element makes a bond")
  Molecule { left, right: group_of(first.element, groups) }
}

// Whether a hydrogen is written on any carbon from here on, in any way: CH, C(H), C-H or HC.
fn Atom.shows_hydrogens(self) -> Bool {
  if @element is :carbon and @hydrogens > 0 { return true }
  for branch in @branches {
    if (@element, branch.element) is (:carbon, :hydrogen) | (:hydrogen, :carbon) { return true }
    if branch.shows_hydrogens() { return true }
  }

  false
}

// A group for each of the atom's bonds, apart from any that led to it.
fn bonded_groups(atom: Atom, bonds_before: Int, fills_hydrogens: Bool) -> List<Group> {
  var groups = List<Group>()
  for branch in atom.branches {
    groups.push(group_of(branch.element, bonded_groups(branch, 1, fills_hydrogens)))
  }

  bonds = bonds_before + atom.hydrogens + atom.branches.size
  if bonds > atom.element.bonds or (bonds < atom.element.bonds and not fills_hydrogens) {
    fail WrongBonds { offset: atom.offset, element: atom.element, bonds }
  }

  groups.grow_to(atom.element.bonds - bonds_before, hydrogen)
  groups
}

fn group_of(element: Element, branches: [Group]) -> Group {
  match (element, branches) {
    (:carbon, [first, second, third]) => carbon(first, second, third)
    (:oxygen, [next]) => oxygen(next)
    (_, []) => :end(element)
    else => panic("an atom's bonds have been checked")
  }
}
