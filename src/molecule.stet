// Molecules, and the standard form that tells whether two of them are the same.
import ./composition { all_atoms }
import ./element { Element }
import ./group {
  Group, branch_order_is_ignored, carbon, compare, oxygen, rank_difference, rank_is_transitive,
  ranked, ranked_carbon, sorted_carbon,
}
import ./sameness { Move, Route, followed, is_same, moved }

part proofs/molecule

// Two groups that are joined by their free bonds. A molecule can be written in many ways: from any
// of its bonds, and with each carbon's branches in any order.
pub data Molecule { left: Group, right: Group }

pub fn Molecule.count(self, element: Element) -> Int {
  claim result == all_atoms(self, element)

  @left.count(element) + @right.count(element)
}

pub fn Molecule.atom_counts(self) -> Map<Element, Int> {
  Map.of(Element.all, element => (element, @count(element)))
}

// The groups around the first atom of `right`, which is where writing and drawing begin.
pub fn Molecule.first_branches(self) -> List<Group> { @right.branches() + [@left] }

pub fn Molecule.outranks(self, other: Molecule) -> Bool {
  by_right = compare(@right, other.right)
  by_right > 0 or (by_right == 0 and compare(@left, other.left) > 0)
}

// The one way of writing this molecule that all its other ways lead to. It's the highest in rank of
// the views from its end atoms, so `right` begins at one end of the longest carbon chain.
pub fn Molecule.standard(self) -> Molecule {
  claim result == standard_form(self)
  claim is_same(self, result) by { standard_form_is_same(self) }

  left = @left.sorted()
  right = @right.sorted()
  higher(best_view(left, right), best_view(right, left))
}

// Looks at the molecule from each end atom in `near`, and returns the highest of those views. `far`
// is the rest of the molecule, and both groups are sorted.
fn best_view(near: Group, far: Group) -> Molecule {
  claim result == top_view(near, far)

  match near {
    :end(_) => Molecule { left: near, right: far }
    :oxygen(next) => best_view(next.value, oxygen(far))
    :carbon(on) => {
      from_first = best_view(on.first, sorted_carbon(far, on.second, on.third))
      from_second = best_view(on.second, sorted_carbon(far, on.first, on.third))
      from_third = best_view(on.third, sorted_carbon(far, on.first, on.second))
      higher(higher(from_first, from_second), from_third)
    }
  }
}

fn higher(take a: Molecule, take b: Molecule) -> Molecule {
  if b.outranks(a) { b } else { a }
}
