// What the kinds mean, in the ticket's words. The spec functions follow the code of the same
// purpose, because a proof can't look inside recursion.
part of kind

pub spec fn is_of_kind(molecule: Molecule, kind: Kind) -> Bool {
  has_oxygen_of(molecule.left, molecule.right.element(), kind)
    or has_oxygen_of(molecule.right, molecule.left.element(), kind)
}

spec fn has_oxygen_of(group: Group, joined_to: Element, kind: Kind) -> Bool {
  match group {
    :end(_) => false
    :oxygen(next) => {
      sides = (joined_to, next.value.element())
      is_here = match kind {
        :alcohols => sides is (:hydrogen, _) | (_, :hydrogen)
        :ethers => sides is (:carbon, :carbon)
      }

      is_here or has_oxygen_of(next.value, :oxygen, kind)
    }
    :carbon(on) => {
      has_oxygen_of(on.first, :carbon, kind)
        or has_oxygen_of(on.second, :carbon, kind)
        or has_oxygen_of(on.third, :carbon, kind)
    }
  }
}

proof fn each_oxygen_has_one_kind(group: Group, joined_to: Element) {
  claim if atoms(group, :oxygen) == 0 {
    not has_oxygen_of(group, joined_to, :alcohols) and not has_oxygen_of(group, joined_to, :ethers)
  }

  claim if atoms(group, :oxygen) == 1
      and halogens(group) == 0
      and joined_to is :carbon | :hydrogen {
    has_oxygen_of(group, joined_to, :alcohols) != has_oxygen_of(group, joined_to, :ethers)
  }

  if group is :oxygen(next) { each_oxygen_has_one_kind(next.value, :oxygen) }
  if group is :carbon(on) {
    each_oxygen_has_one_kind(on.first, :carbon)
    each_oxygen_has_one_kind(on.second, :carbon)
    each_oxygen_has_one_kind(on.third, :carbon)
  }
}

proof fn route_keeps_kind(molecule: Molecule, route: Route, kind: Kind) {
  claim is_of_kind(followed(molecule, route), kind) == is_of_kind(molecule, kind)

  if route is :then(earlier, _) { route_keeps_kind(molecule, earlier, kind) }
}
