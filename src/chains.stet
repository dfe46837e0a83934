// The longest carbon chains, which names are built on. A chain is given as a group that begins at
// its carbon 1, and in which each carbon's first branch is the next carbon, until there's none.
import ./group { Branches, Group, branch_order_is_ignored, carbon, hydrogen, oxygen, ranked }
import ./molecule { Molecule, form_decides_sameness, move_keeps_standard_form, standard_form }
import ./sameness { is_same }

part proofs/chains

// The molecule's longest chains that include any carbon with an OH, from each of their ends. The
// carbon at an end always has a hydrogen, and that's what the group's free bond stands for.
pub fn parent_chains(molecule: Molecule) -> List<Group> {
  // Each chain, with all that's on it, is the very molecule.
  claim every chain in result { is_same(molecule, Molecule { left: hydrogen, right: chain }) } by {
    form_decides_sameness(molecule, Molecule { left: hydrogen, right: chain })
  }

  starts =
    less_a_hydrogen(molecule.left, molecule.right) + less_a_hydrogen(molecule.right, molecule.left)
  prove every start in starts { form_of(hydrogen, start) == standard_form(molecule) } by {
    step_into(molecule.left, molecule.right)
  }

  best = starts.map(start => reach(start)).max()
  starts.filter(start => reach(start) == best).flat_map(start => chains_from(start))
}

// The longest chains that begin at the group's free bond, and include any carbon with an OH.
pub fn chains_from(group: Group) -> List<Group> {
  // Each chain is the very group, with its branches in another order.
  claim every chain in result { ranked(chain) == ranked(group) }

  :carbon(on) = group else return [group]
  best = best_reach(on)
  if best.carbons == 0 { return [group] }

  var chains = List<Group>()
  for way in ways_on(on) {
    if reach(way.first) != best { continue }
    for rest in chains_from(way.first) { chains.push(carbon(rest, way.second, way.third)) }
  }

  chains
}

// Whether the group is an OH.
pub fn is_hydroxyl(group: Group) -> Bool { group is :oxygen(next) and next.value == hydrogen }

// The groups that are left by taking one of the hydrogens in `near` off the molecule. `far` is the
// rest of the molecule.
fn less_a_hydrogen(near: Group, far: Group) -> List<Group> {
  claim every group in result { form_of(hydrogen, group) == form_of(far, near) }

  proof step_into(near, far)
  match near {
    :end(element) => if element is :hydrogen { [far] } else { [] }
    :oxygen(next) => less_a_hydrogen(next.value, oxygen(far))
    :carbon(on) => {
      var groups = List<Group>()
      for way in ways_on(on) {
        proof step_into(carbon(way.first, way.second, way.third), far)
        groups.append(less_a_hydrogen(way.first, carbon(far, way.second, way.third)))
      }

      groups
    }
  }
}

// A carbon's branches with each in turn put first. One that's like its neighbor would only lead to
// the same chains again, so it's skipped.
fn ways_on(on: Branches) -> List<Branches> {
  claim every way in result { ranked_branches(way) == ranked_branches(on) } by {
    branch_order_is_ignored(ranked(on.first), ranked(on.second), ranked(on.third))
  }

  var ways: List<Branches> = [on]
  if on.second != on.first {
    ways.push(Branches { ..on, first: on.second, second: on.first })
  }

  if on.third != on.second {
    ways.push(Branches { first: on.third, second: on.first, third: on.second })
  }

  ways
}

// What the best chain from a group's free bond has. An OH counts for more than any length.
data Reach { has_hydroxyl: Bool, carbons: Int }

Reach is Ordered

fn reach(group: Group) -> Reach {
  :carbon(on) = group else return Reach { has_hydroxyl: false, carbons: 0 }
  rest = best_reach(on)
  is_here = is_hydroxyl(on.first) or is_hydroxyl(on.second) or is_hydroxyl(on.third)
  Reach { has_hydroxyl: is_here or rest.has_hydroxyl, carbons: rest.carbons + 1 }
}

fn best_reach(on: Branches) -> Reach {
  max(reach(on.first), max(reach(on.second), reach(on.third)))
}
