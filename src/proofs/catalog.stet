// Every molecule of a formula is, from some point of view, one of the pairs that the catalog joins.
part of catalog

// Whether every carbon's branches are in order of rank.
spec fn is_ranked(group: Group) -> Bool {
  match group {
    :end(_) => true
    :oxygen(next) => is_ranked(next.value)
    :carbon(on) => {
      are_in_order(on.first, on.second, on.third)
        and is_ranked(on.first)
        and is_ranked(on.second)
        and is_ranked(on.third)
    }
  }
}

spec fn are_in_order(a: Group, b: Group, c: Group) -> Bool {
  rank_difference(a, b) >= 0 and rank_difference(b, c) >= 0
}

proof fn ranking_ranks(group: Group) { claim is_ranked(ranked(group)) }

// Whether these are alkyl groups of that size, and every sorted one is among them.
spec fn lists_alkyls(groups: [Group], carbons: Int) -> Bool {
  (every group in groups { is_alkyl(group, carbons) }) and every group: Group {
    if is_ranked(group) and is_alkyl(group, carbons) { groups.has(group) }
  }
}

spec fn lists_each_size(by_size: [List<Group>]) -> Bool {
  every size in 0..by_size.size { lists_alkyls(by_size[size], size) }
}

// Whether the group is a carbon whose branches come from these lists, and are in order.
spec fn is_made_from(group: Group, firsts: [Group], seconds: [Group], thirds: [Group]) -> Bool {
  group is :carbon(on)
    and firsts.has(on.first)
    and seconds.has(on.second)
    and thirds.has(on.third)
    and are_in_order(on.first, on.second, on.third)
}

// Whether the list has every sorted alkyl group whose first two branches' sizes come before these.
spec fn lists_up_to(groups: [Group], carbons: Int, first: Int, second: Int) -> Bool {
  every group: Group {
    if group is :carbon(on) and is_ranked(group) and is_alkyl(group, carbons) {
      in_first = atoms(on.first, :carbon)
      if in_first < first or (in_first == first and atoms(on.second, :carbon) < second) {
        groups.has(group)
      }
    }
  }
}

spec fn is_standard_isomer(molecule: Molecule, formula: Formula) -> Bool {
  has_formula(molecule, formula) and standard_form(molecule) == molecule
}

proof fn standard_form_is_an_isomer(molecule: Molecule, formula: Formula) {
  claim if has_formula(molecule, formula) { is_standard_isomer(standard_form(molecule), formula) }

  standard_form_is_same(molecule)
  form_decides_sameness(molecule, standard_form(molecule))
  same_molecules_share_a_formula(molecule, standard_form(molecule), formula)
}

// Whether this is an alkyl group on the right, with the rest of the formula on the left. An oxygen
// takes the smaller of its two alkyl groups with it.
spec fn is_pair(molecule: Molecule, formula: Formula) -> Bool {
  on_left = atoms(molecule.left, :carbon)
  is_alkyl(molecule.right, formula.carbons - on_left) and match formula.family {
    :alkane => molecule.left == hydrogen
    :halide(halogen) => molecule.left == :end(halogen)
    :alcohol_or_ether =>
      molecule.left is :oxygen(next) and others(next.value) == 0 and 2 * on_left <= formula.carbons
  }
}

spec fn is_sorted_pair(molecule: Molecule, formula: Formula) -> Bool {
  is_pair(molecule, formula) and is_ranked(molecule.left) and is_ranked(molecule.right)
}

proof fn pair_has_formula(molecule: Molecule, formula: Formula) {
  claim if is_pair(molecule, formula) { has_formula(molecule, formula) }

  end_atoms_fill_the_bonds(molecule.left)
}

// Steps right until the next atom isn't a carbon, heading for the oxygen or halogen if there is
// one.
spec fn past_carbons(left: Group, right: Group) -> Molecule {
  claim result.right is not :carbon(_)
  claim if others(right) > 0 { result.right != hydrogen }

  :carbon(on) = right else return Molecule { left, right }
  if others(on.first) > 0 {
    return past_carbons(carbon(left, on.second, on.third), on.first)
  }

  if others(on.second) > 0 {
    return past_carbons(carbon(left, on.first, on.third), on.second)
  }

  past_carbons(carbon(left, on.first, on.second), on.third)
}

proof fn past_carbons_is_same(start: Molecule, left: Group, right: Group) {
  claim if sameness.joins_into(start, left, right) { is_same(start, past_carbons(left, right)) }

  if right is :carbon(on) {
    sameness.swap_branches(start, left, on.first, on.second, on.third)
    sameness.swap_branches(start, left, on.first, on.third, on.second)
    sameness.cross_carbon(start, left, on.first, on.second, on.third)
    sameness.cross_carbon(start, left, on.second, on.first, on.third)
    sameness.cross_carbon(start, left, on.third, on.first, on.second)
    past_carbons_is_same(start, carbon(left, on.second, on.third), on.first)
    past_carbons_is_same(start, carbon(left, on.first, on.third), on.second)
    past_carbons_is_same(start, carbon(left, on.first, on.second), on.third)
  }
}

spec fn facing_other_atom(molecule: Molecule) -> Molecule {
  if others(molecule.right) > 0 { return past_carbons(molecule.left, molecule.right) }
  past_carbons(molecule.right, molecule.left)
}

spec fn as_pair(molecule: Molecule) -> Molecule {
  view = facing_other_atom(molecule)
  if view.right is :oxygen(next) and atoms(next.value, :carbon) > atoms(view.left, :carbon) {
    return Molecule { left: oxygen(view.left), right: next.value }
  }

  Molecule { left: view.right, right: view.left }
}

proof fn every_isomer_is_a_pair(molecule: Molecule, formula: Formula) {
  require has_formula(molecule, formula)
  claim is_same(molecule, as_pair(molecule)) and is_pair(as_pair(molecule), formula)

  view = facing_other_atom(molecule)
  sameness.same_as_itself(molecule)
  sameness.turn(molecule, molecule.left, molecule.right)
  past_carbons_is_same(molecule, molecule.left, molecule.right)
  past_carbons_is_same(molecule, molecule.right, molecule.left)
  prove is_same(molecule, view)
  same_molecules_share_a_formula(molecule, view, formula)
  sameness.turn(molecule, view.left, view.right)
  if view.right is :oxygen(next) { sameness.cross_oxygen(molecule, view.left, next.value) }
}

spec fn as_sorted_pair(molecule: Molecule) -> Molecule {
  pair = as_pair(molecule)
  Molecule { left: ranked(pair.left), right: ranked(pair.right) }
}

proof fn every_isomer_is_a_sorted_pair(molecule: Molecule, formula: Formula) {
  claim if has_formula(molecule, formula) {
    is_sorted_pair(as_sorted_pair(molecule), formula)
      and standard_form(as_sorted_pair(molecule)) == standard_form(molecule)
  }

  if has_formula(molecule, formula) {
    pair = as_pair(molecule)
    every_isomer_is_a_pair(molecule, formula)
    sameness.rank_both(molecule, pair.left, pair.right)
    ranking_ranks(pair.left)
    ranking_ranks(pair.right)
    form_decides_sameness(molecule, as_sorted_pair(molecule))
  }
}

// Whether these are pairs, with every sorted ether that has fewer than `limit` carbons on the left.
spec fn lists_ethers(molecules: [Molecule], carbons: Carbons, limit: Int) -> Bool {
  formula = Formula { carbons, family: :alcohol_or_ether }
  (every pair in molecules { is_pair(pair, formula) }) and every pair: Molecule {
    if is_sorted_pair(pair, formula) and 1 <= atoms(pair.left, :carbon) < limit {
      molecules.has(pair)
    }
  }
}
