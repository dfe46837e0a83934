// No move changes the standard form, and moves lead to it. The spec functions follow the code of
// the same purpose, because a proof can't look inside recursion.
part of molecule

pub spec fn standard_form(molecule: Molecule) -> Molecule {
  left = ranked(molecule.left)
  right = ranked(molecule.right)
  top(top_view(left, right), top_view(right, left))
}

spec fn top_view(near: Group, far: Group) -> Molecule {
  match near {
    :end(_) => Molecule { left: near, right: far }
    :oxygen(next) => top_view(next.value, oxygen(far))
    :carbon(on) => top_of_three(
      top_view(on.first, ranked_carbon(far, on.second, on.third)),
      top_view(on.second, ranked_carbon(far, on.first, on.third)),
      top_view(on.third, ranked_carbon(far, on.first, on.second)),
    )
  }
}

spec fn top(a: Molecule, b: Molecule) -> Molecule {
  by_right = rank_difference(b.right, a.right)
  if by_right > 0 or (by_right == 0 and rank_difference(b.left, a.left) > 0) { b } else { a }
}

spec fn top_of_three(a: Molecule, b: Molecule, c: Molecule) -> Molecule { top(top(a, b), c) }

proof fn top_commutes(a: Molecule, b: Molecule) { claim top(a, b) == top(b, a) }

proof fn top_associates(a: Molecule, b: Molecule, c: Molecule) {
  claim top(top(a, b), c) == top(a, top(b, c))

  rank_is_transitive(a.right, b.right, c.right)
  rank_is_transitive(c.right, b.right, a.right)
  rank_is_transitive(a.left, b.left, c.left)
  rank_is_transitive(c.left, b.left, a.left)
}

proof fn top_ignores_order(a: Molecule, b: Molecule, c: Molecule) {
  claim top_of_three(a, b, c) == top_of_three(b, a, c)
  claim top_of_three(a, b, c) == top_of_three(a, c, b)

  top_associates(a, b, c)
}

// The views from inside a carbon's branches don't depend on the order of those branches.
proof fn views_ignore_order(a: Group, b: Group, c: Group, far: Group) {
  claim top_view(ranked_carbon(a, b, c), far) == top_view(carbon(a, b, c), far)

  views_after_swaps(a, b, c, far)
  views_after_swaps(b, a, c, far)
  views_after_swaps(a, c, b, far)
  views_after_swaps(b, c, a, far)
}

proof fn views_after_swaps(a: Group, b: Group, c: Group, far: Group) {
  claim top_view(carbon(a, b, c), far) == top_view(carbon(b, a, c), far)
  claim top_view(carbon(a, b, c), far) == top_view(carbon(a, c, b), far)

  branch_order_is_ignored(far, a, b)
  branch_order_is_ignored(far, b, c)
  top_ignores_order(
    top_view(a, ranked_carbon(far, b, c)),
    top_view(b, ranked_carbon(far, a, c)),
    top_view(c, ranked_carbon(far, a, b)),
  )
}

// From either of two bonds of a carbon, the candidates are the best views from its four branches.
proof fn step_keeps_views(left: Group, a: Group, b: Group, c: Group) {
  claim top(top_view(left, ranked_carbon(a, b, c)), top_view(ranked_carbon(a, b, c), left))
    == top(top_view(ranked_carbon(left, b, c), a), top_view(a, ranked_carbon(left, b, c)))

  views_ignore_order(a, b, c, left)
  views_ignore_order(left, b, c, a)
  branch_order_is_ignored(left, a, b)
  from_left = top_view(left, ranked_carbon(a, b, c))
  from_a = top_view(a, ranked_carbon(left, b, c))
  from_b = top_view(b, ranked_carbon(left, a, c))
  from_c = top_view(c, ranked_carbon(left, a, b))
  top_associates(from_a, from_b, from_c)
  top_associates(from_left, from_b, from_c)
  top_commutes(from_a, top(from_b, from_c))
  top_associates(from_left, top(from_b, from_c), from_a)
}

pub proof fn move_keeps_standard_form(molecule: Molecule, move: Move) {
  claim standard_form(moved(molecule, move)) == standard_form(molecule)

  left = ranked(molecule.left)
  right = ranked(molecule.right)
  top_commutes(top_view(left, right), top_view(right, left))
  if molecule.right is :carbon(on) {
    branch_order_is_ignored(ranked(on.first), ranked(on.second), ranked(on.third))
    step_keeps_views(left, ranked(on.first), ranked(on.second), ranked(on.third))
  }
}

proof fn route_keeps_standard_form(molecule: Molecule, route: Route) {
  claim standard_form(followed(molecule, route)) == standard_form(molecule)

  if route is :then(earlier, move) {
    route_keeps_standard_form(molecule, earlier)
    move_keeps_standard_form(followed(molecule, earlier), move)
  }
}

proof fn same_molecules_share_a_form(a: Molecule, b: Molecule) {
  claim if is_same(a, b) { standard_form(a) == standard_form(b) }

  prove every route: Route { standard_form(followed(a, route)) == standard_form(a) } by {
    route_keeps_standard_form(a, route)
  }
}

proof fn view_is_same(start: Molecule, near: Group, far: Group) {
  claim if sameness.joins_into(start, far, near) { is_same(start, top_view(near, far)) }

  sameness.turn(start, far, near)
  if near is :oxygen(next) {
    sameness.cross_oxygen(start, far, next.value)
    view_is_same(start, next.value, oxygen(far))
  }

  if near is :carbon(on) {
    sameness.swap_branches(start, far, on.first, on.second, on.third)
    sameness.swap_branches(start, far, on.first, on.third, on.second)
    enter_branch(start, far, on.first, on.second, on.third)
    enter_branch(start, far, on.second, on.first, on.third)
    enter_branch(start, far, on.third, on.first, on.second)
    view_is_same(start, on.first, ranked_carbon(far, on.second, on.third))
    view_is_same(start, on.second, ranked_carbon(far, on.first, on.third))
    view_is_same(start, on.third, ranked_carbon(far, on.first, on.second))
  }
}

proof fn enter_branch(start: Molecule, far: Group, a: Group, b: Group, c: Group) {
  claim sameness.joins_into(start, far, carbon(a, b, c))
    == sameness.joins_into(start, ranked_carbon(far, b, c), a)

  sameness.cross_carbon(start, far, a, b, c)
  sameness.turn(start, carbon(far, b, c), a)
  sameness.rank_branches(start, a, far, b, c)
}

pub proof fn standard_form_is_same(molecule: Molecule) {
  claim is_same(molecule, standard_form(molecule))

  left = ranked(molecule.left)
  right = ranked(molecule.right)
  sameness.same_as_itself(molecule)
  sameness.rank_both(molecule, molecule.left, molecule.right)
  sameness.turn(molecule, left, right)
  view_is_same(molecule, left, right)
  view_is_same(molecule, right, left)  // The standard form may be a view from either side.
}

pub proof fn form_decides_sameness(a: Molecule, b: Molecule) {
  claim (standard_form(a) == standard_form(b)) == is_same(a, b)

  same_molecules_share_a_form(a, b)
  standard_form_is_same(a)
  sameness.same_is_symmetric(b, standard_form(b))
  sameness.same_is_transitive(a, standard_form(a), b)
}
