// Sameness is an equivalence, and sorting a molecule's branches leaves it the same.
part of sameness

pub proof fn same_as_itself(molecule: Molecule) {
  claim is_same(molecule, molecule)

  same_by_route(molecule, :stay)
}

proof fn same_by_route(molecule: Molecule, route: Route) {
  claim is_same(molecule, followed(molecule, route))
}

// Makes one more move from `now`, which is known to be the same as `start`.
proof fn same_after_move(start: Molecule, now: Molecule, move: Move) {
  claim if is_same(start, now) { is_same(start, moved(now, move)) }

  prove every route: Route {
    if followed(start, route) == now { is_same(start, moved(now, move)) }
  } by {
    same_by_route(start, :then(route, move))
  }
}

proof fn same_after_route(start: Molecule, now: Molecule, route: Route) {
  claim if is_same(start, now) { is_same(start, followed(now, route)) }

  if route is :then(earlier, move) {
    same_after_route(start, now, earlier)
    same_after_move(start, followed(now, earlier), move)
  }
}

pub proof fn same_is_transitive(a: Molecule, b: Molecule, c: Molecule) {
  claim if is_same(a, b) and is_same(b, c) { is_same(a, c) }

  prove every route: Route {
    if is_same(a, b) { is_same(a, followed(b, route)) }
  } by {
    same_after_route(a, b, route)
  }
}

// Whether joining these two groups makes the molecule `start`.
pub spec fn joins_into(start: Molecule, left: Group, right: Group) -> Bool {
  is_same(start, Molecule { left, right })
}

pub proof fn turn(start: Molecule, left: Group, right: Group) {
  claim joins_into(start, left, right) == joins_into(start, right, left)

  same_after_move(start, Molecule { left, right }, :turn_around)
  same_after_move(start, Molecule { left: right, right: left }, :turn_around)
}

pub proof fn cross_oxygen(start: Molecule, left: Group, next: Group) {
  claim joins_into(start, left, oxygen(next)) == joins_into(start, oxygen(left), next)

  same_after_move(start, Molecule { left, right: oxygen(next) }, :step_right)
  turn(start, oxygen(left), next)
  same_after_move(start, Molecule { left: next, right: oxygen(left) }, :step_right)
}

pub proof fn cross_carbon(start: Molecule, left: Group, a: Group, b: Group, c: Group) {
  claim joins_into(start, left, carbon(a, b, c)) == joins_into(start, carbon(left, b, c), a)

  same_after_move(start, Molecule { left, right: carbon(a, b, c) }, :step_right)
  turn(start, carbon(left, b, c), a)
  same_after_move(start, Molecule { left: a, right: carbon(left, b, c) }, :step_right)
}

pub proof fn swap_branches(start: Molecule, left: Group, a: Group, b: Group, c: Group) {
  claim joins_into(start, left, carbon(a, b, c)) == joins_into(start, left, carbon(b, a, c))
  claim joins_into(start, left, carbon(a, b, c)) == joins_into(start, left, carbon(a, c, b))

  same_after_move(start, Molecule { left, right: carbon(a, b, c) }, :swap_first_two)
  same_after_move(start, Molecule { left, right: carbon(b, a, c) }, :swap_first_two)
  same_after_move(start, Molecule { left, right: carbon(a, b, c) }, :swap_last_two)
  same_after_move(start, Molecule { left, right: carbon(a, c, b) }, :swap_last_two)
}

pub proof fn rank_branches(start: Molecule, left: Group, a: Group, b: Group, c: Group) {
  claim joins_into(start, left, ranked_carbon(a, b, c)) == joins_into(start, left, carbon(a, b, c))

  swap_branches(start, left, a, b, c)
  swap_branches(start, left, a, c, b)
  swap_branches(start, left, b, c, a)
}

// Each branch in turn is brought to the front, entered and sorted.
pub proof fn rank_right(start: Molecule, left: Group, right: Group) {
  claim joins_into(start, left, ranked(right)) == joins_into(start, left, right)

  if right is :oxygen(next) {
    cross_oxygen(start, left, next.value)
    rank_right(start, oxygen(left), next.value)
    cross_oxygen(start, left, ranked(next.value))
  }

  if right is :carbon(on) {
    (a, b, c) = (ranked(on.first), ranked(on.second), ranked(on.third))
    cross_carbon(start, left, on.first, on.second, on.third)
    rank_right(start, carbon(left, on.second, on.third), on.first)
    cross_carbon(start, left, a, on.second, on.third)

    swap_branches(start, left, a, on.second, on.third)
    cross_carbon(start, left, on.second, a, on.third)
    rank_right(start, carbon(left, a, on.third), on.second)
    cross_carbon(start, left, b, a, on.third)

    swap_branches(start, left, b, on.third, a)
    cross_carbon(start, left, on.third, b, a)
    rank_right(start, carbon(left, b, a), on.third)
    cross_carbon(start, left, c, b, a)

    swap_branches(start, left, b, c, a)
    swap_branches(start, left, a, b, c)
    rank_branches(start, left, a, b, c)
  }
}

pub proof fn rank_both(start: Molecule, left: Group, right: Group) {
  claim joins_into(start, ranked(left), ranked(right)) == joins_into(start, left, right)

  rank_right(start, left, right)

  // The left group is sorted by turning around, sorting it on the right and turning back.
  turn(start, left, ranked(right))
  rank_right(start, ranked(right), left)  // This is the old left group.
  turn(start, ranked(right), ranked(left))
}

// Every move can be undone.
proof fn same_before_route(start: Molecule, earlier: Molecule, route: Route) {
  claim if is_same(start, followed(earlier, route)) { is_same(start, earlier) }

  if route is :then(first_part, _) {
    same_before_route(start, earlier, first_part)
    before = followed(earlier, first_part)
    turn(start, before.left, before.right)
    if before.right is :oxygen(next) { cross_oxygen(start, before.left, next.value) }
    if before.right is :carbon(on) {
      cross_carbon(start, before.left, on.first, on.second, on.third)
      swap_branches(start, before.left, on.first, on.second, on.third)
    }
  }
}

pub proof fn same_is_symmetric(a: Molecule, b: Molecule) {
  claim if is_same(a, b) { is_same(b, a) }

  same_as_itself(b)
  prove every route: Route {
    if followed(a, route) == b { is_same(b, a) }
  } by {
    same_before_route(b, a, route)
  }
}
