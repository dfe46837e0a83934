// Ranking is a total order, so sorting a carbon's branches gives one result from any start. The
// spec functions follow the code of the same purpose, because a proof can't look inside recursion.
part of group

pub spec fn rank_difference(a: Group, b: Group) -> Int {
  claim (result == 0) == (a == b)

  if a is :oxygen(next_a) and b is :oxygen(next_b) {
    return rank_difference(next_a.value, next_b.value)
  }

  if a is :carbon(of_a) and b is :carbon(of_b) {
    if of_a.first != of_b.first { return rank_difference(of_a.first, of_b.first) }
    if of_a.second != of_b.second { return rank_difference(of_a.second, of_b.second) }
    return rank_difference(of_a.third, of_b.third)
  }

  Int(a.element()) - Int(b.element())
}

pub proof fn rank_is_antisymmetric(a: Group, b: Group) {
  about rank_difference(a, b)
  claim rank_difference(a, b) == -rank_difference(b, a)
}

pub proof fn rank_is_transitive(a: Group, b: Group, c: Group) {
  claim if rank_difference(a, b) > 0 and rank_difference(b, c) > 0 { rank_difference(a, c) > 0 }

  if a is :oxygen(x) and b is :oxygen(y) and c is :oxygen(z) {
    rank_is_transitive(x.value, y.value, z.value)
  }

  if a is :carbon(x) and b is :carbon(y) and c is :carbon(z) {
    rank_is_transitive(x.first, y.first, z.first)
    rank_is_transitive(x.second, y.second, z.second)
    rank_is_transitive(x.third, y.third, z.third)
  }
}

pub spec fn ranked_carbon(a: Group, b: Group, c: Group) -> Group {
  (high, low) = if rank_difference(a, b) >= 0 { (a, b) } else { (b, a) }
  if rank_difference(low, c) >= 0 { return carbon(high, low, c) }
  if rank_difference(high, c) >= 0 { carbon(high, c, low) } else { carbon(c, high, low) }
}

pub proof fn branch_order_is_ignored(a: Group, b: Group, c: Group) {
  claim ranked_carbon(a, b, c) == ranked_carbon(b, a, c)
  claim ranked_carbon(a, b, c) == ranked_carbon(a, c, b)

  rank_is_transitive(a, b, c)
  rank_is_transitive(c, b, a)
}

pub spec fn ranked(group: Group) -> Group {
  match group {
    :end(_) => group
    :oxygen(next) => oxygen(ranked(next.value))
    :carbon(on) => ranked_carbon(ranked(on.first), ranked(on.second), ranked(on.third))
  }
}
