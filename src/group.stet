// A group is an atom with one bond left free, and everything that hangs from its other bonds, such
// as -H, -OH or -CH2CH3. Each case has a place for exactly the bonds that its element makes, so
// neither a ring nor an atom with the wrong number of bonds can be built.
import ./composition { atoms, on_other_bonds }
import ./element { Element, Univalent }

part proofs/group

pub type Group = end(Univalent) | oxygen(Frozen<Group>) | carbon(Frozen<Branches>)
pub data Branches { first: Group, second: Group, third: Group }

pub const hydrogen: Group = :end(:hydrogen)

pub fn oxygen(take next: Group) -> Group { :oxygen(Frozen.of(next)) }

pub fn carbon(take first: Group, take second: Group, take third: Group) -> Group {
  :carbon(Frozen.of(Branches { first, second, third }))
}

// The element of the atom that has the free bond.
pub fn Group.element(self) -> Element {
  match self {
    :end(element) => element
    :oxygen(_) => :oxygen
    :carbon(_) => :carbon
  }
}

// The groups on that atom's other bonds.
pub fn Group.branches(self) -> List<Group> {
  claim result == on_other_bonds(self)

  match self {
    :end(_) => []
    :oxygen(next) => [next.value]
    :carbon(on) => [on.first, on.second, on.third]
  }
}

pub fn Group.count(self, element: Element) -> Int {
  claim result == atoms(self, element)

  own = if @element() == element { 1 } else { 0 }
  match self {
    :end(_) => own
    :oxygen(next) => own + next.value.count(element)
    :carbon(on) =>
      own + on.first.count(element) + on.second.count(element) + on.third.count(element)
  }
}

// Returns a number above zero if `a` outranks `b`, zero if they're equal, and else one below zero.
// First branches are compared first, so of two sorted groups, the longer carbon chain wins.
pub fn compare(a: Group, b: Group) -> Int {
  claim result == rank_difference(a, b)

  if a is :oxygen(next_a) and b is :oxygen(next_b) { return compare(next_a.value, next_b.value) }
  if a is :carbon(of_a) and b is :carbon(of_b) {
    by_first = compare(of_a.first, of_b.first)
    if by_first != 0 { return by_first }
    by_second = compare(of_a.second, of_b.second)
    if by_second != 0 { return by_second }
    return compare(of_a.third, of_b.third)
  }

  Int(a.element()) - Int(b.element())
}

// A carbon with these three branches, from the highest in rank to the lowest.
pub fn sorted_carbon(a: Group, b: Group, c: Group) -> Group {
  claim result == ranked_carbon(a, b, c)

  if compare(a, b) >= 0 { insert_branch(a, b, c) } else { insert_branch(b, a, c) }
}

fn insert_branch(high: Group, low: Group, branch: Group) -> Group {
  if compare(low, branch) >= 0 {
    carbon(high, low, branch)
  } else if compare(high, branch) >= 0 {
    carbon(high, branch, low)
  } else {
    carbon(branch, high, low)
  }
}

// The same group, with the branches of every carbon in order of rank.
pub fn Group.sorted(self) -> Group {
  claim result == ranked(self)

  match self {
    :end(_) => self
    :oxygen(next) => oxygen(next.value.sorted())
    :carbon(on) => sorted_carbon(on.first.sorted(), on.second.sorted(), on.third.sorted())
  }
}
