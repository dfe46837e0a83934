// Following a chain only changes the point of view. Molecules are compared by their standard forms,
// which are equal just when they're the same.
part of chains

spec fn form_of(left: Group, right: Group) -> Molecule { standard_form(Molecule { left, right }) }

proof fn step_into(near: Group, far: Group) {
  claim form_of(far, near) == form_of(near, far)
  claim if near is :oxygen(next) { form_of(far, near) == form_of(oxygen(far), next.value) }
  claim if near is :carbon(on) {
    form_of(far, near) == form_of(carbon(far, on.second, on.third), on.first)
  }

  move_keeps_standard_form(Molecule { left: far, right: near }, :step_right)
}

spec fn ranked_branches(on: Branches) -> Group { ranked(carbon(on.first, on.second, on.third)) }
