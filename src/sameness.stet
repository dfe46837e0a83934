// What it means for two molecules to be the same. Only claims use this, and it's taken from the
// spec's words: one is the other, "written from a different end or branch".
import ./group { Group, carbon, oxygen, ranked, ranked_carbon }
import ./molecule { Molecule }

part proofs/sameness

// Changes of viewpoint, none of which makes or breaks a bond. Between them they reach every bond,
// from both sides, with the branches of every carbon in every order.
pub type Move = turn_around | step_right | swap_first_two | swap_last_two

pub spec fn moved(molecule: Molecule, move: Move) -> Molecule {
  left = molecule.left
  match (move, molecule.right) {
    (:turn_around, right) => Molecule { left: right, right: left }
    (:step_right, :oxygen(next)) => Molecule { left: oxygen(left), right: next.value }
    (:step_right, :carbon(on)) => Molecule {
      left: carbon(left, on.second, on.third),
      right: on.first,
    }
    (:swap_first_two, :carbon(on)) => Molecule {
      left,
      right: carbon(on.second, on.first, on.third),
    }
    (:swap_last_two, :carbon(on)) => Molecule { left, right: carbon(on.first, on.third, on.second) }
    else => molecule
  }
}

pub spec type Route = stay | then(Route, Move)

pub spec fn followed(molecule: Molecule, route: Route) -> Molecule {
  match route {
    :stay => molecule
    :then(earlier, move) => moved(followed(molecule, earlier), move)
  }
}

pub spec fn is_same(a: Molecule, b: Molecule) -> Bool {
  any route: Route { followed(a, route) == b }
}
