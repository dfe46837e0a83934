// The elements that a molecule may have. Where a molecule could be written along several chains,
// the later element is preferred, so carbon has to come last and hydrogen first.
pub table Element | symbol: Str | bonds: Int {
  hydrogen        | "H"         | 1
  fluorine        | "F"         | 1
  chlorine        | "Cl"        | 1
  bromine         | "Br"        | 1
  iodine          | "I"         | 1
  oxygen          | "O"         | 2
  carbon          | "C"         | 4
}

// Hydrogen or a halogen.
pub type Univalent = Element where it.bonds == 1
