import ./group { carbon, hydrogen }

fn methyl() -> Group { carbon(hydrogen, hydrogen, hydrogen) }
fn ethyl() -> Group { carbon(methyl(), hydrogen, hydrogen) }
fn propyl() -> Group { carbon(ethyl(), hydrogen, hydrogen) }
fn isopropyl() -> Group { carbon(methyl(), hydrogen, methyl()) }
fn standard_of(left: Group, right: Group) -> Molecule { Molecule { left, right }.standard() }

test "butane is the same from its middle and from either end" {
  butane = Molecule { left: hydrogen, right: carbon(propyl(), hydrogen, hydrogen) }
  expect standard_of(ethyl(), ethyl()) == butane
  expect standard_of(methyl(), propyl()) == butane
  expect standard_of(propyl(), methyl()) == butane
  expect standard_of(hydrogen, carbon(methyl(), hydrogen, ethyl())) == butane
}

test "isomers have different standard forms" {
  chlorine = Group.end(:chlorine)
  expect standard_of(methyl(), propyl()) != standard_of(methyl(), isopropyl())
  expect standard_of(chlorine, propyl()) != standard_of(chlorine, isopropyl())
  expect standard_of(oxygen(hydrogen), ethyl()) != standard_of(oxygen(methyl()), methyl())
}

test "a standard form is its own standard form" (molecule: Molecule) {
  expect molecule.standard().standard() == molecule.standard()
}
