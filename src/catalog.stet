// Every isomer of a formula, once, with its number.
import ./formula { Carbons, Formula }
import ./group { Group, carbon, compare, hydrogen, oxygen }
import ./molecule { Molecule }

// The isomers are in standard form, and in the order of their numbers.
pub type Catalog { pub readonly formula: Formula, isomers: Set<Molecule> }

pub fn Catalog.new(formula: Formula) -> Catalog {
  alkyls = alkyl_groups(formula.carbons)
  whole = alkyls[formula.carbons]
  isomers = match formula.family {
    :alkane => in_order(joined([hydrogen], whole))
    :halide(halogen) => in_order(joined([Group.end(halogen)], whole))
    :alcohol_or_ether => {
      in_order(joined([oxygen(hydrogen)], whole)) + in_order(ethers(alkyls, formula.carbons))
    }
  }

  Catalog { formula, isomers: Set.of(isomers) }
}

pub fn Catalog.count(self) -> Size { @isomers.size }

// Numbers begin at 1.
pub fn Catalog.isomer(self, number: Int) -> read Molecule {
  require 1 <= number <= @count()

  @isomers.key_at(number - 1)
}

// Returns none if the molecule has another formula.
pub fn Catalog.number_of(self, molecule: Molecule) -> Int? {
  position = try @isomers.position(molecule.standard())
  position + 1
}

// Item n lists the sorted groups of n carbons and their hydrogens. Item 0 is a lone hydrogen.
fn alkyl_groups(carbons: Carbons) -> List<List<Group>> {
  var by_size: List<List<Group>> = [[hydrogen]]
  for _ in 0..carbons { by_size.push(next_alkyls(by_size)) }
  by_size
}

// Lists the groups with one carbon more than the largest so far, by sharing out the other carbons
// among the new carbon's three branches in every way.
fn next_alkyls(by_size: [List<Group>]) -> List<Group> {
  var groups = List<Group>()
  for first in 0..by_size.size {
    for second in 0..by_size.size - first {
      third = by_size.size - 1 - first - second
      groups.append(sorted_carbons(by_size[first], by_size[second], by_size[third]))
    }
  }

  groups
}

// Every carbon that has one branch from each list, with those branches in order of rank.
fn sorted_carbons(firsts: [Group], seconds: [Group], thirds: [Group]) -> List<Group> {
  var groups = List<Group>()
  for first in firsts {
    for second in seconds {
      if compare(first, second) < 0 { continue }
      for third in thirds {
        if compare(second, third) >= 0 { groups.push(carbon(first, second, third)) }
      }
    }
  }

  groups
}

fn ethers(alkyls: [List<Group>], carbons: Carbons) -> List<Molecule> {
  var molecules = List<Molecule>()
  for smaller in 1..carbons / 2 + 1 {
    alkoxy_groups = alkyls[smaller].map(alkyl => oxygen(alkyl))
    molecules.append(joined(alkoxy_groups, alkyls[carbons - smaller]))
  }

  molecules
}

// Joins each group on the left to each on the right. Several pairs may make the same molecule.
fn joined(lefts: [Group], rights: [Group]) -> List<Molecule> {
  lefts.flat_map(left => rights.map(right => Molecule { left, right }))
}

// The molecules' standard forms, with the longest carbon chains first, as a textbook lists them.
fn in_order(molecules: [Molecule]) -> List<Molecule> {
  var standard_forms = molecules.map(molecule => molecule.standard())
  standard_forms.sort_with((a, b) => a.outranks(b))
  standard_forms
}
