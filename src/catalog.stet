// Every isomer of a formula, once, with its number.
import ./composition {
  atoms, end_atoms_fill_the_bonds, has_formula, is_alkyl, others, same_molecules_share_a_formula,
}
import ./formula { Carbons, Formula }
import ./group { Group, carbon, compare, hydrogen, oxygen, rank_difference, ranked }
import ./molecule { Molecule, form_decides_sameness, standard_form, standard_form_is_same }
import ./sameness { is_same }

part proofs/catalog

// The isomers are in standard form, and in the order of their numbers.
pub type Catalog { pub readonly formula: Formula, isomers: Set<Molecule> }
  // Nothing else is counted.
  claim every isomer in @isomers { is_standard_isomer(isomer, @formula) }
  // No isomer is left out.
  claim every molecule: Molecule {
    if has_formula(molecule, @formula) { @isomers.has(standard_form(molecule)) }
  }

pub fn Catalog.new(formula: Formula) -> Catalog {
  claim result.formula == formula

  isomers = standard_isomers(formula)
  prove every molecule: Molecule {
    if has_formula(molecule, formula) { isomers.has(standard_form(molecule)) }
  } by {
    every_isomer_is_a_sorted_pair(molecule, formula)
  }

  Catalog { formula, isomers: Set.of(isomers) }
}

pub fn Catalog.count(self) -> Size { @isomers.size }

// Numbers begin at 1.
pub fn Catalog.isomer(self, number: Int) -> read Molecule {
  require 1 <= number <= @count()
  claim has_formula(result, @formula) and @number_for(result) == number

  @isomers.key_at(number - 1)
}

pub fn Catalog.number_of(self, molecule: Molecule) -> Int? {
  claim result == @number_for(molecule)
  claim (result is not none) == has_formula(molecule, @formula)

  standard = molecule.standard()
  proof same_molecules_share_a_formula(molecule, standard, @formula)
  position = try @isomers.position(standard)
  position + 1
}

// `number_of` and `isomer`, for claims to use.
pub spec fn Catalog.number_for(self, molecule: Molecule) -> Int? {
  position = try @isomers.position(standard_form(molecule))
  position + 1
}

pub spec fn Catalog.isomer_for(self, number: Int) -> Molecule {
  require 1 <= number <= @count()

  @isomers.key_at(number - 1)
}

// An isomer has a number, which another structure gets just when it's the same molecule.
pub proof fn one_number_for_each_molecule(catalog: Catalog, a: Molecule, b: Molecule) {
  require has_formula(a, catalog.formula)
  claim catalog.number_for(a) is some(number) and 1 <= number <= catalog.count()
  claim (catalog.number_for(a) == catalog.number_for(b)) == is_same(a, b)

  form_decides_sameness(a, b)
}

pub proof fn only_isomers_have_numbers(catalog: Catalog, molecule: Molecule) {
  claim if catalog.number_for(molecule) is not none { has_formula(molecule, catalog.formula) }

  standard_form_is_same(molecule)
  same_molecules_share_a_formula(molecule, standard_form(molecule), catalog.formula)
}

pub proof fn every_number_has_an_isomer(catalog: Catalog, number: Int) {
  require 1 <= number <= catalog.count()
  claim has_formula(catalog.isomer_for(number), catalog.formula)
  claim catalog.number_for(catalog.isomer_for(number)) == number
}

// Lists every isomer in the order of their numbers, but may repeat them.
fn standard_isomers(formula: Formula) -> List<Molecule> {
  claim every isomer in result { is_standard_isomer(isomer, formula) }
  claim every pair: Molecule {
    if is_sorted_pair(pair, formula) { result.has(standard_form(pair)) }
  }

  prove every pair: Molecule {
    if is_pair(pair, formula) { is_standard_isomer(standard_form(pair), formula) }
  } by {
    pair_has_formula(pair, formula)
    standard_form_is_an_isomer(pair, formula)
  }

  alkyls = alkyl_groups(formula.carbons)
  whole = alkyls[formula.carbons]
  match formula.family {
    :alkane => in_order(joined([hydrogen], whole))
    :halide(halogen) => in_order(joined([Group.end(halogen)], whole))
    :alcohol_or_ether => {
      in_order(joined([oxygen(hydrogen)], whole)) + in_order(ethers(alkyls, formula.carbons))
    }
  }
}

// Item n lists the sorted groups of n carbons and their hydrogens. Item 0 is a lone hydrogen.
fn alkyl_groups(carbons: Carbons) -> List<List<Group>> {
  claim result.size == carbons + 1 and lists_each_size(result)

  var by_size: List<List<Group>> = [[hydrogen]]
  for size in 0..carbons {
    invariant by_size.size == size + 1 and lists_each_size(by_size)

    by_size.push(next_alkyls(by_size))
  }

  by_size
}

// Lists the groups with one carbon more than the largest so far, by sharing out the other carbons
// among the new carbon's three branches in every way.
fn next_alkyls(by_size: [List<Group>]) -> List<Group> {
  proved require by_size.size > 0 and lists_each_size(by_size)
  claim lists_alkyls(result, by_size.size)

  var groups = List<Group>()
  for first in 0..by_size.size {
    for second in 0..by_size.size - first {
      invariant every group in groups { is_alkyl(group, by_size.size) }
      invariant lists_up_to(groups, by_size.size, first, second)

      third = by_size.size - 1 - first - second
      groups.append(sorted_carbons(by_size[first], by_size[second], by_size[third]))
    }
  }

  groups
}

// Every carbon that has one branch from each list, with those branches in order of rank.
fn sorted_carbons(firsts: [Group], seconds: [Group], thirds: [Group]) -> List<Group> {
  claim every group: Group {
    result.has(group) == is_made_from(group, firsts, seconds, thirds)
  }

  var groups = List<Group>()
  for i, first in firsts {
    for j, second in seconds {
      invariant every group: Group {
        groups.has(group)
          == (is_made_from(group, firsts[..i], seconds, thirds)
            or is_made_from(group, [first], seconds[..j], thirds))
      }

      if compare(first, second) < 0 { continue }
      for k, third in thirds {
        invariant every group: Group {
          groups.has(group)
            == (is_made_from(group, firsts[..i], seconds, thirds)
              or is_made_from(group, [first], seconds[..j], thirds)
              or is_made_from(group, [first], [second], thirds[..k]))
        }

        if compare(second, third) >= 0 { groups.push(carbon(first, second, third)) }
      }
    }
  }

  groups
}

fn ethers(alkyls: [List<Group>], carbons: Carbons) -> List<Molecule> {
  proved require alkyls.size == carbons + 1 and lists_each_size(alkyls)
  claim lists_ethers(result, carbons, carbons / 2 + 1)

  var molecules = List<Molecule>()
  for smaller in 1..carbons / 2 + 1 {
    invariant lists_ethers(molecules, carbons, smaller)

    alkoxy_groups = alkyls[smaller].map(alkyl => oxygen(alkyl))
    molecules.append(joined(alkoxy_groups, alkyls[carbons - smaller]))
  }

  molecules
}

// Joins each group on the left to each on the right. Several pairs may make the same molecule.
fn joined(lefts: [Group], rights: [Group]) -> List<Molecule> {
  claim every pair: Molecule {
    result.has(pair) == (lefts.has(pair.left) and rights.has(pair.right))
  }

  lefts.flat_map(left => rights.map(right => Molecule { left, right }))
}

// The molecules' standard forms, with the longest carbon chains first, as a textbook lists them.
fn in_order(molecules: [Molecule]) -> List<Molecule> {
  claim every form in result {
    any molecule in molecules { form == standard_form(molecule) }
  }

  claim every molecule in molecules { result.has(standard_form(molecule)) }

  var standard_forms = molecules.map(molecule => molecule.standard())
  standard_forms.sort_with((a, b) => a.outranks(b))
  standard_forms
}
