// Compares a set of structures with the catalog.
import scan
import ./captions { WrongCaption, find_wrong_captions, has_right_captions }
import ./catalog {
  Catalog, every_number_has_an_isomer, one_number_for_each_molecule, only_isomers_have_numbers,
}
import ./composition { has_formula }
import ./entries { Entry }
import ./formula { Formula }
import ./molecule { Molecule }
import ./sameness { is_same }

part proofs/audit

pub type Finding =
  | first(number: Int)
  | repeat(number: Int, first_line: Int)
  | other_formula(Molecule)
  | unreadable(scan.ParseError)

// There's a finding for each entry. `missing` has the numbers of the isomers that no entry shows.
pub type Audit {
  pub readonly findings: List<Finding>,
  pub readonly missing: List<Int>,
  pub readonly wrong_captions: Map<Int, WrongCaption>,  // by the entry's position
}

pub fn Audit.new(catalog: Catalog, entries: [Entry]) -> Audit {
  // The set is complete just when every molecule of the formula is in it, written in some way.
  claim result.is_complete() == has_every_isomer(catalog.formula, entries) by {
    numbers_stand_for_molecules(catalog, entries)
  }

  // It's perfect just when it also has nothing else, and no molecule twice.
  claim result.is_perfect() == has_each_isomer_once(catalog.formula, entries) by {
    numbers_stand_for_molecules(catalog, entries)
    findings_show_extras(catalog, entries, result.findings)
  }

  claim result.wrong_captions.is_empty() == has_right_captions(catalog.formula, entries)

  claim every number: Int {
    result.missing.has(number)
      == (1 <= number <= catalog.count() and not has_number(catalog, entries, number))
  }

  claim result.findings.size == entries.size
  claim every i, finding in result.findings { is_right(finding, catalog, entries[i], entries[..i]) }

  var findings = List<Finding>(), first_lines = Map<Int, Int>()
  for at, entry in entries {
    invariant findings.size == at
    invariant every number: Int {
      first_lines.has(number) == has_number(catalog, entries[..at], number)
    }

    invariant every number, line in first_lines { is_on_line(catalog, entries[..at], number, line) }
    invariant every i, finding in findings { is_right(finding, catalog, entries[i], entries[..i]) }

    finding = judge(catalog, entry, first_lines)
    if finding is :first(number) { first_lines[number] = entry.line_number }
    findings.push(finding)
  }

  var missing = List<Int>()
  for number in 1..catalog.count() + 1 {
    invariant every other: Int {
      missing.has(other) == (1 <= other < number and not first_lines.has(other))
    }

    if not first_lines.has(number) { missing.push(number) }
  }

  // This names a number that the set lacks, which makes the proof quicker and steadier.
  prove if missing.size > 0 {
    missing.has(missing[0])
      and 1 <= missing[0] <= catalog.count()
      and not has_number(catalog, entries, missing[0])
  }

  Audit { findings, missing, wrong_captions: find_wrong_captions(catalog, entries) }
}

fn judge(catalog: Catalog, entry: Entry, first_lines: Map<Int, Int>) -> Finding {
  match entry.structure {
    :unreadable(error) => :unreadable(error)
    :molecule(molecule) => {
      number = catalog.number_of(molecule) else return :other_formula(molecule)
      if first_lines.get(number) is some(line) { :repeat(number, line) } else { :first(number) }
    }
  }
}

pub fn Audit.is_complete(self) -> Bool { @missing.is_empty() }

pub fn Audit.repeats(self) -> Int { @findings.count(finding => finding is :repeat(_, _)) }

pub fn Audit.mistakes(self) -> Int {
  @findings.count(finding => finding is :other_formula(_) | :unreadable(_))
}

// Whether the set has every isomer once, and nothing else.
pub fn Audit.is_perfect(self) -> Bool { @is_complete() and @repeats() == 0 and @mistakes() == 0 }

// Whether a set is complete depends on its structures alone, and so not on its captions.
pub proof fn only_structures_complete_a_set(formula: Formula, a: [Entry], b: [Entry]) {
  require a.size == b.size and every i in 0..a.size { a[i].structure == b[i].structure }
  claim has_every_isomer(formula, a) == has_every_isomer(formula, b)
}

pub spec fn has_every_isomer(formula: Formula, entries: [Entry]) -> Bool {
  every molecule: Molecule {
    if has_formula(molecule, formula) { has_molecule(entries, molecule) }
  }
}

pub spec fn has_each_isomer_once(formula: Formula, entries: [Entry]) -> Bool {
  has_every_isomer(formula, entries) and has_nothing_extra(formula, entries)
}

spec fn has_nothing_extra(formula: Formula, entries: [Entry]) -> Bool {
  every i, entry in entries { is_new_isomer(formula, entry, entries[..i]) }
}

spec fn is_new_isomer(formula: Formula, entry: Entry, earlier: [Entry]) -> Bool {
  entry.structure is :molecule(written)
    and has_formula(written, formula)
    and not has_molecule(earlier, written)
}

spec fn has_molecule(entries: [Entry], molecule: Molecule) -> Bool {
  any entry in entries {
    entry.structure is :molecule(written) and is_same(molecule, written)
  }
}

spec fn shows(catalog: Catalog, entry: Entry, number: Int) -> Bool {
  entry.structure is :molecule(written) and catalog.number_for(written) == number
}

spec fn has_number(catalog: Catalog, entries: [Entry], number: Int) -> Bool {
  any entry in entries { shows(catalog, entry, number) }
}

spec fn is_on_line(catalog: Catalog, entries: [Entry], number: Int, line: Int) -> Bool {
  any entry in entries { shows(catalog, entry, number) and entry.line_number == line }
}

spec fn is_right(finding: Finding, catalog: Catalog, entry: Entry, earlier: [Entry]) -> Bool {
  match finding {
    :first(number) => shows(catalog, entry, number) and not has_number(catalog, earlier, number)
    :repeat(number, line) =>
      shows(catalog, entry, number) and is_on_line(catalog, earlier, number, line)
    :other_formula(molecule) =>
      entry.structure == :molecule(molecule) and not has_formula(molecule, catalog.formula)
    :unreadable(error) => entry.structure == :unreadable(error)
  }
}
