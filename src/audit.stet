// Compares a set of structures with the isomers that are wanted.
import scan
import ./captions { WrongCaption, find_wrong_captions, has_right_captions }
import ./catalog { Catalog, one_number_for_each_molecule, only_isomers_have_numbers }
import ./composition { has_formula }
import ./entries { Entry }
import ./formula { Formula }
import ./kind { Kind, has_kind, is_of_kind, just_one_kind }
import ./molecule { Molecule }
import ./sameness { is_same }
import ./selection { Selection, is_wanted, numbers_are_the_wanted }

part proofs/audit

pub type Finding =
  | first(number: Int)
  | repeat(number: Int, first_line: Int)
  | other_formula(Molecule)
  | other_kind(wanted: Kind)
  | unreadable(scan.ParseError)

// There's a finding for each entry. `missing` has the wanted numbers that no entry shows.
pub type Audit {
  pub readonly findings: List<Finding>,
  pub readonly missing: List<Int>,
  pub readonly wrong_captions: Map<Int, WrongCaption>,  // by the entry's position
}

pub fn Audit.new(selection: Selection, entries: [Entry]) -> Audit {
  spec catalog = selection.catalog

  // The set is complete just when every wanted molecule is in it, written in some way.
  claim result.is_complete() == has_every_isomer(catalog.formula, selection.only, entries) by {
    numbers_stand_for_molecules(selection, entries)
  }

  // It's perfect just when it also has nothing else, and no molecule twice.
  claim result.is_perfect() == has_each_isomer_once(catalog.formula, selection.only, entries) by {
    numbers_stand_for_molecules(selection, entries)
    findings_show_extras(selection, entries, result.findings)
  }

  claim result.wrong_captions.is_empty()
    == has_right_captions(catalog.formula, selection.only, entries)

  claim every number: Int {
    result.missing.has(number)
      == (selection.numbers.has(number) and not has_number(catalog, entries, number))
  }

  claim result.findings.size == entries.size
  claim every i, finding in result.findings {
    is_right(finding, selection, entries[i], entries[..i])
  }

  var findings = List<Finding>(), first_lines = Map<Int, Int>()
  for at, entry in entries {
    invariant findings.size == at
    invariant every number: Int {
      first_lines.has(number)
        == (selection.numbers.has(number) and has_number(catalog, entries[..at], number))
    }

    invariant every number, line in first_lines { is_on_line(catalog, entries[..at], number, line) }
    invariant every i, finding in findings {
      is_right(finding, selection, entries[i], entries[..i])
    }

    finding = judge(selection, entry, first_lines)
    prove is_right(finding, selection, entry, entries[..at])
    if finding is :first(number) { first_lines[number] = entry.line_number }
    findings.push(finding)
  }

  missing = selection.numbers.filter(number => not first_lines.has(number))

  // This names a number that the set lacks, which makes the proof quicker and steadier.
  prove if missing.size > 0 {
    missing.has(missing[0])
      and selection.numbers.has(missing[0])
      and not has_number(catalog, entries, missing[0])
  }

  Audit { findings, missing, wrong_captions: find_wrong_captions(selection, entries) }
}

fn judge(selection: Selection, entry: Entry, first_lines: Map<Int, Int>) -> Finding {
  claim match result {
    :first(number) => shows_wanted(selection, entry, number) and not first_lines.has(number)
    :repeat(number, line) =>
      shows_wanted(selection, entry, number) and first_lines.get(number) == line
    else => is_right(result, selection, entry, [])
      and every number: Int { not shows_wanted(selection, entry, number) }
  }

  match entry.structure {
    :unreadable(error) => :unreadable(error)
    :molecule(molecule) => {
      number = selection.catalog.number_of(molecule) else return :other_formula(molecule)
      proof numbers_are_the_wanted(selection.catalog, selection.only, molecule)
      proof just_one_kind(molecule, selection.catalog.formula)
      if selection.only is some(kind) and not has_kind(molecule, kind) { return :other_kind(kind) }
      if first_lines.get(number) is some(line) { :repeat(number, line) } else { :first(number) }
    }
  }
}

pub fn Audit.is_complete(self) -> Bool { @missing.is_empty() }

pub fn Audit.repeats(self) -> Int { @findings.count(finding => finding is :repeat(_, _)) }

pub fn Audit.mistakes(self) -> Int {
  @findings.count(finding => finding is :other_formula(_) | :other_kind(_) | :unreadable(_))
}

// Whether the set has every wanted isomer once, and nothing else.
pub fn Audit.is_perfect(self) -> Bool { @is_complete() and @repeats() == 0 and @mistakes() == 0 }

// Whether a set is complete depends on its structures alone, and so not on its captions.
pub proof fn only_structures_complete_a_set(formula: Formula, only: Kind?, a: [Entry], b: [Entry]) {
  require a.size == b.size and every i in 0..a.size { a[i].structure == b[i].structure }
  claim has_every_isomer(formula, only, a) == has_every_isomer(formula, only, b)
}

pub spec fn has_every_isomer(formula: Formula, only: Kind?, entries: [Entry]) -> Bool {
  every molecule: Molecule {
    if is_wanted(molecule, formula, only) { has_molecule(entries, molecule) }
  }
}

pub spec fn has_each_isomer_once(formula: Formula, only: Kind?, entries: [Entry]) -> Bool {
  has_every_isomer(formula, only, entries) and has_nothing_extra(formula, only, entries)
}

spec fn has_nothing_extra(formula: Formula, only: Kind?, entries: [Entry]) -> Bool {
  every i, entry in entries { is_new_isomer(formula, only, entry, entries[..i]) }
}

spec fn is_new_isomer(formula: Formula, only: Kind?, entry: Entry, earlier: [Entry]) -> Bool {
  entry.structure is :molecule(written)
    and is_wanted(written, formula, only)
    and not has_molecule(earlier, written)
}

spec fn has_molecule(entries: [Entry], molecule: Molecule) -> Bool {
  any entry in entries {
    entry.structure is :molecule(written) and is_same(molecule, written)
  }
}

spec fn shows(catalog: Catalog, entry: Entry, number: Int) -> Bool {
  entry.structure is :molecule(written) and catalog.number_for(written) == number
}

spec fn shows_wanted(selection: Selection, entry: Entry, number: Int) -> Bool {
  selection.numbers.has(number) and shows(selection.catalog, entry, number)
}

spec fn has_number(catalog: Catalog, entries: [Entry], number: Int) -> Bool {
  any entry in entries { shows(catalog, entry, number) }
}

spec fn is_on_line(catalog: Catalog, entries: [Entry], number: Int, line: Int) -> Bool {
  any entry in entries { shows(catalog, entry, number) and entry.line_number == line }
}

spec fn is_right(finding: Finding, selection: Selection, entry: Entry, earlier: [Entry]) -> Bool {
  catalog = selection.catalog
  match finding {
    :first(number) =>
      shows_wanted(selection, entry, number) and not has_number(catalog, earlier, number)
    :repeat(number, line) =>
      shows_wanted(selection, entry, number) and is_on_line(catalog, earlier, number, line)
    :other_formula(molecule) =>
      entry.structure == :molecule(molecule) and not has_formula(molecule, catalog.formula)
    :other_kind(wanted) => {
      selection.only == wanted
        and entry.structure is :molecule(written)
        and is_wanted(written, catalog.formula, wanted.other())
        and not is_of_kind(written, wanted)
    }
    :unreadable(error) => entry.structure == :unreadable(error)
  }
}
