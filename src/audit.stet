// Compares a set of structures with the catalog.
import scan
import ./catalog { Catalog }
import ./entries { Entry }
import ./molecule { Molecule }

pub type Finding =
  | first(number: Int)
  | repeat(number: Int, first_line: Int)
  | other_formula(Molecule)
  | unreadable(scan.ParseError)

// There's a finding for each entry. `missing` has the numbers of the isomers that no entry shows.
pub type Audit { pub readonly findings: List<Finding>, pub readonly missing: List<Int> }

pub fn Audit.new(catalog: Catalog, entries: [Entry]) -> Audit {
  var findings = List<Finding>(), first_lines = Map<Int, Int>()
  for entry in entries {
    finding = judge(catalog, entry, first_lines)
    if finding is :first(number) { first_lines[number] = entry.line_number }
    findings.push(finding)
  }

  var missing = List<Int>()
  for number in 1..catalog.count() + 1 {
    if not first_lines.has(number) { missing.push(number) }
  }

  Audit { findings, missing }
}

fn judge(catalog: Catalog, entry: Entry, first_lines: Map<Int, Int>) -> Finding {
  match entry.structure {
    :unreadable(error) => :unreadable(error)
    :molecule(molecule) => {
      number = catalog.number_of(molecule) else return :other_formula(molecule)
      if first_lines.get(number) is some(line) { :repeat(number, line) } else { :first(number) }
    }
  }
}

pub fn Audit.is_complete(self) -> Bool { @missing.is_empty() }

pub fn Audit.repeats(self) -> Int { @findings.count(finding => finding is :repeat(_, _)) }

pub fn Audit.mistakes(self) -> Int {
  @findings.count(finding => finding is :other_formula(_) | :unreadable(_))
}

// Whether the set has every isomer once, and nothing else.
pub fn Audit.is_perfect(self) -> Bool { @is_complete() and @repeats() == 0 and @mistakes() == 0 }
