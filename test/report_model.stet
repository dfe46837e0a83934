// What check has to print for a set without captions. It shares no logic with the program's report.
import ./drawing_model { read_drawing }
import ./listing { read_listing }
import ./structure_model { read_structure }

pub data Expected { exit_code: u8, report: Text }

// The lines that a generated set is made of. `problem` is why one with no formula is a mistake.
pub table SetLine | text: Str      | formula: Str | problem: Str {
  propanol        | "CCCO"         | "C3H8O"      | ""
  turned_propanol | "HOCH2CH2CH3"  | "C3H8O"      | ""
  isopropanol     | "OC(C)C"       | "C3H8O"      | ""
  ether           | "CH3-O-CH2CH3" | "C3H8O"      | ""
  butanol         | "CC(O)CC"      | "C4H10O"     | ""
  diethyl_ether   | "O(CC)CC"      | "C4H10O"     | ""
  iodoethane      | "ICC"          | "C2H5I"      | ""
  ethene          | "CH2CH2"       | ""           | "at character 4, this C has 3 bonds, but must have 4"
  blank           | ""             | ""           | ""
  note            | "# CCCO"       | ""           | ""
}

pub fn counted(count: Int, noun: Str) -> Text {
  "{count} {noun}{if count == 1 { "" } else { "s" }}"
}

// What check has to print, given what draw prints without --only. The models say which isomer each
// line is, and its kind. `noun` is "alcohol" or "ether" for a check with --only.
pub fn expected_check(
  formula: Str,
  listing: Str,
  lines: [SetLine],
  noun: Str = "isomer",
) -> Expected {
  isomers = read_listing(listing).isomers
  graphs = isomers.map(isomer => read_drawing(isomer.drawing))
  keys = graphs.map(graph => graph.key())
  is_wanted = graphs.map(graph => noun == "isomer" or graph.kind() == noun)
  var report = "", first_lines = Map<Int, Int>(), repeats = 0, mistakes = 0
  for i, line in lines {
    if line.text.is_empty() or line.text.starts_with("#") { continue }
    report.add("Line {i + 1}: {line.text} is ")
    key = read_structure(line.text)?.key() else ""
    at = keys.find(key) else {
      problem = if line.formula.is_empty() {
        line.problem
      } else {
        "it's {line.formula}, not {formula}"
      }

      report.add("a mistake: {problem}.\n")
      mistakes += 1
      continue
    }

    if not is_wanted[at] {
      report.add("a mistake: it's an {graphs[at].kind()}, not an {noun}.\n")
      mistakes += 1
    } else if first_lines.get(at) is some(first_line) {
      report.add("a repeat of isomer {at + 1}, from line {first_line}.\n")
      repeats += 1
    } else {
      report.add("isomer {at + 1}.\n")
      first_lines[at] = i + 1
    }
  }

  if report.is_empty() { report.add("The set has no structures.\n") }
  for at, isomer in isomers {
    if is_wanted[at] and not first_lines.has(at) {
      report.add("\nMissing isomer {at + 1}: {isomer.structure}\n\n{isomer.drawing}\n")
    }
  }

  wanted = is_wanted.count(is_so => is_so)
  is_complete = first_lines.size == wanted
  report.add(if is_complete { "\nComplete: " } else { "\nIncomplete: " })
  report.add("{first_lines.size} of {counted(wanted, noun)} of {formula}, ")
  report.add("with {counted(repeats, "repeat")} and {counted(mistakes, "mistake")}.\n")
  Expected { exit_code: if is_complete and repeats + mistakes == 0 { 0 } else { 1 }, report }
}
