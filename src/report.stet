// The text that the commands print.
import printf
import ./audit { Audit, Finding }
import ./catalog { Catalog }
import ./drawing { draw }
import ./entries { Entry }
import ./formula { Formula, formula_text }
import ./notation { structure_text }

// Passes `add` a heading and then each isomer. A long listing is never held in memory.
pub fn write_isomers<E>(catalog: Catalog, add: fn([u8]) fails E) {
  add("{catalog.formula.text()} has {catalog.count().with_noun("isomer", "isomers")}.\n")
  for number in 1..=catalog.count() { add(isomer_text("Isomer", catalog, number)) }
}

// Passes `add` a line for each entry, a drawing of each missing isomer, and last the verdict.
pub fn write_audit<E>(catalog: Catalog, entries: [Entry], audit: Audit, add: fn([u8]) fails E) {
  if entries.is_empty() { add("The set has no structures.\n") }
  for i, entry in entries {
    structure = printf.replace_control_chars(entry.text)
    finding = finding_text(audit.findings[i], catalog.formula)
    add("Line {entry.line_number}: {structure} is {finding}.\n")
  }

  for number in audit.missing { add(isomer_text("Missing isomer", catalog, number)) }
  add("\n{verdict(catalog, audit)}\n")
}

fn finding_text(finding: Finding, wanted: Formula) -> Text {
  match finding {
    :first(number) => "isomer {number}"
    :repeat(number, first_line) => "a repeat of isomer {number}, from line {first_line}"
    :other_formula(molecule) => {
      "a mistake: it's {formula_text(element => molecule.count(element))}, not {wanted.text()}"
    }
    :unreadable(error) => "a mistake: at character {error.column}, {error.message}"
  }
}

fn verdict(catalog: Catalog, audit: Audit) -> Text {
  claim result.starts_with("Complete") == audit.is_complete()

  word = if audit.is_complete() { "Complete" } else { "Incomplete" }
  found = (catalog.count() - audit.missing.size).with_commas()
  isomers = catalog.count().with_noun("isomer", "isomers")
  repeats = audit.repeats().with_noun("repeat", "repeats")
  mistakes = audit.mistakes().with_noun("mistake", "mistakes")
  "{word}: {found} of {isomers} of {catalog.formula.text()}, with {repeats} and {mistakes}."
}

fn isomer_text(title: Str, catalog: Catalog, number: Int) -> Text {
  isomer = catalog.isomer(number)
  var text = "\n{title} {number}: {structure_text(isomer)}\n\n"
  for line in draw(isomer).lines() { text.add("    {line}\n") }
  text
}
