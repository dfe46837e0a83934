// The text that the commands print.
import io
import printf
import scan
import ./audit { Audit, Finding, has_every_isomer }
import ./captions { WrongCaption }
import ./catalog { Catalog }
import ./drawing { draw }
import ./entries { Entry }
import ./formula { formula_text }
import ./naming { name_of }
import ./notation { structure_text }
import ./selection { Selection }

// Prints a heading and then each isomer. A long listing is never held in memory.
pub fn print_isomers(selection: Selection, shows_names: Bool) fails io.Error {
  claim if succeeds {
    io.printed()
      == heading(selection).bytes
        + drawings("Isomer", selection.catalog, selection.numbers, shows_names)
  }

  io.with_stdout(add => add(heading(selection)))
  print_drawings("Isomer", selection.catalog, selection.numbers, shows_names)
}

// Prints a line for each entry, a drawing of each missing isomer, and last the verdict.
pub fn print_audit(selection: Selection, entries: [Entry], audit: Audit, shows_names: Bool)
    fails io.Error {
  proved require audit.findings.size == entries.size

  // No caller can print a verdict that's untrue of these entries.
  proved require audit.is_complete()
    == has_every_isomer(selection.catalog.formula, selection.only, entries)

  claim if succeeds {
    io.printed()
      == entry_lines(entries, audit, selection.catalog, shows_names)
        + drawings("Missing isomer", selection.catalog, audit.missing, shows_names)
        + "\n{verdict(selection, audit)}\n".bytes
  }

  print_findings(entries, audit, selection.catalog, shows_names)
  print_drawings("Missing isomer", selection.catalog, audit.missing, shows_names)
  io.with_stdout(add => add("\n{verdict(selection, audit)}\n"))
}

fn print_findings(entries: [Entry], audit: Audit, catalog: Catalog, shows_names: Bool)
    fails io.Error {
  proved require audit.findings.size == entries.size
  claim if succeeds {
    io.printed() == entry_lines(entries, audit, catalog, shows_names)
  }

  if entries.is_empty() {
    io.with_stdout(add => add("The set has no structures.\n"))
    return
  }

  io.with_stdout(
    add => for i in 0..entries.size { add(entry_text(entries, audit, i, catalog, shows_names)) }
  )
}

fn print_drawings(title: Str, catalog: Catalog, numbers: [Int], shows_names: Bool) fails io.Error {
  claim if succeeds {
    io.printed() == drawings(title, catalog, numbers, shows_names)
  }

  io.with_stdout(
    add => for number in numbers { add(isomer_text(title, catalog, number, shows_names)) }
  )
}

spec fn drawings(title: Str, catalog: Catalog, numbers: [Int], shows_names: Bool) -> [u8] {
  numbers.flat_map(number => isomer_text(title, catalog, number, shows_names).bytes)
}

spec fn entry_lines(entries: [Entry], audit: Audit, catalog: Catalog, shows_names: Bool) -> [u8] {
  require audit.findings.size == entries.size

  if entries.is_empty() { return "The set has no structures.\n".bytes }
  range_list(0, entries.size)
    .flat_map(i => entry_text(entries, audit, i, catalog, shows_names).bytes)
}

fn heading(selection: Selection) -> Text {
  "{selection.catalog.formula.text()} has {count_text(selection)}.\n"
}

// Such as "7 isomers" or "1 ether".
fn count_text(selection: Selection) -> Text {
  kind = selection.only else return selection.count().with_noun("isomer", "isomers")
  selection.count().with_noun(kind.singular, kind.name)
}

// An entry's line, and another if its caption is wrong.
fn entry_text(
  entries: [Entry],
  audit: Audit,
  at: Int,
  catalog: Catalog,
  shows_names: Bool,
) -> Text {
  line_number = entries[at].line_number
  structure = printf.replace_control_chars(entries[at].text)
  finding = finding_text(audit.findings[at], catalog, shows_names)
  var text = "Line {line_number}: {structure} is {finding}.\n"
  if audit.wrong_captions.get(at) is some(wrong) {
    text.add("Line {line_number}: {caption_text(wrong)}.\n")
  }

  text
}

fn caption_text(wrong: WrongCaption) -> Text {
  text = "the caption should be {wrong.name}, not {printf.replace_control_chars(wrong.written)}"
  if wrong.other_isomer is some(number) { "{text}, which is isomer {number}" } else { text }
}

fn finding_text(finding: Finding, catalog: Catalog, shows_names: Bool) -> Text {
  match finding {
    :first(number) => "isomer {label(catalog, number, shows_names)}"
    :repeat(number, first_line) =>
      "a repeat of isomer {label(catalog, number, shows_names)}, from line {first_line}"
    :other_formula(molecule) => {
      written = formula_text(element => molecule.count(element))
      "a mistake: it's {written}, not {catalog.formula.text()}"
    }
    :other_kind(wanted) => "a mistake: it's an {wanted.other().singular}, not an {wanted.singular}"
    :unreadable(error) => mistake_text(error)
  }
}

pub fn mistake_text(error: scan.ParseError) -> Text {
  "a mistake: at character {error.column}, {error.message}"
}

fn verdict(selection: Selection, audit: Audit) -> Text {
  claim result.starts_with("Complete") == audit.is_complete()

  word = if audit.is_complete() { "Complete" } else { "Incomplete" }
  found = (selection.count() - audit.missing.size).with_commas()
  repeats = audit.repeats().with_noun("repeat", "repeats")
  mistakes = audit.mistakes().with_noun("mistake", "mistakes")
  captions = audit.wrong_captions.size.with_noun("wrong caption", "wrong captions")
  faults = if audit.wrong_captions.is_empty() {
    "{repeats} and {mistakes}"
  } else {
    "{repeats}, {mistakes} and {captions}"
  }

  "{word}: {found} of {count_text(selection)} of {selection.catalog.formula.text()}, with {faults}."
}

fn isomer_text(title: Str, catalog: Catalog, number: Int, shows_names: Bool) -> Text {
  isomer = catalog.isomer(number)
  var text = "\n{title} {label(catalog, number, shows_names)}: {structure_text(isomer)}\n\n"
  for line in draw(isomer).lines() { text.add("    {line}\n") }
  text
}

fn label(catalog: Catalog, number: Int, shows_names: Bool) -> Text {
  if shows_names { "{number} ({name_of(catalog.isomer(number))})" } else { "{number}" }
}
