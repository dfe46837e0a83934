// The text that the commands print.
import io
import printf
import scan
import ./audit { Audit, Finding, has_every_isomer }
import ./captions { WrongCaption }
import ./drawing { draw }
import ./entries { Entry }
import ./formula { formula_text }
import ./naming { name_of }
import ./notation { structure_text }
import ./selection { Selection }

// What a report is about, and whether it puts each isomer's name after its number.
pub data Report { selection: Selection, shows_names: Bool }

pub fn Report.new(take selection: Selection, shows_names: Bool) -> Report {
  Report { selection, shows_names }
}

// Prints a heading and then each isomer. A long listing is never held in memory.
pub fn Report.print_isomers(self) fails io.Error {
  claim if succeeds {
    io.printed() == @heading().bytes + @printed_drawings("Isomer", @selection.numbers)
  }

  io.with_stdout(add => add(@heading()))
  @print_drawings("Isomer", @selection.numbers)
}

// Prints a line for each entry, a drawing of each missing isomer, and last the verdict.
pub fn Report.print_audit(self, entries: [Entry], audit: Audit) fails io.Error {
  proved require audit.findings.size == entries.size

  // No caller can print a verdict that's untrue of these entries.
  proved require audit.is_complete()
    == has_every_isomer(@selection.catalog.formula, @selection.only, entries)

  claim if succeeds {
    io.printed()
      == @printed_entries(entries, audit)
        + @printed_drawings("Missing isomer", audit.missing)
        + "\n{@verdict(audit)}\n".bytes
  }

  @print_entries(entries, audit)
  @print_drawings("Missing isomer", audit.missing)
  io.with_stdout(add => add("\n{@verdict(audit)}\n"))
}

fn Report.print_entries(self, entries: [Entry], audit: Audit) fails io.Error {
  proved require audit.findings.size == entries.size
  claim if succeeds { io.printed() == @printed_entries(entries, audit) }

  if entries.is_empty() {
    io.with_stdout(add => add("The set has no structures.\n"))
    return
  }

  io.with_stdout(add => for i in 0..entries.size { add(@entry_text(entries, audit, i)) })
}

fn Report.print_drawings(self, title: Str, numbers: [Int]) fails io.Error {
  claim if succeeds { io.printed() == @printed_drawings(title, numbers) }

  io.with_stdout(add => for number in numbers { add(@drawing_text(title, number)) })
}

spec fn Report.printed_entries(self, entries: [Entry], audit: Audit) -> [u8] {
  require audit.findings.size == entries.size

  if entries.is_empty() { return "The set has no structures.\n".bytes }
  range_list(0, entries.size).flat_map(i => @entry_text(entries, audit, i).bytes)
}

spec fn Report.printed_drawings(self, title: Str, numbers: [Int]) -> [u8] {
  numbers.flat_map(number => @drawing_text(title, number).bytes)
}

fn Report.heading(self) -> Text { "{@formula_text()} has {@count_text()}.\n" }

fn Report.formula_text(self) -> Text { @selection.catalog.formula.text() }

// Such as "7 isomers" or "1 ether".
fn Report.count_text(self) -> Text {
  kind = @selection.only else return @selection.count().with_noun("isomer", "isomers")
  @selection.count().with_noun(kind.singular, kind.name)
}

// An entry's line, and another if its caption is wrong.
fn Report.entry_text(self, entries: [Entry], audit: Audit, at: Int) -> Text {
  line_number = entries[at].line_number
  structure = printf.replace_control_chars(entries[at].text)
  var text = "Line {line_number}: {structure} is {@finding_text(audit.findings[at])}.\n"
  if audit.wrong_captions.get(at) is some(wrong) {
    text.add("Line {line_number}: {caption_text(wrong)}.\n")
  }

  text
}

fn caption_text(wrong: WrongCaption) -> Text {
  text = "the caption should be {wrong.name}, not {printf.replace_control_chars(wrong.written)}"
  if wrong.other_isomer is some(number) { "{text}, which is isomer {number}" } else { text }
}

fn Report.finding_text(self, finding: Finding) -> Text {
  match finding {
    :first(number) => "isomer {@label(number)}"
    :repeat(number, first_line) => "a repeat of isomer {@label(number)}, from line {first_line}"
    :other_formula(molecule) => {
      written = formula_text(element => molecule.count(element))
      "a mistake: it's {written}, not {@formula_text()}"
    }
    :other_kind(wanted) => "a mistake: it's an {wanted.other().singular}, not an {wanted.singular}"
    :unreadable(error) => mistake_text(error)
  }
}

pub fn mistake_text(error: scan.ParseError) -> Text {
  "a mistake: at character {error.column}, {error.message}"
}

fn Report.verdict(self, audit: Audit) -> Text {
  claim result.starts_with("Complete") == audit.is_complete()

  word = if audit.is_complete() { "Complete" } else { "Incomplete" }
  found = (@selection.count() - audit.missing.size).with_commas()
  repeats = audit.repeats().with_noun("repeat", "repeats")
  mistakes = audit.mistakes().with_noun("mistake", "mistakes")
  captions = audit.wrong_captions.size.with_noun("wrong caption", "wrong captions")
  faults = if audit.wrong_captions.is_empty() {
    "{repeats} and {mistakes}"
  } else {
    "{repeats}, {mistakes} and {captions}"
  }

  "{word}: {found} of {@count_text()} of {@formula_text()}, with {faults}."
}

fn Report.drawing_text(self, title: Str, number: Int) -> Text {
  isomer = @selection.catalog.isomer(number)
  var text = "\n{title} {@label(number)}: {structure_text(isomer)}\n\n"
  for line in draw(isomer).lines() { text.add("    {line}\n") }
  text
}

fn Report.label(self, number: Int) -> Text {
  if @shows_names { "{number} ({name_of(@selection.catalog.isomer(number))})" } else { "{number}" }
}
