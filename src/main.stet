import cli
import io
import scan
import system
import ./audit { Audit, has_each_isomer_once }
import ./captions { has_right_captions }
import ./entries { read_entries }
import ./formula { BadFormula, check_allowed, parse_formula }
import ./kind { Kind }
import ./naming { name_of }
import ./notation { parse_structure }
import ./pasted { trim_invisible }
import ./report { Report, mistake_text }
import ./selection { NoneOfKind, Selection }

// Counts, draws and names the ring-free isomers of a formula such as C6H14, C4H10O or C5H11Cl, and
// checks a set of structures such as CC(C)CO, one on each line, from a file or standard input.
type Command =
  // print how many isomers there are
  | count(formula: Text, OnlyOption)
  // number and draw every isomer
  | draw(formula: Text, NamesOption, OnlyOption)
  // find repeats, omissions and wrong captions
  | check(formula: Text, file: cli.File?, NamesOption, OnlyOption)
  // print each structure's name
  | name(structure: Structures)

data NamesOption {
  is_given: Bool,  // put each isomer's name after its number
}

// The last --only counts. It's a list so that a wrong word in an earlier one is still refused.
data OnlyOption {
  kinds: List<Kind>,  // cover just one kind, the last given
}

Command is cli.Cli
NamesOption is cli.Cli { is_given as "--names" }
OnlyOption is cli.Cli { kinds as "--only KIND" }

// One that begins with a dash is a mistake to report, and not an option.
type Structures = List<cli.AnyText> where it.size > 0

fn run(command: Command) -> u8 {
  match command {
    :count(formula, only) => Console.print("{select(formula, only).count()}")
    :draw(formula, names, only) => Report(select(formula, only), names.is_given).print_isomers()
    :check(formula, file, names, only) =>
      return check(Report(select(formula, only), names.is_given), file)
    :name(structures) => return print_names(structures)
  }

  0
}

fn select(formula: Str, only: OnlyOption) -> Selection {
  // The isomers are of that formula, and of the last kind that was given.
  claim if succeeds {
    parse_formula(formula) returns parsed
      and result.catalog.formula == parsed
      and result.only == only.kinds.last()
  }

  Selection(parse_formula(formula), only.kinds.last())
}

fn check(report: Report, file: cli.File?) -> u8 {
  spec formula = report.selection.catalog.formula
  spec only = report.selection.only

  // It passes a set just when that has each wanted isomer once, nothing else and no wrong caption.
  claim read_entries.calls.size <= 1
  claim if succeeds {
    any read_entries(_) returned entries {
      result
        == if has_each_isomer_once(formula, only, entries)
            and has_right_captions(formula, only, entries) {
              0
            } else {
              1
            }
    }
  }

  // It prints one report, which is about that formula, that kind and that set.
  claim if succeeds { Report.print_audit.calls.size == 1 }
  claim before Report.print_audit(printed, entries, audit) {
    printed == report
      and last read_entries(_) returned entries
      and last Audit.new(report.selection, entries) returned audit
  }

  entries = read_entries(io.reader_or_stdin(file?.path()))
  audit = Audit(report.selection, entries)
  report.print_audit(entries, audit)
  if audit.is_perfect() and audit.wrong_captions.is_empty() { 0 } else { 1 }
}

// Prints no name unless every structure has one.
fn print_names(structures: Structures) -> u8 {
  var names = List<Text>(), exit_code: u8 = 0
  for structure in structures {
    text = trim_invisible(structure.text())
    name = name_structure(text) catch failure {
      exit_code = match failure {
        scan.ParseError(e) => report_error("{text} is {mistake_text(e)}")
        BadFormula(bad) => report_error("can't name {text}: {bad.reason}")
      }

      continue
    }

    names.push(name)
  }

  if exit_code == 0 { Console.print(names.join("\n")) }
  exit_code
}

fn name_structure(text: Str) -> Text {
  molecule = parse_structure(text)
  check_allowed(molecule.atom_counts())
  name_of(molecule)
}

fn report_error(message: Str) -> u8 { io.report(2, "isomers: {system.unquoted_line(message)}") }

fn main() -> u8 {
  command = cli.read<Command>("isomers") catch e { return cli.report(e) }
  run(command) catch failure {
    match failure {
      BadFormula(bad) => report_error("can't use that formula: {bad.reason}")
      NoneOfKind(lack) => report_error("{lack.formula.text()} has no {lack.kind.name}")
      io.Error(e) => report_error("{e}")
    }
  }
}
