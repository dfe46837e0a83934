import cli
import io
import system
import ./audit { Audit }
import ./catalog { Catalog }
import ./entries { Entry, read_entry }
import ./formula { BadFormula, parse_formula }
import ./report

// Counts and draws the ring-free isomers of a formula such as C6H14, C4H10O or C5H11Cl, and checks
// a set of structures such as CC(C)CO, one on each line, from a file or standard input.
type Command =
  | count(formula: Text)                   // print how many isomers there are
  | draw(formula: Text)                    // number and draw every isomer
  | check(formula: Text, file: cli.File?)  // find a set's repeats and omissions

Command is cli.Cli

fn run(command: Command) -> u8 {
  match command {
    :count(formula) => Console.print("{Catalog(parse_formula(formula)).count()}")
    :draw(formula) => report.print_isomers(Catalog(parse_formula(formula)))
    :check(formula, file) => {
      catalog = Catalog(parse_formula(formula))
      entries = read_entries(io.reader_or_stdin(file?.path()))
      audit = Audit(catalog, entries)
      report.print_audit(catalog, entries, audit)
      if not audit.is_perfect() { return 1 }
    }
  }

  0
}

fn read_entries(take input: io.Reader) -> List<Entry> {
  var entries = List<Entry>(), line_number = 0
  input.each_line(line => {
    line_number += 1
    if read_entry(line_number, line.utf8_lossy()) is some(entry) { entries.push(entry) }
  })

  entries
}

fn report_error(message: Str) -> u8 { io.report(2, "isomers: {system.unquoted_line(message)}") }

fn main() -> u8 {
  command = cli.read<Command>("isomers") catch e { return cli.report(e) }
  run(command) catch failure {
    match failure {
      BadFormula(bad) => report_error("can't use that formula: {bad.reason}")
      io.Error(e) => report_error("{e}")
    }
  }
}
