import cli
import io
import system
import ./catalog { Catalog }
import ./formula { BadFormula, parse_formula }
import ./report

// Counts and draws the ring-free isomers of a formula such as C6H14, C4H10O or C5H11Cl.
type Command =
  | count(formula: Text)  // print how many isomers there are
  | draw(formula: Text)   // number and draw every isomer

Command is cli.Cli

fn run(command: Command) -> u8 {
  match command {
    :count(formula) => Console.print("{Catalog(parse_formula(formula)).count()}")
    :draw(formula) => {
      catalog = Catalog(parse_formula(formula))
      io.with_stdout(add => report.write_isomers(catalog, add))
    }
  }

  0
}

fn report_error(message: Str) -> u8 { io.report(2, "isomers: {system.unquoted_line(message)}") }

fn main() -> u8 {
  command = cli.read<Command>("isomers") catch e { return cli.report(e) }
  run(command) catch failure {
    match failure {
      BadFormula(bad) => report_error("can't use that formula: {bad.reason}")
      io.Error(e) => report_error("{e}")
    }
  }
}
