import cli
import io
import system
import ./catalog { Catalog }
import ./formula { BadFormula, parse_formula }

// Counts the ring-free isomers of a formula such as C6H14, C4H10O or C5H11Cl.
type Command =
  | count(formula: Text)  // print how many isomers there are

Command is cli.Cli

fn run(command: Command) -> u8 {
  match command {
    :count(formula) => Console.print("{Catalog(parse_formula(formula)).count()}")
  }

  0
}

fn main() -> u8 {
  command = cli.read<Command>("isomers") catch e { return cli.report(e) }
  run(command) catch BadFormula(bad) {
    io.report(2, "isomers: can't use that formula: {system.unquoted_line(bad.reason)}")
  }
}
