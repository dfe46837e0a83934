// Runs a script's check on every formula that's allowed.
import cores
import exec { any_argument }
import io
import ./listing { Fault, Listing, read_listing }
import ./model { formula_of, other_atoms }

// Has the built program, $PROGRAM, draw each formula, and passes `check` the listing, the number of
// carbons and the other atom. Prints each formula's first fault, and returns the exit code.
pub fn check_all_listings(
  has_names: Bool,
  check: concurrent fn(Listing, Int, Str) fails Fault,
) -> u8 {
  program = Env.get("PROGRAM") else panic("PROGRAM isn't set")
  var formulas = List<(Int, Text)>()
  for carbons in reverse 1..17 {
    for other in other_atoms { formulas.push((carbons, other)) }
  }

  faults: List<Text?> = cores.map(formulas, ((carbons, other)) => {
    formula = formula_of(carbons, other)
    printed = if has_names {
      exec.output("{program} draw --names {any_argument(formula)}", timeout: 10m)
    } else {
      exec.output("{program} draw {any_argument(formula)}", timeout: 10m)
    }

    check(read_listing(printed, has_names), carbons, other) catch fault {
      return "{formula}: {fault.what}"
    }

    none
  })

  for fault in faults.filter_map(fault => fault) { io.print_error(fault) }
  if faults.all(fault => fault is none) { 0 } else { 1 }
}
