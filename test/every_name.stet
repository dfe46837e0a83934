// Checks every name that the built program, $PROGRAM, can print.
import cores
import exec { any_argument }
import io
import ./model { formula_of, other_atoms }
import ./name_model { model_name }
import ./name_reader { read_name }
import ./structure_model { read_structure }

// Returns the first thing that's wrong with the names in a formula's listing.
fn fault_in(listing: Str) -> Text? {
  headings = listing.lines().filter(line => line.starts_with("Isomer "))
  if not listing.contains(" has {headings.size.with_commas()} isomer") { return "wrong count" }

  for at, heading in headings {
    after = heading.strip_prefix("Isomer {at + 1} (") else return "{heading}: no name"
    (name, some(structure)) = after.cut_text("): ") else return "{heading}: no structure"
    graph = read_structure(structure) else return "{heading}: its structure can't be read"
    if read_name(name)?.key() != graph.key() { return "{heading}: it describes something else" }
    expected = model_name(graph)
    if name != expected { return "{heading}: expected {expected}" }
  }

  none
}

fn main() -> u8 {
  program = Env.get("PROGRAM") else panic("PROGRAM isn't set")
  var formulas = List<Text>()
  for carbons in reverse 1..17 {
    for other in other_atoms { formulas.push(formula_of(carbons, other)) }
  }

  faults = cores.map(formulas, formula => {
    listing = exec.output("{program} draw --names {any_argument(formula)}", timeout: 10m)
    fault_in(listing).map(fault => "{formula}: {fault}")
  })

  for fault in faults.filter_map(fault => fault) { io.print_error(fault) }
  if faults.all(fault => fault is none) { 0 } else { 1 }
}
