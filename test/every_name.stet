// Checks every name that the built program, $PROGRAM, can print.
import ./all_formulas { check_all_listings }
import ./listing { Fault, Listing }
import ./name_model { model_name }
import ./name_reader { read_name }

fn check_names(listing: Listing) {
  if not listing.title.contains(" has {listing.isomers.size.with_commas()} isomer") {
    fail Fault { what: "wrong count" }
  }

  for isomer in listing.isomers {
    graph = isomer.graph()
    if read_name(isomer.name)?.key() != graph.key() {
      fail isomer.fault("it describes something else")
    }

    expected = model_name(graph)
    if isomer.name != expected { fail isomer.fault("expected {expected}") }
  }
}

fn main() -> u8 {
  check_all_listings(has_names: true, (listing, _, _) => check_names(listing))
}
