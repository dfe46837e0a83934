// Takes apart what draw prints: a title, and then a heading and a drawing for each isomer.
import ./model { Graph }
import ./structure_model { read_structure }

pub data Listing { title: Str, isomers: List<Listed> }

// `name` is empty without --names.
pub data Listed { heading: Str, name: Str, structure: Str, drawing: Str }

// Something that's wrong in a listing.
pub data Fault { what: Text }

// The isomers have to be numbered from 1, and have names just if `has_names`.
pub fn read_listing(text: Str, has_names: Bool = false) -> Listing {
  lines = text.strip_suffix("\n") else fail Fault { what: "its last line isn't ended" }
  blocks = lines.split_text("\n\n").list()
  if blocks.size % 2 == 0 { fail Fault { what: "a heading has no drawing" } }

  var isomers = List<Listed>()
  for number in 1..=blocks.size / 2 {
    (heading, drawing) = (blocks[2 * number - 1], blocks[2 * number])
    (name, structure) = cut_heading(heading, number, has_names)
      else fail Fault { what: "{heading}: expected the heading of isomer {number}" }
    isomers.push(Listed { heading, name, structure, drawing })
  }

  Listing { title: blocks[0], isomers }
}

fn cut_heading(heading: Str, number: Int, has_names: Bool) -> (Str, Str)? {
  if not has_names { return ("", try heading.strip_prefix("Isomer {number}: ")) }
  rest = try heading.strip_prefix("Isomer {number} (")
  (name, structure) = rest.cut_text("): ")
  (name, try structure)
}

// The molecule that's written in the heading.
pub fn Listed.graph(self) -> Graph {
  read_structure(@structure) else fail @fault("its structure can't be read")
}

pub fn Listed.fault(self, what: Str) -> Fault { Fault { what: "{@heading}: {what}" } }
