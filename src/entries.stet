// The illustrator's set: one structure on each line, with blank lines and notes between them.
import scan
import ./molecule { Molecule }
import ./notation { parse_structure }

pub type Structure = molecule(Molecule) | unreadable(scan.ParseError)
pub data Entry { line_number: Int, text: Text, structure: Structure }

// Returns none if the line is blank or only a note.
pub fn read_entry(line_number: Int, line: Str) -> Entry? {
  text = without_note(line).trim()
  if text.is_empty() { return none }
  structure = Structure.molecule(parse_structure(text)) catch e { :unreadable(e) }
  Entry { line_number, text, structure }
}

// A # that touches the structure isn't a note, since C#C is how a triple bond is written.
fn without_note(line: Str) -> Str {
  (before, _) = line.cut('#')
  is_note = before.is_empty() or before.trim_end().size < before.size
  if is_note { before } else { line }
}

expect read_entry(1, each("", " \t", "# butanes", "  # CCCC")) is none
expect read_entry(1, each("CCO", " CCO\t", "CCO # figure #2", "CCO\t# figure 3"))?.text == "CCO"
expect read_entry(1, "CC#C")?.structure is some(:unreadable(_))
