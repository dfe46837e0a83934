// The illustrator's set: one structure on each line, perhaps with a caption, and with blank lines
// and notes between them.
import io
import scan
import unicode
import ./lines { each_numbered_line }
import ./molecule { Molecule }
import ./notation { parse_structure }
import ./pasted { is_invisible, trim_invisible }

pub type Structure = molecule(Molecule) | unreadable(scan.ParseError)
pub data Entry { line_number: Int, text: Text, structure: Structure, caption: Text? }

pub fn read_entries(take input: io.Reader) -> List<Entry> {
  var entries = List<Entry>()
  each_numbered_line(input, (line_number, line) => {
    if read_entry(line_number, line) is some(entry) { entries.push(entry) }
  })

  entries
}

// Returns none if the line is blank or only a note.
pub fn read_entry(line_number: Int, line: Str) -> Entry? {
  (text, caption) = cut_caption(trim_invisible(without_note(line)))
  if text.is_empty() { return none }
  structure = Structure.molecule(parse_structure(text)) catch e { :unreadable(e) }
  Entry { line_number, text, structure, caption }
}

// A line that begins with its colon has no structure to quote, so it's left whole, as a mistake.
fn cut_caption(line: Str) -> (Str, Str?) {
  (before, some(after)) = line.cut(':') else return (line, none)
  if before.is_empty() { return (line, none) }
  caption = trim_invisible(after)
  (trim_invisible(before), if caption.is_empty() { none } else { caption })
}

fn without_note(line: Str) -> Str {
  for at, byte in line.bytes {
    if byte == '#' and can_note_follow(line[..at]) { return line[..at] }
  }

  line
}

// A # that touches the structure isn't a note, since C#C is how a triple bond is written.
fn can_note_follow(before: Str) -> Bool {
  (visible, gap) = unicode.split_suffix_where(before, is_invisible)
  visible.is_empty() or gap.chars.any(c => c.is_space())
}

expect read_entry(1, each("", " \t", "# butanes", "  # CCCC")) is none
expect read_entry(1, each("CCO", " CCO\t", "CCO # figure #2", "CCO\t# figure 3"))?.text == "CCO"
expect read_entry(1, "CC#C")?.structure is some(:unreadable(_))
expect read_entry(1, "CC#C # propyne")?.text == "CC#C"
