// Compares a set's captions with its structures' names.
import ./catalog { Catalog }
import ./entries { Entry }
import ./molecule { Molecule }
import ./naming { name_of, spellings_of }

// `name` is what the caption should be.
pub data WrongCaption { written: Text, name: Text }

// The keys are positions in `entries`. A mistake's caption isn't checked.
pub fn find_wrong_captions(catalog: Catalog, entries: [Entry]) -> Map<Int, WrongCaption> {
  var wrong = Map<Int, WrongCaption>()
  for at, entry in entries {
    written = entry.caption else continue
    :molecule(molecule) = entry.structure else continue
    if catalog.number_of(molecule) is none or is_right_for(written, molecule) { continue }
    wrong[at] = WrongCaption { written, name: name_of(molecule) }
  }

  wrong
}

fn is_right_for(caption: Str, molecule: Molecule) -> Bool {
  right_captions(molecule).has(plain(caption))
}

fn right_captions(molecule: Molecule) -> List<Text> {
  spellings_of(molecule).map(spelling => plain(spelling))
}

// Removes the differences that don't make a caption wrong.
fn plain(caption: Str) -> Text {
  var text = ""
  for c in caption.chars { text.push_char(plain_char(c)) }
  text
}

fn plain_char(c: Char) -> Char {
  match c {
    '–' => '-'
    '[' | '{' => '('
    ']' | '}' => ')'
    else => c.lower_ascii()
  }
}
