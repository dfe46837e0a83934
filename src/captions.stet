// Compares a set's captions with its structures' names.
import ./catalog { Catalog }
import ./entries { Entry }
import ./molecule { Molecule }
import ./naming { name_of, spellings_of }

// `name` is what the caption should be. `other_isomer` is the number of one that it's right for.
pub data WrongCaption { written: Text, name: Text, other_isomer: Int? }

// The keys are positions in `entries`. A mistake's caption isn't checked.
pub fn find_wrong_captions(catalog: Catalog, entries: [Entry]) -> Map<Int, WrongCaption> {
  var wrong = Map<Int, WrongCaption>(), numbers = Map<Text, Int>()
  for at, entry in entries {
    written = entry.caption else continue
    :molecule(molecule) = entry.structure else continue
    if catalog.number_of(molecule) is none or is_right_for(written, molecule) { continue }

    // Naming every isomer can take seconds, so it waits for the first wrong caption.
    if wrong.is_empty() { numbers = numbers_by_caption(catalog) }
    other_isomer = numbers.get(plain(written))
    wrong[at] = WrongCaption { written, name: name_of(molecule), other_isomer }
  }

  wrong
}

fn numbers_by_caption(catalog: Catalog) -> Map<Text, Int> {
  var numbers = Map<Text, Int>()
  for number in 1..catalog.count() + 1 {
    for caption in right_captions(catalog.isomer(number)) { numbers[caption] = number }
  }

  numbers
}

fn is_right_for(caption: Str, molecule: Molecule) -> Bool {
  right_captions(molecule).has(plain(caption))
}

fn right_captions(molecule: Molecule) -> List<Text> {
  spellings_of(molecule).map(spelling => plain(spelling))
}

// Removes the differences that don't make a caption wrong.
fn plain(caption: Str) -> Text {
  var text = ""
  for c in caption.chars { text.push_char(plain_char(c)) }
  text
}

fn plain_char(c: Char) -> Char {
  match c {
    '–' => '-'
    '[' | '{' => '('
    ']' | '}' => ')'
    else => c.lower_ascii()
  }
}
