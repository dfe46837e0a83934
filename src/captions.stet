// Compares a set's captions with its structures' names.
import ./catalog { Catalog }
import ./entries { Entry }
import ./formula { Formula }
import ./kind { Kind }
import ./molecule { Molecule }
import ./naming { name_of, spellings_of }
import ./pasted
import ./selection { Selection, is_wanted }

// `name` is what the caption should be. `other_isomer` is the number of one that it's right for.
pub data WrongCaption { written: Text, name: Text, other_isomer: Int? }

// The keys are positions in `entries`. A mistake's caption isn't checked, but a wrong one is
// traced to an isomer of either kind.
pub fn find_wrong_captions(selection: Selection, entries: [Entry]) -> Map<Int, WrongCaption> {
  // A caption is reported just when it's on a wanted isomer, and isn't right for it.
  claim every at: Int {
    result.has(at)
      == (0 <= at < entries.size
        and is_miscaptioned(selection.catalog.formula, selection.only, entries[at]))
  }

  claim every at, found in result {
    0 <= at < entries.size and corrects(found, selection.catalog, entries[at])
  }

  catalog = selection.catalog
  var wrong = Map<Int, WrongCaption>(), numbers = Map<Text, Int>()
  for at, entry in entries {
    invariant every i: Int {
      wrong.has(i) == (0 <= i < at and is_miscaptioned(catalog.formula, selection.only, entries[i]))
    }

    invariant every i, found in wrong { 0 <= i < at and corrects(found, catalog, entries[i]) }
    invariant wrong.is_empty() or lists_captions(numbers, catalog, catalog.count() + 1)

    written = entry.caption else continue
    :molecule(molecule) = entry.structure else continue
    if not selection.has(molecule) or is_right_for(written, molecule) { continue }

    // Naming every isomer can take seconds, so it waits for the first wrong caption.
    if wrong.is_empty() { numbers = numbers_by_caption(catalog) }
    other_isomer = numbers.get(plain(written))
    wrong[at] = WrongCaption { written, name: name_of(molecule), other_isomer }
  }

  wrong
}

fn numbers_by_caption(catalog: Catalog) -> Map<Text, Int> {
  claim lists_captions(result, catalog, catalog.count() + 1)

  var numbers = Map<Text, Int>()
  for number in 1..catalog.count() + 1 {
    captions = right_captions(catalog.isomer(number))
    for at, caption in captions {
      invariant lists_captions(numbers, catalog, number)
      invariant every earlier in captions[..at] { numbers.has(earlier) }

      numbers[caption] = number
    }
  }

  numbers
}

fn is_right_for(caption: Str, molecule: Molecule) -> Bool {
  right_captions(molecule).has(plain(caption))
}

fn right_captions(molecule: Molecule) -> List<Text> {
  spellings_of(molecule).map(spelling => plain(spelling))
}

fn plain(caption: Str) -> Text { pasted.plain(caption, :caption) }

pub spec fn has_right_captions(formula: Formula, only: Kind?, entries: [Entry]) -> Bool {
  every entry in entries { not is_miscaptioned(formula, only, entry) }
}

pub spec fn is_miscaptioned(formula: Formula, only: Kind?, entry: Entry) -> Bool {
  entry.caption is some(caption)
    and entry.structure is :molecule(molecule)
    and is_wanted(molecule, formula, only)
    and not is_right_for(caption, molecule)
}

// Whether it quotes the entry's caption, gives its structure's name, and points to an isomer that
// the caption is right for, if there's any.
spec fn corrects(wrong: WrongCaption, catalog: Catalog, entry: Entry) -> Bool {
  entry.caption == wrong.written
    and entry.structure is :molecule(molecule)
    and wrong.name == name_of(molecule)
    and match wrong.other_isomer {
      some(number) => is_caption_of(plain(wrong.written), catalog, number)
      none => every number: Int { not is_caption_of(plain(wrong.written), catalog, number) }
    }
}

spec fn is_caption_of(caption: Text, catalog: Catalog, number: Int) -> Bool {
  1 <= number <= catalog.count() and right_captions(catalog.isomer_for(number)).has(caption)
}

// Whether every caption leads to an isomer that it's right for, and none is missing below `limit`.
spec fn lists_captions(numbers: Map<Text, Int>, catalog: Catalog, limit: Int) -> Bool {
  (every caption, number in numbers { is_caption_of(caption, catalog, number) })
    and every caption: Text, number: Int {
      if number < limit and is_caption_of(caption, catalog, number) { numbers.has(caption) }
    }
}
