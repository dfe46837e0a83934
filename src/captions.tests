import ./entries { read_entry }
import ./fixtures { isomers_of, selection_of }
import ./notation { parse_structure, structure_text }
import /test/model { formula_of, other_atoms, typeset_dashes, with_typeset_dashes }

fn fits(caption: Str, structure: Str) -> Bool { is_right_for(caption, parse_structure(structure)) }

test "case, en dashes and the shape of brackets are ignored" {
  expect fits(each("butan-2-ol", "Butan–2-OL"), "CC(O)CC")
  expect fits(
    each(
      "3-\{[2-methyl-1-(1-methylethyl)propoxy]methyl}hexane",
      "3-((2-methyl-1-(1-methylethyl)propoxy)methyl)hexane",
      "3-[(2-methyl-1-\{1-methylethyl}propoxy)methyl]hexane",
    ),
    "CCCC(COC(C(C)C)C(C)C)CC",
  )
}

test "typeset hyphens are hyphens" {
  hyphen = each(typeset_dashes)
  expect fits(each("butan{hyphen}2{hyphen}ol", "2{hyphen}butanol"), "CC(O)CC")
}

// Whether the caption is right for 2-methylpropan-1-ol, with `extra` put in at byte `at`.
fn fits_with(caption: Str, extra: Str, at: Int) -> Bool {
  fits("{caption[..at]}{extra}{caption[at..]}", "CC(C)CO")
}

test "an invisible mark is ignored wherever it comes" {
  caption = each("2-methylpropan-1-ol", "2-Methyl-1-propanol")
  mark = each("\u{ad}", "\u{200b}", "\u{200d}", "\u{200e}", "\u{2060}", "\u{feff}", "\u{ad}\u{ad}")
  for at in 0..=caption.size { expect fits_with(caption, mark, at) }
}

test "a space or one more hyphen is wrong anywhere inside a name" {
  caption = each("2-methylpropan-1-ol", "2-Methyl-1-propanol")
  extra = each(typeset_dashes + [" ", "\t", "\u{a0}", "\u{2009}", "\u{202f}", "\u{ad} "])
  for at in 1..caption.size { expect not fits_with(caption, extra, at) }
}

test "an alcohol's locant may go before the stem" {
  expect fits("2-butanol", "CC(O)CC")
  expect fits("2-Methyl-1-propanol", "CC(C)CO")
  expect fits("2,2-bis(1-methylethyl)-1-pentanol", "CCCC(C(C)C)(CO)C(C)C")
}

test "anything else is wrong" {
  (caption, structure) = each(
    ("isobutane", "CC(C)C"),
    ("methylpropane", "CC(C)C"),
    ("2-methyl propane", "CC(C)C"),
    ("2-methylpropane.", "CC(C)C"),
    ("2\u{2015}methylpropane", "CC(C)C"),
    ("2\u{2043}methylpropane", "CC(C)C"),
    ("\u{fb01}uoroethane", "CCF"),
    ("\u{fb02}luoroethane", "CCF"),
    ("2\u{ad}methylpropane", "CC(C)C"),
    ("₂-methylpropane", "CC(C)C"),
    ("butanol", "CCCCO"),
    ("3-butanol", "CC(O)CC"),
    ("1-2-methylpropanol", "CC(C)CO"),
    ("2-methyl1-propanol", "CC(C)CO"),
    ("1-ethanol", "CCO"),
    ("ethan-1-ol", "CCO"),
    ("1-methanol", "CO"),
    ("3-chloromethylpentane", "CCC(CC)CCl"),
  )
  expect not fits(caption, structure)
}

fn wrong_caption_in(selection: Selection, line: Str) -> WrongCaption? {
  find_wrong_captions(selection, [read_entry(1, line) else panic("it isn't blank")]).get(0)
}

test "each isomer's caption is wrong for every other, and is traced to its own" {
  selection = selection_of(formula_of(5, each(other_atoms)))
  catalog = selection.catalog
  for shown in 1..=catalog.count() {
    (structure, name) = (structure_text(catalog.isomer(shown)), name_of(catalog.isomer(shown)))
    for meant in 1..=catalog.count() {
      for spelling in spellings_of(catalog.isomer(meant)) {
        written = spelling.upper_ascii().replace("-", "–").replace("(", "[").replace(")", "]")
        expect wrong_caption_in(selection, "{structure}: {written}")
          == if meant == shown { none } else { WrongCaption { written, name, other_isomer: meant } }
      }
    }
  }
}

test "a caption's dashes and ligature change nothing but how it's quoted" {
  formula = formula_of(4, each(other_atoms))
  (selection, isomers) = (selection_of(formula), isomers_of(formula))
  (first_dash, fl) = (each(0..typeset_dashes.size), each("fl", "\u{fb02}"))
  names = isomers.flat_map(isomer => spellings_of(isomer))
  for structure in isomers.map(isomer => structure_text(isomer)) {
    for caption in names + ["3-fluorobutane", "-fl-"] {
      written = with_typeset_dashes(caption, first_dash).replace("fl", fl)
      expect wrong_caption_in(selection, "{structure}: {written}")
        == wrong_caption_in(selection, "{structure}: {caption}")
          .map(wrong => WrongCaption { ..wrong, written })
    }
  }
}

test "a name from another formula, or with the wrong numbering, is no isomer's caption" {
  written = each("propan-1-ol", "1-chlorobutane", "butan-3-ol")
  expect wrong_caption_in(selection_of("C4H10O"), "CCCCO: {written}")
    == WrongCaption { written, name: "butan-1-ol", other_isomer: none }
}
