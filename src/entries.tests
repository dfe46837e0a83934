table Space   | text: Str {
  plain       | " "
  tab         | "\t"
  page_break  | "\u{c}"
  no_break    | "\u{a0}"
  thin        | "\u{2009}"
  narrow      | "\u{202f}"
  ideographic | "\u{3000}"
}

table Mark         | text: Str {
  soft_hyphen      | "\u{ad}"
  zero_width_space | "\u{200b}"
  left_to_right    | "\u{200e}"
  word_joiner      | "\u{2060}"
  byte_order       | "\u{feff}"
}

type Invisible = space(Space) | mark(Mark)

fn text_of(run: [Invisible]) -> Text {
  run
    .map(invisible => match invisible {
      :space(space) => space.text
      :mark(mark) => mark.text
    })
    .join("")
}

test "a line is read as it looks" (before: List<Invisible>, after: List<Invisible>, space: Space) {
  for text in ["", "CC(O)C", "CH2CH2", "# butanes", "CC: ethane", "CC:"] {
    line = "{text_of(before)}{text}{text_of(after)}"
    expect read_entry(1, line) == read_entry(1, text)
    expect read_entry(1, "{line}{space.text}{text_of(before)}# figure") == read_entry(1, text)
  }
}

test "a space in a structure is named as the mistake" {
  expect read_entry(1, "CC{each(Space.all).text}ethane")?.structure is some(:unreadable(error))
    and error.message.starts_with("a structure has no spaces")
}

test "nothing that can be seen is dropped from a structure" {
  for code in u32(0x21)..0x250 {
    c = Char.of(code) else panic("there are no surrogates here")
    if c is '#' | '\u{7f}'..='\u{a0}' | '\u{ad}' { continue }
    expect read_entry(1, "{c}CC")?.text == "{c}CC"
    expect read_entry(1, "CC{c}")?.text == if c == ':' { "CC" } else { "CC{c}" }
  }

  expect read_entry(1, "CC{each(Mark.all).text}#C")?.structure is some(:unreadable(_))
}

table Piece | text: Str {
  carbon    | "C"
  methyl    | "(CH3)"
  hash      | "#"
  space     | " "
  colon     | ":"
}

test "a note never changes how a line is read" (pieces: List<Piece>, note: Text) {
  line = pieces.map(piece => piece.text).join("")
  expect read_entry(1, "{line} #{note}") == read_entry(1, line)
}

test "a caption runs from the first colon outside a note, up to any note" {
  (line, caption): (Str, Text?) = each(
    ("CC:ethane", "ethane"),
    ("CC : Ethane gas # figure 2: left", "Ethane gas"),
    ("CC: figure 2: ethane", "figure 2: ethane"),
    ("CC: ethane#2", "ethane#2"),
    ("CC:", none),
    ("CC: # ethane", none),
    ("CC # caption: ethane", none),
  )
  expect read_entry(1, line) is some(entry) and entry.text == "CC" and entry.caption == caption
}

test "what's invisible around a colon is ignored" (
  before: List<Invisible>,
  after: List<Invisible>,
) {
  for caption in ["", "ethane"] {
    expect read_entry(1, "CC{text_of(before)}:{text_of(after)}{caption}")
      == read_entry(1, "CC:{caption}")
  }
}

test "a line with nothing before its colon is a mistake, and is quoted whole" {
  line = each(":", ": butane", ":CC")
  expect read_entry(1, " {line}") is some(entry)
    and entry.text == line
    and entry.structure is :unreadable(_)
}

test "a caption never changes how a structure is read" (pieces: List<Piece>, caption: Text) {
  for start in ["C", "CH3CH2", "C(C)"] {
    line = start + pieces.map(piece => piece.text).join("")
    bare = read_entry(1, line) else panic("it isn't blank")
    expect read_entry(1, "{line}:{caption}") is some(entry)
      and (entry.text, entry.structure) == (bare.text, bare.structure)
  }
}
