// Where a set's lines end, and what numbers they get.
import server/scenarios { run_command }
import /src/main { failed, modeled_check, passed, run_tool, with_tool }
import /test/report_model { SetLine }

with scenarios

test "a note ends at a carriage return, and hides nothing after it" {
  expected = """
    Line 1: CCC is isomer 1.
    Line 2: C(C)C is a repeat of isomer 1, from line 1.
    Line 3: CCO is a mistake: it's C2H6O, not C3H8.

    Complete: 1 of 1 isomer of C3H8, with 1 repeat and 1 mistake.

    """
  expect run_tool("check C3H8", "CCC # figure 1\rC(C)C # figure 2\nCCO\r") == failed(expected)
}

const line_endings: List<Text> = ["\n", "\r\n", "\r", "\u{b}", "\u{85}", "\u{2028}", "\u{2029}"]

test "every line is checked, however the lines end" (lines: List<SetLine>) {
  with_tool(() => {
    expected = modeled_check("C3H8O", lines)
    for ending in line_endings {
      for note in ["", " # figure"] {
        input = lines.map(line => "{line.text}{note}{ending}").join("")
        expect run_command("check C3H8O", input) == expected
      }
    }
  })
}

test "a note ends at a page break, and hides nothing after it" {
  expected = """
    Line 1: CCCC is isomer 1.
    Line 2: CC(C)C is isomer 2.
    Line 3: CCCC is a repeat of isomer 1, from line 1.

    Complete: 2 of 2 isomers of C4H10, with 1 repeat and 0 mistakes.

    """
  expect run_tool("check C4H10", "CCCC\nCC(C)C # end\u{c}CCCC\n") == failed(expected)
}

test "a page break at either end of a line adds no line" {
  input = """
    # page 1
    \u{c}CCCCCl: 1-chlorobutane\u{c}CCC(Cl)C\u{c}\u{20}
    \u{c}
    CC(C)CCl\u{c}\u{c}CC(C)(C)Cl
    \u{c}
    """
  expected = """
    Line 2: CCCCCl is isomer 1.
    Line 3: CCC(Cl)C is isomer 2.
    Line 5: CC(C)CCl is isomer 3.
    Line 6: CC(C)(C)Cl is isomer 4.

    Complete: 4 of 4 isomers of C4H9Cl, with 0 repeats and 0 mistakes.

    """
  expect run_tool("check C4H9Cl", input) == passed(expected)
}

table PagePiece | text: Str   | is_visible: Bool {
  structure     | "CC"        | true
  caption       | ": ethane"  | true
  note          | " # figure" | true
  page_break    | "\u{c}"     | false
  space         | " \u{a0}"   | false
  mark          | "\u{feff}"  | false
}

// Spells out what each page break stands for: the end of a line if it has something visible on both
// sides, and otherwise a space.
fn without_page_breaks(line: [PagePiece]) -> Text {
  var text = "", start = 0
  for at, piece in line {
    if piece is not :page_break {
      text.add(piece.text)
    } else if line[start..at].any(p => p.is_visible) and line[at..].any(p => p.is_visible) {
      text.add("\n")
      start = at
    } else {
      text.add(" ")
    }
  }

  text
}

test "every line is checked under its number, wherever the pages break" {
  var lines: List<List<PagePiece>> = [[]]
  for _ in 0..5 {
    lines = [[]] + lines.flat_map(line => PagePiece.all.map(piece => line + [piece]))
  }

  ending = each(line_endings)
  input = lines.map(line => line.map(piece => piece.text).join("")).join(ending)
  spelled_out = lines.map(line => without_page_breaks(line)).join("\n")
  with_tool(() => {
    expect run_command("check C2H6", input) == run_command("check C2H6", spelled_out)
  })
}
