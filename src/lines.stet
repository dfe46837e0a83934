// Finds the lines of a set, and numbers them as an editor would.
import io
import unicode
import ./pasted { trim_invisible }

// Calls `handle` with each line's number, from 1, and its text.
pub fn each_numbered_line(take input: io.Reader, handle: fn(Int, Str)) {
  var line_number = 0
  input.each_line(bytes => {
    for line in split_at_line_breaks(bytes.utf8_lossy()) {
      line_number += 1
      handle(line_number, line)
    }
  })
}

// `each_line` only knows LF and CR LF. Text from a drawing program or a word processor may also end
// a line with CR alone, a vertical tab or one of Unicode's own line breaks.
fn split_at_line_breaks(text: Str) -> List<Str> {
  unicode
    .split_where(text, c => c is '\r' | '\u{b}' | '\u{85}' | '\u{2028}' | '\u{2029}')
    .flat_map(line => split_at_page_breaks(line))
}

// A page break only ends a line between things that can be seen. Text from a PDF has one at the
// start of each page's first line, and an editor doesn't count that as another line.
fn split_at_page_breaks(line: Str) -> List<Str> {
  parts = line.split('\u{c}').filter(part => not trim_invisible(part).is_empty())
  if parts.is_empty() { [line] } else { parts }
}
