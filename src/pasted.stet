// Text that's pasted from a book, a PDF or a web page has typeset characters in place of plain
// ones, and marks that can't be seen.
import unicode

pub type Context = formula | structure | caption

// Removes the differences that don't matter in that context. In a formula or a structure each
// character stays one character, so a mistake keeps its position.
pub fn plain(text: Str, context: Context) -> Text {
  if context is not :caption and text.is_ascii() { return text }

  var result = ""
  for c in text.chars {
    match (context, c) {
      (:formula | :structure, '₀'..='₉') => result.add_int(Int(c) - Int('₀'))
      // The hyphens and dashes up to the em dash, and the minus sign.
      (:structure | :caption, '\u{2010}'..='\u{2014}' | '\u{2212}') => result.push('-')
      (:caption, '\u{fb02}') => result.add("fl")  // a ligature
      (:caption, '[' | '{') => result.push('(')
      (:caption, ']' | '}') => result.push(')')
      (:caption, 'A'..='Z') => result.push_char(c.lower_ascii())
      (:caption, _) if unicode.is_default_ignorable(c) => {}
      else => result.push_char(c)
    }
  }

  result
}

// These are ignored around a structure or a caption, but not around a formula.
pub fn trim_invisible(text: Str) -> Str { unicode.trim_where(text, is_invisible) }

// Such as a no-break space or a byte-order mark.
pub fn is_invisible(c: Char) -> Bool { c.is_space() or unicode.is_default_ignorable(c) }
