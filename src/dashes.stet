// The characters that typeset text has in place of a hyphen or a bond.

// These are the hyphens and dashes from U+2010 to the em dash, and the minus sign.
pub fn is_typeset_dash(c: Char) -> Bool { c is '\u{2010}'..='\u{2014}' | '\u{2212}' }

// Turns each of them into a plain dash, so every character keeps its column.
pub fn with_plain_dashes(text: Str) -> Text {
  if text.is_ascii() { return text }

  var plain = ""
  for c in text.chars {
    plain.push_char(if is_typeset_dash(c) { '-' } else { c })
  }

  plain
}
