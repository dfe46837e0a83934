// The characters that typeset text has in place of a hyphen or a bond.

// These are the hyphens and dashes from U+2010 to the em dash, and the minus sign.
pub fn is_typeset_dash(c: Char) -> Bool { c is '\u{2010}'..='\u{2014}' | '\u{2212}' }
