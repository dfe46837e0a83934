test "each context lets off its own characters" {
  pasted = "C₂\u{2013}\u{fb02}[\u{ad}]"
  expect plain(pasted, :formula) == "C2\u{2013}\u{fb02}[\u{ad}]"
  expect plain(pasted, :structure) == "C2-\u{fb02}[\u{ad}]"
  expect plain(pasted, :caption) == "c₂-fl()"
}

test "a formula or a structure keeps its number of characters" (text: Text) {
  for context in [Context.formula, :structure] {
    expect plain(text, context).char_count() == text.char_count()
  }
}
