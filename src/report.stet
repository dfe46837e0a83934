// The text that the commands print.
import ./catalog { Catalog }
import ./drawing { draw }
import ./notation { structure_text }

// Passes `add` a heading and then each isomer. A long listing is never held in memory.
pub fn write_isomers<E>(catalog: Catalog, add: fn([u8]) fails E) {
  add("{catalog.formula.text()} has {catalog.count().with_noun("isomer", "isomers")}.\n")
  for number in 1..=catalog.count() { add(isomer_text("Isomer", catalog, number)) }
}

fn isomer_text(title: Str, catalog: Catalog, number: Int) -> Text {
  isomer = catalog.isomer(number)
  var text = "\n{title} {number}: {structure_text(isomer)}\n\n"
  for line in draw(isomer).lines() { text.add("    {line}\n") }
  text
}
