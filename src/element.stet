import scan

// The elements that a molecule may have. Where a molecule could be written along several chains,
// the later element is preferred, so carbon has to come last and hydrogen first.
pub table Element | symbol: Str | bonds: Int {
  hydrogen        | "H"         | 1
  fluorine        | "F"         | 1
  chlorine        | "Cl"        | 1
  bromine         | "Br"        | 1
  iodine          | "I"         | 1
  oxygen          | "O"         | 2
  carbon          | "C"         | 4
}

// Hydrogen or a halogen.
pub type Univalent = Element where it.bonds == 1

pub type Halogen = Univalent where it != :hydrogen

pub const halogens: List<Halogen> = Element.all.filter_map(element => Halogen.of(element))

pub const digits = ascii_set("0123456789")
const small_letters = ascii_set_where(c => c is 'a'..='z')

// Reads a symbol, such as C or Cl.
pub fn read_element(edit input: scan.Scanner) -> Element {
  // The element is the one whose symbol was read, and nothing more was read.
  claim if succeeds { (old input).rest == result.symbol + input.rest }

  start = input.offset()
  if input.peek() is not some('A'..='Z') {
    fail input.error("expected an element, such as C, O or Cl")
  }

  symbol = input.rest[..input.rest.skip(1, small_letters)]
  _ = input.eat(symbol)
  Element.all.first_where(element => element.symbol == symbol)
    else fail input.error_at(start, "{symbol} isn't one of C, H, O, F, Cl, Br and I")
}

// Reads the number after a symbol or a bracket, which is 1 if there's none.
pub fn read_count(edit input: scan.Scanner) -> u32 {
  claim if succeeds { result >= 1 }

  start = input.offset()
  written = input.eat_while(digits)
  if written.is_empty() { return 1 }
  if written.starts_with("0") { fail input.error_at(start, "a count can't begin with zero") }
  count = written.to_int() else fail input.error_at(start, "that count is far too large")
  proof count_is_positive(written)
  u32.of(count) else fail input.error_at(start, "that count is far too large")
}

proof fn count_is_positive(written: [u8]) {
  require written.size > 0 and written[0] != '0' and every digit in written { '0' <= digit <= '9' }
  claim value_of_digits(written, 10) >= 1

  if written.size > 1 { count_is_positive(written[..written.size - 1]) }
}

// A symbol with its count, such as H3. It's empty for a count of zero.
pub fn Element.with_count(self, count: Int) -> Text {
  match count {
    0 => ""
    1 => @symbol
    else => "{@symbol}{count}"
  }
}
