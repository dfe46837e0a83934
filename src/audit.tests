import ./entries { read_entry }
import ./fixtures { selection_of }

// Lines for a set of pentanes. A number of 0 is a mistake.
table Line          | text: Str        | number: Int {
  pentane           | "CCCCC"          | 1
  bent_pentane      | "C(CC)CC"        | 1
  isopentane        | "CC(C)CC"        | 2
  turned_isopentane | "CH3CH2CH(CH3)2" | 2
  neopentane        | "C(CH3)4"        | 3
  butane            | "CCCC"           | 0
  pentanol          | "CCCCCO"         | 0
  unclosed          | "CC(C)(C)(C"     | 0
}

test "an audit agrees with a plain reading of the set" (lines: List<Line>) {
  entries = List.filled_by(lines.size, i => read_entry(i + 1, lines[i].text) else panic("blank"))
  audit = Audit(selection_of("C5H12"), entries)
  numbers = lines.map(line => line.number)

  expect audit.findings.size == lines.size
  for i, number in numbers {
    if number == 0 {
      expect audit.findings[i] is :other_formula(_) | :unreadable(_)
    } else if numbers[..i].find(number) is some(earlier) {
      expect audit.findings[i] == :repeat(number, earlier + 1)
    } else {
      expect audit.findings[i] == :first(number)
    }
  }

  expect audit.missing == [1, 2, 3].filter(number => not numbers.has(number))
  expect audit.is_complete() == (numbers.has(1) and numbers.has(2) and numbers.has(3))
  expect audit.is_perfect() == (numbers.sorted() == [1, 2, 3])
}
