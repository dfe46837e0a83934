import ./notation { parse_structure }

fn fits(caption: Str, structure: Str) -> Bool { is_right_for(caption, parse_structure(structure)) }

test "case, en dashes and the shape of brackets are ignored" {
  expect fits(each("butan-2-ol", "Butan–2-OL"), "CC(O)CC")
  expect fits(
    each(
      "3-\{[2-methyl-1-(1-methylethyl)propoxy]methyl}hexane",
      "3-((2-methyl-1-(1-methylethyl)propoxy)methyl)hexane",
      "3-[(2-methyl-1-\{1-methylethyl}propoxy)methyl]hexane",
    ),
    "CCCC(COC(C(C)C)C(C)C)CC",
  )
}

test "an alcohol's locant may go before the stem" {
  expect fits("2-butanol", "CC(O)CC")
  expect fits("2-Methyl-1-propanol", "CC(C)CO")
  expect fits("2,2-bis(1-methylethyl)-1-pentanol", "CCCC(C(C)C)(CO)C(C)C")
}

test "anything else is wrong" {
  (caption, structure) = each(
    ("isobutane", "CC(C)C"),
    ("methylpropane", "CC(C)C"),
    ("2-methyl propane", "CC(C)C"),
    ("2-methylpropane.", "CC(C)C"),
    ("2—methylpropane", "CC(C)C"),
    ("₂-methylpropane", "CC(C)C"),
    ("butanol", "CCCCO"),
    ("3-butanol", "CC(O)CC"),
    ("1-2-methylpropanol", "CC(C)CO"),
    ("2-methyl1-propanol", "CC(C)CO"),
    ("1-ethanol", "CCO"),
    ("ethan-1-ol", "CCO"),
    ("1-methanol", "CO"),
    ("3-chloromethylpentane", "CCC(CC)CCl"),
  )
  expect not fits(caption, structure)
}
