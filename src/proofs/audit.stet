// The catalog's numbers stand for molecules, so a set with every number has every isomer.
part of audit

proof fn numbers_stand_for_molecules(catalog: Catalog, entries: [Entry]) {
  claim has_every_isomer(catalog.formula, entries)
    == every number in 1..catalog.count() + 1 { has_number(catalog, entries, number) }

  prove every molecule: Molecule {
    if has_formula(molecule, catalog.formula) {
      catalog.number_for(molecule) is some(number)
        and 1 <= number <= catalog.count()
        and has_molecule(entries, molecule) == has_number(catalog, entries, number)
    }
  } by {
    number_stands_for(catalog, entries, molecule)
  }

  prove every number in 1..catalog.count() + 1 {
    if has_every_isomer(catalog.formula, entries) { has_number(catalog, entries, number) }
  } by {
    every_number_has_an_isomer(catalog, number)
    number_stands_for(catalog, entries, catalog.isomer_for(number))
  }
}

proof fn number_stands_for(catalog: Catalog, entries: [Entry], molecule: Molecule) {
  require has_formula(molecule, catalog.formula)
  claim catalog.number_for(molecule) is some(number)
    and 1 <= number <= catalog.count()
    and has_molecule(entries, molecule) == has_number(catalog, entries, number)

  one_number_for_each_molecule(catalog, molecule, molecule)
}

proof fn findings_show_extras(catalog: Catalog, entries: [Entry], findings: [Finding]) {
  require findings.size == entries.size
  require every i, finding in findings { is_right(finding, catalog, entries[i], entries[..i]) }
  claim has_nothing_extra(catalog.formula, entries)
    == every finding in findings { finding is :first(_) }

  prove every i, finding in findings {
    (finding is :first(_)) == is_new_isomer(catalog.formula, entries[i], entries[..i])
  } by {
    first_means_new(catalog, finding, entries[i], entries[..i])
  }
}

proof fn first_means_new(catalog: Catalog, finding: Finding, entry: Entry, earlier: [Entry]) {
  require is_right(finding, catalog, entry, earlier)
  claim (finding is :first(_)) == is_new_isomer(catalog.formula, entry, earlier)

  if entry.structure is :molecule(written) {
    only_isomers_have_numbers(catalog, written)
    if has_formula(written, catalog.formula) { number_stands_for(catalog, earlier, written) }
  }
}
