// The catalog's numbers stand for molecules, so a set with every wanted number has every wanted
// isomer.
part of audit

proof fn numbers_stand_for_molecules(selection: Selection, entries: [Entry]) {
  spec catalog = selection.catalog
  claim has_every_isomer(catalog.formula, selection.only, entries)
    == every number in selection.numbers { has_number(catalog, entries, number) }

  prove every molecule: Molecule {
    if is_wanted(molecule, catalog.formula, selection.only) {
      catalog.number_for(molecule) is some(number)
        and selection.numbers.has(number)
        and has_molecule(entries, molecule) == has_number(catalog, entries, number)
    }
  } by {
    numbers_are_the_wanted(catalog, selection.only, molecule)
    number_stands_for(catalog, entries, molecule)  // A set has it just when it has its number.
  }

  prove every number in selection.numbers {
    if has_every_isomer(catalog.formula, selection.only, entries) {
      has_number(catalog, entries, number)
    }
  } by {
    number_stands_for(catalog, entries, catalog.isomer_for(number))  // The set has this isomer.
  }
}

proof fn number_stands_for(catalog: Catalog, entries: [Entry], molecule: Molecule) {
  require has_formula(molecule, catalog.formula)
  claim catalog.number_for(molecule) is some(number)
    and 1 <= number <= catalog.count()
    and has_molecule(entries, molecule) == has_number(catalog, entries, number)

  one_number_for_each_molecule(catalog, molecule, molecule)
}

proof fn findings_show_extras(selection: Selection, entries: [Entry], findings: [Finding]) {
  require findings.size == entries.size
  require every i, finding in findings { is_right(finding, selection, entries[i], entries[..i]) }
  claim has_nothing_extra(selection.catalog.formula, selection.only, entries)
    == every finding in findings { finding is :first(_) }

  prove every i, finding in findings {
    (finding is :first(_))
      == is_new_isomer(selection.catalog.formula, selection.only, entries[i], entries[..i])
  } by {
    first_means_new(selection, finding, entries[i], entries[..i])
  }
}

proof fn first_means_new(selection: Selection, finding: Finding, entry: Entry, earlier: [Entry]) {
  require is_right(finding, selection, entry, earlier)
  claim (finding is :first(_))
    == is_new_isomer(selection.catalog.formula, selection.only, entry, earlier)

  catalog = selection.catalog
  if entry.structure is :molecule(written) {
    only_isomers_have_numbers(catalog, written)
    numbers_are_the_wanted(catalog, selection.only, written)
  }
}
