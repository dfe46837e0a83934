// The catalog's numbers stand for molecules, so a set with every number has every isomer.
part of audit

proof fn numbers_stand_for_molecules(catalog: Catalog, entries: [Entry]) {
  claim has_every_isomer(catalog.formula, entries)
    == every number in 1..catalog.count() + 1 { has_number(catalog, entries, number) }

  prove every molecule: Molecule {
    if has_formula(molecule, catalog.formula) {
      catalog.number_for(molecule) is some(number)
        and 1 <= number <= catalog.count()
        and has_molecule(entries, molecule) == has_number(catalog, entries, number)
    }
  } by {
    number_stands_for(catalog, entries, molecule)
  }

  prove every number in 1..catalog.count() + 1 {
    if has_every_isomer(catalog.formula, entries) { has_number(catalog, entries, number) }
  } by {
    every_number_has_an_isomer(catalog, number)
    number_stands_for(catalog, entries, catalog.isomer_for(number))
  }
}

proof fn number_stands_for(catalog: Catalog, entries: [Entry], molecule: Molecule) {
  require has_formula(molecule, catalog.formula)
  claim catalog.number_for(molecule) is some(number)
    and 1 <= number <= catalog.count()
    and has_molecule(entries, molecule) == has_number(catalog, entries, number)

  one_number_for_each_molecule(catalog, molecule, molecule)
}
