# Notes

## Open questions about the spec
- **How small is "a small formula"?** Taken as 1 to 16 carbons. C16H34O has a quarter of a million
  isomers, and each further carbon multiplies that by 2.6, so a larger formula is refused at once
  and not left to run out of memory.
- **Which "bracket notation"?** Taken as a chain of atoms with each branch in round brackets, as in
  SMILES: `CC(C)CO`. The hydrogens may be written too: `CH3CH(CH3)CH2OH`.
- **Should a textbook's shorthand be read?** It isn't: `(CH3)2CHOH`, `H3C-CH3`, `CH3CHClCH3`,
  `CH3(CH2)2CH3` and `C2H5OH` are each called a mistake, and their isomers missing. Reading them
  needs new rules, since a bracket at the start is joined by its last atom in `(CH3CH2)2O`, and any
  other bracket by its first.
- **Should a number after a bracket be allowed where no hydrogens are written?** It is, and always
  counts branches. So `C(C)2C` is isobutane, even if butane was meant, and `C(C)1CC(C)1`, which some
  SMILES readers take for a ring, is pentane. Nothing warns of this, and such a line can complete a
  set. Refusing it would also refuse `C(C)4`.
- **May a structure show only some of its hydrogens?** Not once a carbon has one, however it's
  written. `CH2CH2` and `C(H)2C(H)2` are ethene, and filling them in would pass them off as ethane.
  So `CC(H)(Cl)C` is refused too, while `CCOH` is read.
- **What of a formula that needs a ring or a double bond, such as C4H8?** It's refused with the
  reason. It does have isomers, so a count of 0 would mislead.
- **Is a set with a repeat or a bad line "complete"?** Yes, if every isomer is in it. The verdict
  names the repeats and mistakes too, and the exit code is 1.

## Rules that must always hold
1. Every atom has exactly its proper number of bonds.
2. The same molecule, written from a different end or branch, always gets the same number.
3. Two different molecules never get the same number.
4. Every isomer of my formula is counted once, and nothing else is.
5. My set is declared complete only when it contains every counted structure.
6. A drawing shows the very molecule that its number stands for.
7. Every isomer that my set lacks is named and drawn.
8. A structure is read with the atoms that I wrote. Only hydrogens are ever filled in.

## Other rules that a user would notice
- An isomer's number depends only on the formula, and never on the set. Alcohols come before
  ethers, and within each kind, longer carbon chains come first.
- A formula with oxygen covers both alcohols and ethers, even if it's written as C4H9OH.
- A formula's elements may be in any order and may be repeated. Symbols are case-sensitive.
- A formula needs a carbon, so H2O and HCl are refused.
- A line of a set ends at LF, CR LF, CR, a vertical tab, U+0085, U+2028 or U+2029, and so does its
  note.
- Spaces of any kind and invisible marks, such as a byte-order mark, are ignored around a structure.
  Inside one, they're a mistake.
- A line that can't be read, or has another formula, is a mistake. It stands for no isomer, and the
  rest of the set is still checked.
- A bond may be written as a dash, as in `CH3-CH2-OH`.
