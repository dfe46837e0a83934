# Notes

## Rules that must always hold
1. Every atom has exactly its proper number of bonds.
2. The same molecule always gets the same number, from any end or branch, condensed or not, and with
   or without `--only`.
3. Two different molecules never get the same number.
4. Every isomer of my formula is counted once, and nothing else is. With `--only`, that's every
   isomer of that kind.
5. My set is declared complete just when it contains every counted structure.
6. A drawing shows the very molecule that its number stands for.
7. Every counted isomer that my set lacks is named and drawn.
8. A structure is read with the atoms that I wrote. Only hydrogens are ever filled in, and none once
   a carbon shows one.
9. A ring or a double bond is never passed as a chain.
10. A name describes the very molecule that it's given to, so no two isomers share one.
11. A molecule gets the same name however I write it, from every command.
12. A caption never changes which isomer a structure is, or whether my set is complete.
13. Every isomer with oxygen is an alcohol or an ether and never both, so the two counts add up to
    the formula's.
14. Which dash I use, or whether a caption's "fl" is a ligature, changes nothing but the quoted
    text.

## Other rules that a user would notice
- A formula has 16 carbons at most. Each further one would multiply the isomers by 2.6, so a larger
  formula is refused at once and not left to run out of memory.
- A formula that needs a ring or a double bond, such as C4H8, is refused with the reason. It does
  have isomers, so a count of 0 would mislead.
- An isomer's number depends only on the formula, and never on the set. Alcohols come before
  ethers, and within each kind, longer carbon chains come first.
- With `--only`, the ethers keep their numbers and don't start from 1. Those of C4H10O are isomers
  5, 6 and 7.
- A formula with oxygen covers both alcohols and ethers, even if it's written as C4H9OH. Only
  `--only` narrows it.
- A formula's elements may be in any order and may be repeated. Symbols are case-sensitive.
- A formula needs a carbon, so H2O and HCl are refused.
- A line of a set ends at LF, CR LF, CR, a vertical tab, U+0085, U+2028 or U+2029, and so does its
  note.
- Page breaks with nothing visible between them end just one line. A note counts as visible, so one
  that's alone before or after a page break is a line of its own.
- Spaces of any kind and invisible marks, such as a byte-order mark, are ignored around a structure,
  in a set or after `name`. Inside one, they're a mistake.
- A line that can't be read, or has another formula, is a mistake. It stands for no isomer, and the
  rest of the set is still checked.
- A set with every isomer is "Complete". If it also has a repeat, a mistake or a wrong caption, the
  verdict names those too, and the exit code is 1.
- Branches go in round brackets.
- Just the five condensed forms in README.md are read. So `(CH3)2HC-OH`, `ClH2C-CH3`, `H5C2OH` and
  `CH3CHOCH3CH3` are mistakes.
- Partly written hydrogens are refused. `CH2CH2` and `C(H)2C(H)2` are ethene, and filling them in
  would pass them off as ethane. So `CC(H)(Cl)C` is refused too, while `CCOH` is read.
- Where no carbon shows a hydrogen, no condensed form is read. If a number after a bracket is the
  mistake that's reported, it's the first such number.
- `OHC` is only reported as a possible aldehyde if the structure could otherwise be read, with the
  right bonds. But that comes before its formula or its kind, so `OHCCO` gets that reason too.
- `C3H7` and the larger alkyl groups are mistakes, reported at their C and named in plain digits.
- An atom with the wrong bonds is reported at its symbol. If there are several, any one may be
  named. A bracket that begins a line and lacks no bond is reported as one bond too many on its
  first atom.
- The report quotes a structure or a wrong caption as it was written, and a mistake's position
  counts its characters. But a control character or a direction mark is shown as U+FFFD, since it
  could garble the terminal.
- Alphabetical order compares locants as numbers, in the order written, so 2 comes before 10.
- `name` reports every structure that it can't name, each on a line. Notes and captions belong to
  sets, so there they're mistakes.
- A line with nothing before its colon is a mistake, and is quoted whole.
- A `#` that touches a colon or a caption is part of the caption, since a note follows a space.
- The fl ligature counts as "fl" only in a caption.
- Only a locant that's in the name may go before the stem, so `1-ethanol` is a wrong caption.
- The invisible marks that a caption may have are Unicode's default-ignorable characters. A soft
  hyphen is one, so it can't stand for a hyphen. A no-break or thin space is a space.
- With `--only`, a structure with another formula is reported for its formula, whatever its kind.
- With `--only`, a wrong caption is still traced to an isomer of the other kind.
- If `--only` is given twice, the last one counts, though a wrong word in either is refused.
