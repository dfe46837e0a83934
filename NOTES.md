# Notes

## Rules that must always hold
1. Every atom has exactly its proper number of bonds.
2. Two isomers of a formula get the same number just when they're the same molecule, from any end or
   branch, condensed or not, and with or without `--only`.
3. Every isomer of my formula is counted once, and nothing else is. With `--only`, that's every
   isomer of that kind. One with oxygen is an alcohol or an ether and never both, so the two counts
   add up to the formula's.
4. My set is declared complete just when it contains every counted structure. Each one that it lacks
   is named and drawn.
5. A drawing shows the very molecule that its number stands for.
6. A structure is read with the atoms that I wrote. Only hydrogens are ever filled in, and none once
   a carbon shows one.
7. A ring or a double bond is never passed as a chain.
8. A name describes the very molecule that it's given to, so no two isomers share one. A molecule
   gets the same name however I write it, from every command.
9. A caption never changes which isomer a structure is, or whether my set is complete.
10. Which dash I use, or whether a caption's "fl" is a ligature, changes nothing but the quoted
    text.

## Other rules that a user would notice
- A formula's elements may be in any order and may be repeated, and symbols are case-sensitive. The
  order means nothing, so C4H9OH covers the ethers too.
- A formula that needs a ring or a double bond, such as C4H8, is refused with the reason. It does
  have isomers, so a count of 0 would mislead.
- A line of a set ends at LF, CR LF, CR, a vertical tab, U+0085, U+2028 or U+2029, and so does its
  note.
- Page breaks with nothing visible between them end just one line. A note counts as visible, so one
  that's alone before or after a page break is a line of its own.
- The invisible marks are Unicode's default-ignorable characters. A soft hyphen is one, so it can't
  stand for a hyphen. A no-break or thin space is a space, and so is a mistake inside a structure.
- A `#` that touches a colon or a caption is part of the caption. A line with nothing before its
  colon is a mistake, and is quoted whole.
- Notes and captions belong to sets, so after `name` they're mistakes.
- The report quotes a structure or a wrong caption as it was written, and a mistake's position
  counts its characters. In either, any control character or direction mark is shown as U+FFFD,
  since it could garble the terminal.
- An atom with the wrong bonds is reported at its symbol. If there are several, any one may be
  named. A bracket that begins a line and lacks no bond is reported as one bond too many on its
  first atom.
- If a number after a bracket is the mistake that's reported, it's always the first such number.
- `OHC` is only reported as a possible aldehyde if the structure could otherwise be read, with the
  right bonds. That reason comes before another formula, as in `OHCCO`, and with `--only`, another
  formula comes before the other kind.
- Alphabetical order compares locants as numbers, in the order written, so 2 comes before 10.
- Only a locant that's in the name may go before the stem, so `1-ethanol` is a wrong caption.
- If `--only` is given twice, the last one counts, though a wrong word in either is refused.
