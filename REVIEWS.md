# Reviews

## 2027-01-09, at 578db4b
One small bug, in where a mistake is reported. I saw no wrong count, number, name or verdict on a
set that follows README.md, and no panic.

### Bugs
1. **With an H anywhere in the line, a number after a bracket isn't always the mistake that's
   reported.** The line is refused either way, so only the position and the reason are wrong.
   - Input: `isomers name 'C(C)1CC1OH'`, or that line in a set.
   - Right answer: "at character 5, a number after a bracket needs the hydrogens written". No carbon
     shows a hydrogen, and NOTES.md says that such a line is "reported at the first such number".
     The same molecule without its H, `C(C)1CC1O`, does get that answer.
   - It printed: "at character 8, a number can't go here, and rings aren't allowed". Likewise
     `CC(C)2C=COH` is reported at character 8, and `CC(C)2C(C)99OH` at 13, where both should be 6.

### For the owner to decide
Each of these follows README.md or NOTES.md, but could hurt a user.
- **A page break doesn't end a line or a note, so a structure after it can go unread.** With `\f`
  for a form feed, `check C4H10` on `CCCC\nCC(C)C # end\fCCCC\n` says "Complete" with 0 repeats and
  exits with 0. A vertical tab or U+2028 in that place ends the line.
- **A typeset caption that looks right can still be wrong.** With the fl ligature U+FB02,
  `CCCCF: 1-ﬂuorobutane` gets "the caption should be 1-fluorobutane, not 1-ﬂuorobutane", and nothing
  shows her the difference. The minus sign U+2212 is no hyphen either.
- **U+2010 is a hyphen in a caption, but not a bond in a structure.** `CH3‐CH2‐O‐CH2‐CH3` written
  with it is a mistake: "at character 4, expected an element".
- **A wrong caption isn't always "quoted as written", as the ticket asks.** An invisible direction
  mark (U+200E) or a tab inside it is shown as U+FFFD, which may look like the fault.
- **A set saved as UTF-16 is all mistakes.** A complete set of C4H10 gets "Incomplete: 0 of 2" and
  exit code 1, with no hint that the encoding is the cause.

### What I tried
- A separate generator and namer, written from README.md. They agree with `draw --names` on every
  alkane, alcohol and ether of 1 to 11 carbons, on one halogen at each size, and on the names of
  18,000 isomers with 16 carbons.
- About 98,000 rewritings of those from a random atom: bare, with hydrogens and condensed, with
  typeset captions, notes and mixed line endings, with and without `--only`. Every line was right.
- About 900,000 random runs of symbols. Each that was read had the formula that was written, apart
  from filled-in hydrogens, and each atom with the wrong bonds was reported at its symbol.
- Rings, double bonds, huge counts, lines of 10 MB, a million nested brackets, stray bytes, and odd
  options and formulas.
- A set cut short, given twice, reached through a link or replaced while in use, and `draw` and
  `check` piped into `check`. On a full disk each command fails with a message, though `count` and
  `name` exit with 101 where the others exit with 2.
- All of C16H34O. The slowest run, `check --names` with its captions swapped, took 36 s and 690 MB.
  The captioned set given twice took 910 MB.
