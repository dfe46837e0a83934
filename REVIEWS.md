# Reviews

## 2027-01-09, at 578db4b
One small bug, in where a mistake is reported. I saw no wrong count, number, name or verdict on a
set that follows README.md, and no panic.

### Bugs
1. **With an H anywhere in the line, a number after a bracket isn't always the mistake that's
   reported.** The line is refused either way, so only the position and the reason are wrong.
   - Input: `isomers name 'C(C)1CC1OH'`, or that line in a set.
   - Right answer: "at character 5, a number after a bracket needs the hydrogens written". No carbon
     shows a hydrogen, and NOTES.md says that such a line is "reported at the first such number".
     The same molecule without its H, `C(C)1CC1O`, does get that answer.
   - It printed: "at character 8, a number can't go here, and rings aren't allowed". Likewise
     `CC(C)2C=COH` is reported at character 8, and `CC(C)2C(C)99OH` at 13, where both should be 6.

### For the owner to decide
Each of these follows README.md or NOTES.md, but could hurt a user.
- **A page break doesn't end a line or a note, so a structure after it can go unread.** With `\f`
  for a form feed, `check C4H10` on `CCCC\nCC(C)C # end\fCCCC\n` says "Complete" with 0 repeats and
  exits with 0. A vertical tab or U+2028 in that place ends the line.
- **A typeset caption that looks right can still be wrong.** With the fl ligature U+FB02,
  `CCCCF: 1-ﬂuorobutane` gets "the caption should be 1-fluorobutane, not 1-ﬂuorobutane", and nothing
  shows her the difference. The minus sign U+2212 is no hyphen either.
- **U+2010 is a hyphen in a caption, but not a bond in a structure.** `CH3‐CH2‐O‐CH2‐CH3` written
  with it is a mistake: "at character 4, expected an element".
- **A wrong caption isn't always "quoted as written", as the ticket asks.** An invisible direction
  mark (U+200E) or a tab inside it is shown as U+FFFD, which may look like the fault.
- **A set saved as UTF-16 is all mistakes.** A complete set of C4H10 gets "Incomplete: 0 of 2" and
  exit code 1, with no hint that the encoding is the cause.

### What I tried
- A separate generator and namer, written from README.md. They agree with `draw --names` on every
  alkane, alcohol and ether of 1 to 11 carbons, on one halogen at each size, and on the names of
  18,000 isomers with 16 carbons.
- About 98,000 rewritings of those from a random atom: bare, with hydrogens and condensed, with
  typeset captions, notes and mixed line endings, with and without `--only`. Every line was right.
- About 900,000 random runs of symbols. Each that was read had the formula that was written, apart
  from filled-in hydrogens, and each atom with the wrong bonds was reported at its symbol.
- Rings, double bonds, huge counts, lines of 10 MB, a million nested brackets, stray bytes, and odd
  options and formulas.
- A set cut short, given twice, reached through a link or replaced while in use, and `draw` and
  `check` piped into `check`. On a full disk each command fails with a message, though `count` and
  `name` exit with 101 where the others exit with 2.
- All of C16H34O. The slowest run, `check --names` with its captions swapped, took 36 s and 690 MB.
  The captioned set given twice took 910 MB.

## 2027-01-09, at 2751f16
A second look at the same code, in places that the review above left. I found no new bug. Its bug 1
is still there.

### For the owner to decide
Each of these follows README.md or NOTES.md, but could hurt a user. The first two pass without
warning.
- **A figure number with `#` hides the caption after it.** `check C4H10` on
  `CCCC #1: 2-methylpropane\nCC(C)C: #2 butane\n` says "Complete" and exits with 0, though the two
  names are swapped. Each is inside a note, and nothing says that no caption was checked.
- **An aldehyde written `OHC-` is read as an alcohol if no other carbon shows a hydrogen.**
  `name OHC-C` prints "ethanol", and `check C2H6O` on `OHC-C\nCOC\n` exits with 0. The H goes to the
  O before it, so the double bond is filled in. `OHC-CH3` and `C-CHO` are refused.
- **An invisible mark inside a structure is a mistake that she can't see.** With a soft hyphen or a
  zero-width space in the middle of `CH3CH2CH2CH3`, the report quotes a line that looks right, and
  says "at character 7, expected an element". In a caption the same marks are ignored.
- **A set saved as Windows-1252 loses its en dashes.** With that encoding's byte 0x96 for the dash,
  `CC(C)C: 2–methylpropane` is a wrong caption and `CH3–CH2–CH2–CH3` is a mistake. The dash is shown
  as U+FFFD, with no hint that the encoding is the cause. This is like the UTF-16 point above.

### What I tried
- A separate reader, written from README.md and the tickets, on about 32 million lines: the runs of
  two to seven of `C CH CH2 CH3 H H3C O OH Cl C2H5 (CH2) (CH2)2 ( ) )2 -` with matched brackets and
  at most one O or Cl, less those with an empty bracket or a dangling dash. It refused just the lines
  that the program did. The 167,228 different ones with an allowed formula got the right isomer.
- The tickets' promises that answers stay as before, against builds from before the last three
  tickets, on 1.3 million lines. Since condensed formulas came, no line's answer has changed. Of the
  lines read before then, only those with a number after a bracket changed. `draw` is the same for
  the eight formulas below, and C16H34O takes about as long as it did before names.
- A separate reader of drawings, on all 394,025 of C16H34O, C16H34 and six formulas with 12 to 15
  carbons. Each shows its heading's molecule, no two are alike, and the order is as NOTES.md says.
  The widest has 70 columns.
- The `stet release` build, used for most of this. A terminal, a named pipe, `<(…)`, `/dev/stdin`,
  closed and non-blocking streams, a CR LF split between writes, odd file names, a binary file, and
  a report appended to its own set.
- Near misses for `--only`, and 40,000 structures in one `name`. All of C16H34O with captions, with
  CR endings and with each `--only`, took at most 14 s. Two million wrong captions took 18 s and
  1.1 GB.
