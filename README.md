# Every Isomer Once

`isomers` is for a chemistry illustrator whose figure has to show all the isomers of a formula,
meaning all the ways that its atoms can be connected. She types the structures in her figure, and
it says which are repeats and draws any that are missing. It can also check her captions, and count,
draw and name the isomers for her.

A formula has 1 to 16 carbons, hydrogen, and at most one O, F, Cl, Br or I. All bonds are single,
there are no rings, and three-dimensional arrangement is ignored.

To build the program, run `stet release -o out/isomers` in this folder.

## Checking a figure
Give `check` the formula and the figure's set of structures, one on each line. It reads the set from
standard input, or from a file if you write `check FORMULA FILE`.

    $ printf '%s\n' 'CCCO' 'HOCH2CH2CH3' 'CO(C)C' 'COCC' | out/isomers check C3H8O
    Line 1: CCCO is isomer 1.
    Line 2: HOCH2CH2CH3 is a repeat of isomer 1, from line 1.
    Line 3: CO(C)C is a mistake: at character 2, this O has 3 bonds, but must have 2.
    Line 4: COCC is isomer 3.

    Missing isomer 2: CC(O)C

        CH3-CH-CH3
            |
            OH

    Incomplete: 2 of 3 isomers of C3H8O, with 1 repeat and 1 mistake.

A line that can't be read, or has another formula, is a mistake. It stands for no isomer, and the
rest of the set is still checked. A set with every isomer is "Complete", even if the verdict also
counts repeats, mistakes or wrong captions.

`check` exits with 0 if the set has every isomer once, nothing else and no wrong caption, and
otherwise with 1. Every command exits with 2 for a formula or a file that it can't use.

## Writing a set
Write each structure as a chain of atoms, starting from any atom.

- Put each branch in round brackets, after the atom that it hangs from: `CC(C)CO`. A halogen in
  mid-chain is a branch too: `CC(Cl)C`.
- Leave the hydrogens out, or write them after their atoms to have them checked as well:
  `CH3CH(CH3)CH2OH`. Once a hydrogen is written on any carbon, even as `C(H)` or `HC`, none may be
  left out, so that ethene, `CH2CH2`, can't pass for ethane. The H in `CCOH` isn't on a carbon.
- A number after a bracket means that many branches on the same atom: `CH3C(CH3)2CH3`. It needs
  the hydrogens written, so `C(C)4` is a mistake.
- You may write a bond as a dash, and use subscripts here or in a formula: `CH₃–CH₂–OH`.

Blank lines are skipped, and a `#` that starts a line or follows a space begins a note.

### Captions
To have a caption checked, put it after a colon: `CC(C)C: 2-methylpropane # figure 2`. It runs from
the line's first colon outside a note up to any note, and an empty caption is none. Captions are
checked on repeats too, but not on mistakes.

A caption is right if it's the isomer's [name](#how-names-are-made), ignoring case and the shape of
brackets. An alcohol's locant may instead go before the stem: `2-Methyl-1-propanol`. Anything else
is wrong, even a common name or a space inside the name. If a wrong caption would be right for
another isomer of the formula, the report says which.

    $ printf '%s\n' 'CCCC: butane' 'CC(C)C: Butane' | out/isomers check C4H10
    Line 1: CCCC is isomer 1.
    Line 2: CC(C)C is isomer 2.
    Line 2: the caption should be 2-methylpropane, not Butane, which is isomer 1.

    Complete: 2 of 2 isomers of C4H10, with 0 repeats, 0 mistakes and 1 wrong caption.

### Condensed formulas
A line that shows every hydrogen may also use these five forms, alone or together. Without the
hydrogens they're mistakes, as `(C)2CO`, `CCClC` and `C2H5CO` are. So is a double bond or a ring, as
in `(CH3)2CO` or `(CH2)4O`, and so is any other form, such as `ClH2C-CH3` or `H5C2OH`.

- `(CH2)` is always a link of the chain, and its number repeats it: `CH3(CH2)2CH3` is butane.
- Any other brackets that begin a line hang from the first atom after them, with or without a dash:
  `(CH3)3COH`, `(CH3)(C2H5)CH-OH`. Each has to lack just one bond, and joins by the atom that lacks
  it: `(CH3CH2)2O`. Its inside may begin as a line may: `((CH3)2CH)2O`. A later bracket always joins
  by its first atom, so write `CH3CH(CH2CH3)OH` and not `CH3CH(CH3CH2)OH`.
- A line may begin with its first carbon's hydrogens: `H3C-CH3`, `(H3C)2CHOH`. Anywhere else they go
  after their atom, so `(CH3)2HC-OH` is a mistake.
- `C2H5` is an ethyl group, joined by its CH2: `C2H5OC2H5`. `C3H7`, `C4H9` and larger groups don't
  say which shape is meant, so each is a mistake. It's reported at its C, and named in plain digits.
- A halogen, `OH`, `CH3` or `C2H5` in mid-chain is a branch of the carbon before it, as if in
  brackets: `CH3CHClCH3`, `CH3CCl(CH3)2`. Any other branch needs its brackets, so `CH3CHOCH3CH3` is
  a mistake. So is `CH3-CH-Cl-CH3`, since a dash is a bond.

## Counting, drawing and naming
`count` says how many isomers a formula has, and `draw` numbers and draws them. An isomer's number
depends only on the formula. Alcohols come before ethers, and within each kind, longer carbon chains
come first.

    $ out/isomers count C7H16
    9

    $ out/isomers draw C4H10
    C4H10 has 2 isomers.

    Isomer 1: CCCC

        CH3-CH2-CH2-CH3

    Isomer 2: CC(C)C

        CH3-CH--CH3
            |
            CH3

`name` prints the name of each structure that it's given.

    $ out/isomers name 'CC(C)C(O)C' CH3OC2H5
    3-methylbutan-2-ol
    methoxyethane

If any structure is a mistake, or has a formula that isn't allowed, `name` prints no names. It
prints each such structure and its reason on a line of standard error, and exits with 2.

With `--names`, `draw` and `check` put the name in round brackets after each isomer's number, as in
`Isomer 2 (2-methylpropane): CC(C)C`. Captions are checked with or without it.

## Just the alcohols, or just the ethers
`count`, `draw` and `check` take `--only alcohols` or `--only ethers`. An alcohol has an OH, and an
ether has its oxygen between two carbons. Each isomer keeps the number that it has without `--only`,
so the ethers' numbers follow the alcohols'.

    $ out/isomers count --only alcohols C4H10O
    4

    $ out/isomers draw --only ethers C3H8O
    C3H8O has 1 ether.

    Isomer 3: CCOC

        CH3-CH2-O-CH3

    $ printf '%s\n' 'COCC' 'CCCO' | out/isomers check --only ethers C3H8O
    Line 1: COCC is isomer 3.
    Line 2: CCCO is a mistake: it's an alcohol, not an ether.

    Complete: 1 of 1 ether of C3H8O, with 0 repeats and 1 mistake.

Only that kind is counted, drawn or found missing. A structure of the other kind is a mistake each
time it comes, so its caption isn't checked. Any other word after `--only`, or a formula that has
none of that kind, is refused with exit code 2.

## Limits
- A caption inside a note, as in `CCCC #1: butane`, isn't checked, and nothing says so.
- An invisible mark inside a structure is a mistake, and is reported at its position.
- A tab or a direction mark in a wrong caption is shown as U+FFFD.
- A set has to be UTF-8. One that's saved as UTF-16 is all mistakes, and one that's saved as
  Windows-1252 loses its en dashes.
- Where no carbon shows a hydrogen, a structure can't begin with `OH` and then directly a carbon,
  since that's also how an aldehyde is written. So `OHC-C`, `OHCC` and `OHC` are mistakes, even if
  an alcohol is meant. `HOCC`, `OH-CC`, `CCOH` and `OHCH2CH3` are all ethanol.
- Just one mistake is reported for each structure. If it has no H but that of an `OH`, or of an `HO`
  at its start, the first number after a bracket is reported, whatever else is wrong. If it can't be
  read and has some other H, it may be unclear whose that is, so any of its mistakes may be the one.
- The largest formula, C16H34O, has 251,275 isomers, and takes some seconds and 300 to 600 MB.
  `--names` or a wrong caption adds some more seconds, and checking a set with all its captions can
  take half a minute and 700 MB.

## Pasted text
You can paste structures and captions from a book, a PDF or a web page.

- Spaces of any kind and invisible marks, such as a byte-order mark, are ignored around a structure
  or a caption. Soft hyphens and other invisible marks are ignored inside a caption too.
- The hyphens and dashes U+2010 to U+2014 and the minus sign U+2212 count as `-` in a structure or
  a caption.
- The subscripts ₀ to ₉ count as digits in a formula or a structure.
- The ligature U+FB02 counts as "fl", but only in a caption.
- A page break (a form feed) in the middle of a line ends that line, with its caption or note. One
  with only spaces or invisible marks before it on its line, or only those after it, adds no line.

## How names are made
Names are IUPAC names in the following style, with stems from meth to hexadec.

The parent is a chain of carbons, numbered from one end, that includes any carbon with an OH.
Everything on it but hydrogen and that OH is a branch. Among chains and directions, these are
preferred in turn:

1. the longest
2. the lowest locant for the OH
3. the most branches
4. the lowest branch locants, sorted, at the first difference
5. the lowest branch locants in the order cited
6. the whole name that's first alphabetically.

The name is then written like this:

- The branches are cited, and then the parent: `3-ethyl-2-methylpentane`, `3-methylbutan-2-ol`.
- A branch is fluoro, chloro, bromo, iodo, or a chain chosen by the same rules, with its joining
  carbon as 1: `ethyl`, `(1-methylethyl)`, `(chloromethyl)`. If it joins through oxygen, oxy
  replaces yl: `methoxy`, `pentoxy`, `(1-methylethoxy)`.
- A branch with branches goes in brackets, which are square if it contains round ones, and curly if
  it contains square ones: `3-[(1-methylethoxy)methyl]pentane`.
- Like branches are cited together, with di, tri, tetra and so on, or bis, tris and so on if they're
  bracketed: `2,2,4-trimethylpentane`, `2,2-bis(1-methylethyl)pentan-1-ol`.
- Branches are cited alphabetically, ignoring that multiplier, but not one inside their brackets.
  Alphabetical order compares letters alone, and then locants.
- Locants are left out only on a one-carbon chain or a two-carbon parent: `ethanol`,
  `methoxyethane`.

## What's proved, and what's tested
### Proved
These hold for every formula and molecule that the program can hold, in runs that don't crash.

The proofs cover what's worked out between reading and printing. Reading the command line, finding
a set's structures and captions, and turning a line into atoms and branches are only tested. So is
what's printed, including every number, name and drawing, unless a rule below says otherwise.

- **Bonds.** Every atom of a molecule has its proper number of bonds. Once a line has been read into
  atoms and branches, its bonds are refused just when an atom has too many, or has too few while
  some carbon shows a hydrogen. Otherwise the molecule has those atoms, joined in the same way. Only
  hydrogens are ever added, and none if a carbon shows one. Refusing an `OHC` that could be an
  aldehyde comes after this, and is only tested.
- **A bracket that begins a line.** Joining it by the atom that lacks a bond, as in `(CH3CH2)2O`,
  neither loses nor adds an atom. That it keeps its shape is only tested.
- **Numbers.** Two molecules of the formula get the same number just when one is the other, seen
  from a different end or with its branches in another order. src/sameness.stet defines that.
- **The count.** Every molecule of the formula has a number from 1 to the count, every such number
  belongs to one, and a molecule of another formula has none.
- **Kinds.** Every isomer with oxygen is an alcohol or an ether and never both, however it's
  written, so the two counts add up to the formula's. `--only` picks each isomer of that kind once,
  in order, and no other. It's refused for an allowed formula just when that has none of the kind.
- **The verdict.** It begins with "Complete" just when every isomer is among the structures that
  were read, whatever their captions. The missing isomers are just those that aren't. An isomer is a
  repeat just when it has come before. A set passes, for exit code 0, just when it has every isomer
  once, nothing else and no wrong caption. With `--only`, all this is about the isomers of that
  kind, and one of the other kind is a mistake each time.
- **Names.** A molecule gets the same name from any end, and with its branches in any order. Picking
  out a parent chain doesn't change the molecule. That the name is the right one, and that no two
  isomers share it, are only tested.
- **Captions.** A caption on an isomer is found wrong just when it doesn't match that isomer's name.
  One on a mistake never is. If a wrong caption matches another isomer of the formula, of either
  kind, it's traced to such an isomer. What counts as a match is only tested.
- **The parts of a report.** Unless output fails, `draw` prints an entry for each isomer that was
  asked for, in order. `check` prints an entry for each structure that it read, one for each missing
  isomer, and then the verdict. What's in an entry is only tested, and that includes the line about
  a wrong caption.
- **Symbols and formulas.** A symbol is read as the element that has it in the program's table. A
  formula that's accepted has just the atoms that were counted in its text. That table, the
  counting, and that no allowed formula is refused are only tested.

### Only tested
Most of these tests compare the program with the slow models in test/, which share none of its
logic. `stet test --thorough --scripts` runs them.

- **Drawings and names.** Every drawing and every name, for all 96 formulas, is read back and has to
  show the right molecule. The isomers have to be in order and as many as the published counts give,
  and each name has to be the one that a model chooses.
- **Reading a structure.** The program has to agree with a model on short runs of symbols, on
  structures with a typing slip, and on every molecule of up to 6 carbons, written in many ways.
  Rings, double bonds and aldehydes have to be refused.
- **Reading a set.** No proof says that every line is read. Line endings, page breaks, notes and
  pasted characters are tested on generated sets and lines.
- **Captions.** Small isomers are given each other's captions, which have to be traced. A caption
  mustn't change anything else in a report.
- **Formulas.** Of those with up to 17 carbons and two other elements, just the allowed ones have to
  be accepted.
- **The commands.** What they print is compared with examples, and `check`'s report without names or
  captions is compared with a model, with and without `--only`. The scripts in test/ run the largest
  formulas, and slow/every_caption.sh, which is run by hand, captions all of C16H34O.

### Checked at run time
That a command ends without a crash is tested and not proved. Sums and indexes that the compiler
couldn't prove safe are checked as the program runs, and stop it if they fail.
