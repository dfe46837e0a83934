# Every Isomer Once

`isomers` counts, draws and names the ring-free molecules of a formula, and checks a set of
structures for repeats and omissions. A formula has 1 to 16 carbons, hydrogen, and at most one O, F,
Cl, Br or I. All bonds are single, and three-dimensional arrangement is ignored.

Build it with `stet release -o out/isomers`.

    $ out/isomers count C7H16
    9

    $ out/isomers draw C4H10
    C4H10 has 2 isomers.

    Isomer 1: CCCC

        CH3-CH2-CH2-CH3

    Isomer 2: CC(C)C

        CH3-CH--CH3
            |
            CH3

    $ printf '%s\n' 'CCCO' 'HOCH2CH2CH3' 'CO(C)C' 'COCC' | out/isomers check C3H8O
    Line 1: CCCO is isomer 1.
    Line 2: HOCH2CH2CH3 is a repeat of isomer 1, from line 1.
    Line 3: CO(C)C is a mistake: at character 2, this O has 3 bonds, but must have 2.
    Line 4: COCC is isomer 3.

    Missing isomer 2: CC(O)C

        CH3-CH-CH3
            |
            OH

    Incomplete: 2 of 3 isomers of C3H8O, with 1 repeat and 1 mistake.

`check FORMULA FILE` reads the set from a file. It exits with 0 if the set has every isomer once,
nothing else and no wrong caption, and otherwise with 1. Every command exits with 2 for a formula or
a file that it can't use. The largest formula, C16H34O, has 251,275 isomers, and takes some seconds
and 300 to 600 MB. `--names` or a wrong caption adds some more seconds, and checking a set with all
its captions can take half a minute and 700 MB.

## Just the alcohols, or just the ethers
`count`, `draw` and `check` take `--only alcohols` or `--only ethers`. An alcohol has an OH, and an
ether has its oxygen between two carbons. Each isomer keeps the number that it has without `--only`,
so the ethers' numbers follow the alcohols'.

    $ printf '%s\n' 'COCC' 'CCCO' | out/isomers check --only ethers C3H8O
    Line 1: COCC is isomer 3.
    Line 2: CCCO is a mistake: it's an alcohol, not an ether.

    Complete: 1 of 1 ether of C3H8O, with 0 repeats and 1 mistake.

Only that kind is counted, drawn or found missing. A structure of the other kind is a mistake each
time it comes, so its caption isn't checked. Any other word after `--only`, or a formula that has
none of that kind, is refused with exit code 2.

## Writing a set
Put one structure on each line. Blank lines are skipped, and a `#` that starts a line or follows a
space begins a note. A page break (a form feed) in the middle of a line ends that line, with its
caption or note. One with only spaces or invisible marks before it on its line, or only those after
it, adds no line.

- Write a chain of atoms, starting from any atom. Put each branch in round brackets, after the atom
  that it hangs from: `CC(C)CO`. A halogen in mid-chain is a branch too: `CC(Cl)C`.
- Leave the hydrogens out, or write them after their atoms to have them checked as well:
  `CH3CH(CH3)CH2OH`. Once a hydrogen is written on any carbon, even as `C(H)` or `HC`, none may be
  left out.
- Where no carbon shows a hydrogen, a structure can't begin with `OH` and then directly a carbon,
  since that's also how an aldehyde is written. So `OHC-C`, `OHCC` and `OHC` are mistakes, even if
  an alcohol is meant. `HOCC`, `OH-CC`, `CCOH` and `OHCH2CH3` are all ethanol.
- A number after a bracket means that many branches on the same atom: `CH3C(CH3)2CH3`. It needs
  the hydrogens written, so `C(C)4` is a mistake. The H of an `OH`, or of an `HO` that begins the
  structure, is never a carbon's. With no other H, the first number after a bracket is the mistake
  that's reported, whatever else is wrong. If a structure can't be read and has some other H, it may
  be unclear whose that is, so any of its mistakes may be reported.
- A bond may be written as `-`, as any of the hyphens and dashes U+2010 to U+2014, or as the minus
  sign U+2212. The subscripts ₀ to ₉ are digits, here and in a formula: `CH₃–CH₂–OH`.

### Captions
A line's first colon outside a note begins its caption, which runs to any note:
`CC(C)C: 2-methylpropane # figure 2`. Spaces and invisible marks around it are ignored, and an empty
caption is none. Captions are checked with or without `--names`, on repeats too, but not on
mistakes.

A caption is right if it's the [name](#names), ignoring case, the shape of brackets, and soft hyphens
and other invisible marks. The hyphens and dashes U+2010 to U+2014 and the minus sign U+2212 count
as hyphens, and the ligature U+FB02 counts as "fl". An alcohol's locant may instead go before the
stem: `2-Methyl-1-propanol`. Anything else is wrong, even a common name or a space inside the name.
It gets a line after the structure's, and the verdict counts it. If it would be right for another
isomer of the formula, the line says which:

    Line 2: the caption should be 2-methylpropane, not Butane, which is isomer 1.

### Condensed formulas
A line that shows every hydrogen may also use these five forms, alone or together. Without the
hydrogens they're mistakes, as `(C)2CO`, `CCClC` and `C2H5CO` are. So is a double bond or a ring, as
in `(CH3)2CO` or `(CH2)4O`.

- `(CH2)` is always a link of the chain, and its number repeats it: `CH3(CH2)2CH3` is butane.
- Any other brackets that begin a line hang from the first atom after them, with or without a dash:
  `(CH3)3COH`, `(CH3)(C2H5)CH-OH`. Each has to lack just one bond, and joins by the atom that lacks
  it: `(CH3CH2)2O`. Its inside may begin as a line may: `((CH3)2CH)2O`. A later bracket always joins
  by its first atom, so write `CH3CH(CH2CH3)OH` and not `CH3CH(CH3CH2)OH`.
- A line may begin with its first carbon's hydrogens: `H3C-CH3`, `(H3C)2CHOH`. Anywhere else they go
  after their atom, so `(CH3)2HC-OH` is a mistake.
- `C2H5` is an ethyl group, joined by its CH2: `C2H5OC2H5`. `C3H7`, `C4H9` and larger groups don't
  say which shape is meant, so each is a mistake.
- A halogen, `OH`, `CH3` or `C2H5` in mid-chain is a branch of the carbon before it, as if in
  brackets: `CH3CHClCH3`, `CH3CCl(CH3)2`. Any other branch needs its brackets. A dash is a bond, so
  `CH3-CH-Cl-CH3` is a mistake.

## Names
    $ out/isomers name 'CC(C)C(O)C' CH3OC2H5
    3-methylbutan-2-ol
    methoxyethane

If any structure is a mistake, or has a formula that isn't allowed, `name` prints no names. It
prints that structure and the reason on standard error, and exits with 2.

With `--names`, `draw` and `check` put the name in round brackets after each isomer's number, as in
`Isomer 2 (2-methylpropane): CC(C)C`.

Names are IUPAC names in the following style, with stems from meth to hexadec.

The parent is a chain of carbons, numbered from one end, that includes any carbon with an OH.
Everything on it but hydrogen and that OH is a branch. Among chains and directions, these are
preferred in turn:

1. the longest
2. the lowest locant for the OH
3. the most branches
4. the lowest branch locants, sorted, at the first difference
5. the lowest branch locants in the order cited
6. the whole name that's first alphabetically.

The name is then written like this:

- The branches are cited, and then the parent: `3-ethyl-2-methylpentane`, `3-methylbutan-2-ol`.
- A branch is fluoro, chloro, bromo, iodo, or a chain chosen by the same rules, with its joining
  carbon as 1: `ethyl`, `(1-methylethyl)`, `(chloromethyl)`. If it joins through oxygen, oxy
  replaces yl: `methoxy`, `pentoxy`, `(1-methylethoxy)`.
- A branch with branches goes in brackets, which are square if it contains round ones, and curly if
  it contains square ones: `3-[(1-methylethoxy)methyl]pentane`.
- Like branches are cited together, with di, tri, tetra and so on, or bis, tris and so on if they're
  bracketed: `2,2,4-trimethylpentane`, `2,2-bis(1-methylethyl)pentan-1-ol`.
- Branches are cited alphabetically, ignoring that multiplier, but not one inside their brackets.
  Alphabetical order compares letters alone, and then locants.
- Locants are left out only on a one-carbon chain or a two-carbon parent: `ethanol`,
  `methoxyethane`.

## What's proved, and what's tested
### Proved
These hold for every formula and molecule that the program can hold, in runs that don't crash.

The proofs cover what's worked out between reading and printing. Reading the command line, finding
a set's structures and captions, and turning a line into atoms and branches are only tested. So is
what's printed, including every number, name and drawing, unless a rule below says otherwise.

- **Bonds.** Every atom of a molecule has its proper number of bonds. Once a line has been read into
  atoms and branches, its bonds are refused just when an atom has too many, or has too few while
  some carbon shows a hydrogen. Otherwise the molecule has those atoms, joined in the same way. Only
  hydrogens are ever added, and none if a carbon shows one. Refusing an `OHC` that could be an
  aldehyde comes after this, and is only tested.
- **A bracket that begins a line.** Joining it by the atom that lacks a bond, as in `(CH3CH2)2O`,
  neither loses nor adds an atom. That it keeps its shape is only tested.
- **Numbers.** Two molecules of the formula get the same number just when one is the other, seen
  from a different end or with its branches in another order. src/sameness.stet defines that.
- **The count.** Every molecule of the formula has a number from 1 to the count, every such number
  belongs to one, and a molecule of another formula has none.
- **Kinds.** Every isomer with oxygen is an alcohol or an ether and never both, however it's
  written, so the two counts add up to the formula's. `--only` picks each isomer of that kind once,
  in order, and no other. It's refused for an allowed formula just when that has none of the kind.
- **The verdict.** It begins with "Complete" just when every isomer is among the structures that
  were read, whatever their captions. The missing isomers are just those that aren't. An isomer is a
  repeat just when it has come before. A set passes, for exit code 0, just when it has every isomer
  once, nothing else and no wrong caption. With `--only`, all this is about the isomers of that
  kind, and one of the other kind is a mistake each time.
- **Names.** A molecule gets the same name from any end, and with its branches in any order. Picking
  out a parent chain doesn't change the molecule. That the name is the right one, and that no two
  isomers share it, are only tested.
- **Captions.** A caption on an isomer is found wrong just when it doesn't match that isomer's name.
  One on a mistake never is. If a wrong caption matches another isomer of the formula, of either
  kind, it's traced to such an isomer. What counts as a match is only tested.
- **The parts of a report.** Unless output fails, `draw` prints an entry for each isomer that was
  asked for, in order. `check` prints an entry for each structure that it read, one for each missing
  isomer, and then the verdict. What's in an entry is only tested, and that includes the line about
  a wrong caption.
- **Symbols and formulas.** A symbol is read as the element that has it in the program's table. A
  formula that's accepted has just the atoms that were counted in its text. That table, the
  counting, and that no allowed formula is refused are only tested.

### Only tested
The tests compare the program with the models in test/, which share none of its logic.

- **Drawings.** Every drawing that `draw` can print, for all 96 formulas, is read back from its
  characters. It has to show the structure in its heading, with the right formula and every atom's
  proper bonds, and with any bond to an OH meeting the O. No two may be the same molecule, and there
  have to be as many as the published counts give.
- **Names.** Every name that `draw --names` can print, for all 96 formulas, is read back into atoms
  and bonds. It has to describe the structure in its heading, so no two isomers share one. It also
  has to be the name from a model that tries every chain in both directions.
- **Captions.** Generated captions mustn't change how a structure is read, or anything else in a
  report. Each isomer with 5 carbons is given every caption of its formula, which has to be traced.
  Invisible marks, spaces and extra hyphens are each tried at every place inside a name. With 4
  carbons, each kind of dash and the ligature may change nothing but how a caption is quoted.
  slow/every_caption.sh, which is run by hand, captions all of C16H34O and swaps half of them.
- **The order.** In each of those listings, alcohols have to come before ethers, and longer chains
  first.
- **Kinds.** With 2 to 12 carbons and with 16, `draw --only` has to print just those entries of the
  whole listing that show an OH, or just those that don't.
- **Reading a line into atoms and branches.** The program and a model have to agree on every run of
  up to five of `C O Cl H 2 ( ) -`, on longer generated runs, on structures with a typing slip, and
  on small ones with 0 to 5 hydrogens on each atom. Every molecule of up to 6 carbons, with oxygen,
  any halogen or neither, is written from every atom with its branches in every order, and has to
  get the model's number.
- **Rings.** Every structure of up to 5 carbons, with O, Cl or neither and no hydrogens, has to be
  refused once a number, or a ring's pair of numbers, is put anywhere in it. With no H but an
  oxygen's, a number after a bracket has to be the one reported, among many pairs of other mistakes.
- **Aldehydes.** Each one with 2 to 6 carbons has to be refused, with its group written as `OHC`,
  `CHO`, `C(O)H` and in several other ways, and the rest with or without hydrogens.
- **Condensed formulas.** Each molecule of up to 6 carbons is condensed at random 100 times, and
  each isomer of C16H34O once, and has to keep its number. With a typing slip, a condensed formula
  has to be read as the model reads it. The model only tries the condensed forms on a line that it
  can't read without them, so they mustn't change what another line means. Subscripts and each
  kind of dash have to give the same molecule, or the same mistake at the same character.
- **Formulas.** Of those with up to 17 carbons, 37 hydrogens and two other elements, just the
  allowed ones have to be accepted.
- **Finding the structures in a set.** No proof says that every line is read. Generated sets have to
  get the same report with each kind of line ending, and a note or invisible characters around a
  structure mustn't change how it's read. Page breaks are tried at every place in short lines, and
  have to leave each structure under its right line number.
- **The commands.** Passing values from one part to the next, and the number that `count` prints,
  are tested by running the commands. All that `check` prints without names or captions is compared
  with a model on generated sets, with and without `--only`. test/largest_formulas.sh,
  test/captions.sh and test/kinds.sh run the largest formulas.

### Checked at run time
That a command ends without a crash is tested and not proved. Sums and indexes that the compiler
couldn't prove safe are checked as the program runs, and stop it if they fail.
