# Every Isomer Once

`isomers` counts and draws the ring-free molecules of a formula, and checks a set of structures for
repeats and omissions. A formula has 1 to 16 carbons, hydrogen, and at most one O, F, Cl, Br or I.
All bonds are single, and three-dimensional arrangement is ignored.

Build it with `stet release -o out/isomers`.

    $ out/isomers count C7H16
    9

    $ out/isomers draw C4H10
    C4H10 has 2 isomers.

    Isomer 1: CCCC

        CH3-CH2-CH2-CH3

    Isomer 2: CC(C)C

        CH3-CH--CH3
            |
            CH3

    $ printf '%s\n' 'CCCO' 'HOCH2CH2CH3' 'CO(C)C' 'COCC' | out/isomers check C3H8O
    Line 1: CCCO is isomer 1.
    Line 2: HOCH2CH2CH3 is a repeat of isomer 1, from line 1.
    Line 3: CO(C)C is a mistake: at character 2, this O has 3 bonds, but must have 2.
    Line 4: COCC is isomer 3.

    Missing isomer 2: CC(O)C

        CH3-CH-CH3
            |
            OH

    Incomplete: 2 of 3 isomers of C3H8O, with 1 repeat and 1 mistake.

`check FORMULA FILE` reads the set from a file. It exits with 0 if the set has every isomer once and
nothing else, and otherwise with 1. Every command exits with 2 for a formula or a file that it can't
use. The largest formula, C16H34O, has 251,275 isomers, and takes some seconds and 300 to 600 MB.

## Writing a set
Put one structure on each line. Blank lines are skipped, and a `#` that starts a line or follows a
space begins a note.

- Write a chain of atoms, starting from any atom. Put each branch in round brackets, after the atom
  that it hangs from: `CC(C)CO`. A halogen in mid-chain is a branch too: `CC(Cl)C`.
- Leave the hydrogens out, or write them after their atoms to have them checked as well:
  `CH3CH(CH3)CH2OH`. Once a hydrogen is written on any carbon, even as `C(H)` or `HC`, none may be
  left out.
- A number after a bracket means that many branches on the same atom: `CH3C(CH3)2CH3`. It never
  lengthens the chain, so write `CH3CH2CH2CH3` and not `CH3(CH2)2CH3`.

## What's proved, and what's tested
Every atom has its proper number of bonds, because the type that holds a molecule can't express
anything else. These are proved, for every formula and molecule that the program can hold:

- Two molecules of the formula get the same number if, and only if, one is the other seen from a
  different end or with its branches in another order. src/sameness.stet defines that.
- Every molecule of the formula has a number from 1 to the count, every such number belongs to one,
  and a molecule of another formula has none.
- The verdict says "Complete" if, and only if, every isomer is among the structures that were read.
  The isomers found missing are just those that aren't, and a structure is found to be a repeat just
  when an earlier one has its number.

Reading formulas and structures, printing and drawing the results, and the commands that join these
parts are only tested. With chlorine or bromine standing for the halogens:

- Every molecule of up to 6 carbons is written from every atom, with its branches in every order,
  and has to get the number that an independent model gives it.
- An atom that's written with the wrong number of bonds is refused.
- Every drawing of up to 10 carbons is read back from its characters, and has to show its molecule
  with every atom's proper bonds.

The counts are also compared with published ones, and test/run.sh runs the largest formulas. That a
command ends without a crash is tested and not proved.
