# Fabric Shade Lot Sorter

After a dye run, no two rolls of fabric are quite the same color, and a buyer only wants rolls that
can be sewn into one garment. This program groups the rolls into lots that match closely enough to
sell together, and looks for the grouping that sells the most.

You give it each roll's length and XYZ swatch readings, the buyer's tolerance, and the smallest lot
that the buyer will take. It prints the lots, the worst match in each, the leftovers, and any rolls
that are held back for being uneven.

## Sorting a dye run
Build the program with `stet build`, on Linux with a C compiler and the GNU C library. That writes
tmp/main, which needs the folder tmp/main.foreign beside it.

The input is a CSV file with a row for each swatch, in which white has Y = 100. Give `-` as the
file's name to read standard input.

    roll,yards,X,Y,Z
    N01,75,4.099,4.106,8.959
    N01,75,4.102,4.108,8.951

This sorts a made-up run of ten rolls into lots of at least 200 yards, in which no two rolls differ
by more than 1:

    $ tmp/main samples/navy-twill.csv --tolerance 1 --min-lot 200
    Tolerance: 1.00 between rolls, 1.00 within a roll (CIEDE2000, D65/10°)
    Smallest lot: 200.00 yd

    Lot 1: 4 rolls, 348.50 yd, worst match 0.76 between N05 and N10
      N03  96.00 yd  L*  25.77  a*   2.89  b* -21.06
      N05  80.00 yd  L*  25.90  a*   3.07  b* -21.32
      N07  78.00 yd  L*  25.42  a*   3.05  b* -21.18
      N10  94.50 yd  L*  25.00  a*   2.96  b* -20.93

    Lot 2: 4 rolls, 312.00 yd, worst match 0.51 between N02 and N06
      N01   75.00 yd  L*  24.00  a*   2.91  b* -20.64
      N02  106.00 yd  L*  24.27  a*   2.99  b* -20.94
      N04   52.50 yd  L*  24.11  a*   3.05  b* -20.78
      N06   78.50 yd  L*  23.81  a*   3.08  b* -20.57

    Left over: 1 roll, 92.50 yd
      N09  92.50 yd  L*  21.62  a*   3.14  b* -20.83

    Held back: 1 roll, 84.50 yd
      N08  84.50 yd  its swatches 1 and 3 differ by 1.29

    Sellable   660.50 yd  in 8 rolls
    Left over   92.50 yd  in 1 roll
    Held back   84.50 yd  in 1 roll
    Total      837.50 yd  in 10 rolls
    No grouping sells more.

N09 is left over because it's too dark for either lot, and too short to be a lot by itself. N08 is
held back because its own swatches disagree. The last line says either that no grouping sells more,
or the most that another could add.

The other samples, which are made up too, are a shade that drifts from roll to roll, and three vats
that overlap:

    tmp/main samples/khaki-drift.csv -t 0.8 -m 350
    tmp/main samples/red-three-vats.csv -t 1 -m 500

## Options
The first two are required.

| Option | Meaning |
|-|-|
| `-t`, `--tolerance` | The most that two rolls in a lot may differ, by CIEDE2000 |
| `-m`, `--min-lot` | The smallest lot, in yards |
| `--swatch-tolerance` | The most that one roll's own swatches may differ. It's the tolerance, unless you set it lower |
| `--standard` | The X,Y,Z of the buyer's approved swatch, under the same light as the rolls. Each is from 0 to 1000, and they can't all be zero |
| `--standard-tolerance` | The most that a roll may differ from the standard. It's the tolerance, unless you set it lower or higher |
| `--reserve` | The name of a roll to keep out of the lots. Give it once for each roll |
| `--illuminant` | The light and observer of the readings: `d65-10` unless you choose another from `--help` |

If an option other than `--reserve` is repeated, the last counts.

## Sorting against a standard
A lot can match itself and still be the wrong shade. With `--standard`, a roll is off shade if any
of its swatches is too far from the one that the buyer approved, and the lots are made from the rest.

    $ tmp/main samples/navy-twill.csv -t 1 -m 200 --standard 4.403,4.415,10.339 --standard-tolerance 0.8
    Tolerance: 1.00 between rolls, 1.00 within a roll (CIEDE2000, D65/10°)
    Smallest lot: 200.00 yd
    Standard: L*  25.00  a*   3.00  b* -21.00, tolerance 0.80

    Lot 1: 4 rolls, 348.50 yd, worst match 0.76 between N05 and N10, up to 0.72 from the standard
      N03  96.00 yd  L*  25.77  a*   2.89  b* -21.06  0.60 from the standard
      N05  80.00 yd  L*  25.90  a*   3.07  b* -21.32  0.72 from the standard
      N07  78.00 yd  L*  25.42  a*   3.05  b* -21.18  0.37 from the standard
      N10  94.50 yd  L*  25.00  a*   2.96  b* -20.93  0.11 from the standard

    Lot 2: 3 rolls, 233.50 yd, worst match 0.33 between N01 and N02, up to 0.78 from the standard
      N01   75.00 yd  L*  24.00  a*   2.91  b* -20.64  0.78 from the standard
      N02  106.00 yd  L*  24.27  a*   2.99  b* -20.94  0.57 from the standard
      N04   52.50 yd  L*  24.11  a*   3.05  b* -20.78  0.73 from the standard

    Off shade: 2 rolls, 171.00 yd
      N06  78.50 yd  its swatch 3 is 0.94 from the standard: 1.19 darker, 0.16 redder, 0.43 yellower
      N09  92.50 yd  its swatch 3 is 2.46 from the standard: 3.42 darker, 0.11 redder, 0.21 yellower

    Held back: 1 roll, 84.50 yd
      N08  84.50 yd  its swatches 1 and 3 differ by 1.29, and it's 1.09 from the standard

    Sellable   582.00 yd  in 7 rolls
    Left over    0.00 yd  in 0 rolls
    Off shade  171.00 yd  in 2 rolls
    Held back   84.50 yd  in 1 roll
    Total      837.50 yd  in 10 rolls
    No grouping sells more.

A roll's distance is its farthest swatch's. An off-shade roll says how that swatch's L\*, a\* and b\*
differ from the standard's, so that it can be corrected. An uneven roll is held back whatever its
distance. The last line speaks only of groupings that sell no off-shade roll.

## Reserving rolls
If a roll is promised to someone else or kept for samples, name it with `--reserve`. It goes with
the leftovers, so the total still agrees with the stock, and the lots are made from the other rolls.

    $ tmp/main samples/navy-twill.csv -t 1 -m 200 --reserve N02 --reserve N06 --reserve N08
    Tolerance: 1.00 between rolls, 1.00 within a roll (CIEDE2000, D65/10°)
    Smallest lot: 200.00 yd

    Lot 1: 3 rolls, 254.00 yd, worst match 0.44 between N05 and N07
      N03  96.00 yd  L*  25.77  a*   2.89  b* -21.06
      N05  80.00 yd  L*  25.90  a*   3.07  b* -21.32
      N07  78.00 yd  L*  25.42  a*   3.05  b* -21.18

    Lot 2: 3 rolls, 222.00 yd, worst match 0.82 between N01 and N10
      N01  75.00 yd  L*  24.00  a*   2.91  b* -20.64
      N04  52.50 yd  L*  24.11  a*   3.05  b* -20.78
      N10  94.50 yd  L*  25.00  a*   2.96  b* -20.93

    Left over: 3 rolls, 277.00 yd
      N02  106.00 yd  L*  24.27  a*   2.99  b* -20.94  reserved
      N06   78.50 yd  L*  23.81  a*   3.08  b* -20.57  reserved
      N09   92.50 yd  L*  21.62  a*   3.14  b* -20.83

    Held back: 1 roll, 84.50 yd
      N08  84.50 yd  its swatches 1 and 3 differ by 1.29  reserved

    Sellable   476.00 yd  in 6 rolls
    Left over  277.00 yd  in 3 rolls
    Held back   84.50 yd  in 1 roll
    Total      837.50 yd  in 10 rolls
    No grouping sells more.

A reserved roll that's uneven or off shade is still listed and counted as that, with its reason, as
N08 is here. The last line speaks only of groupings that sell no reserved roll.

Each `--reserve` gives one whole name, even if it has a comma. Write one that starts with a dash as
`--reserve=-A`. It may differ from the file's name only in ways that can't be seen, so `n02` doesn't
find `N02`, and `7` doesn't find `007`. Any other name exits with 2 and prints no report, though a
mistake in the file is reported first:

    shadelots: --reserve: no roll is named "n02"

## Mistakes and warnings
A mistake in the file stops the run, with a message and no report.

Each row has to be one line. A line break inside any cell is refused, even in the header or a column
of notes, and the message gives the line where that cell starts. A lone `"`, such as a ditto mark,
can cause this. A quoted cell may have commas and doubled quotes, so a ditto mark in a note can be
written as `""""`.

A swatch whose X, Y and Z are all zero is a failed reading, so the file is refused, even if that
roll's other swatches are good. The message names the roll and the line. One or two zeros are taken.

Some software writes readings with white at 1, which makes rolls seem to match when they don't. So a
roll is called nearly black if none of its swatches has Y above 1.1, and one line on standard error
names all that are:

    shadelots: warning: these rolls are nearly black: N2, N3. Is white Y = 100 in their rows?

If every roll is, the warning is about the whole file, and names none. A standard whose Y is 1.1 or
less gets a warning of its own, and is still used. A real deep black is warned of too, so these
warnings change neither the report nor the exit code.

| Exit code | Meaning |
|-|-|
| 1 | The input has a mistake. |
| 2 | An option is wrong, the file can't be read, or tmp/main.foreign is missing. |
| 3 | The report couldn't be written. |
| 4 | The C library gave a wrong cube root. |
| 101 | The C library crashed, or the lots failed one of the checks that are made on every run. |
| 141 | The reader of a pipe went away. |

## Roll names
Names that look the same are one roll, in the file and in `--reserve`. Characters that can't be seen
are ignored, U+2010 and U+2011 count as a plain hyphen, and a no-break space or a blank Braille cell
(U+2800) counts as a space.

A name that could sell cloth that you don't have gets the file refused. That exits with 1, prints no
report, and gives the name and the line. These are refused:
- Two names that differ only in case, in a letter's form (such as full width), by another dash
  (U+2012 to U+2015, or U+2212), in spaces, in zeros that begin a run of digits, or in any mix of
  those. So `N1` beside `N 1` is refused, as is `007` beside `7`. A gap between two digits still
  counts, so `1 12` and `11 2` are two rolls. So are `N-1` and `N1`.
- A name that has no letter or digit, in any alphabet, such as a ditto mark.
- A whole name of total, totals, subtotal, grand total, sum, average, avg or mean, as it's seen, in
  any case, with or without a colon after it. `Total 2` and `Summer` are rolls.

A name with a control character or a direction mark is refused too, and the message gives its line.

## How it sorts
Readings are converted to CIELAB with glibc's `cbrt`, which runs in a sandbox with no access to your
files or the network. Two rolls match if every swatch of one is within tolerance of every swatch of
the other, since any part of one may be sewn to any part of the other.

Rolls that can't be in any lot are set aside, and the rest are split into families that have no
matches between them. A family of up to 16 rolls is solved exactly, and a larger one by simulated
annealing, which then tries to make more lots from the leftovers and from rolls that the other lots
can spare. If cloth is still unsold, a second search reshapes the lots. It tries one lot more or
fewer, and moves many rolls at once, which helps most when there are a few long lots.

## Known limits
- In a family of more than 16 rolls, the search can miss the best grouping. So looser terms can sell
  less, and so can the same rows in another order. The figure in the report's last line is a
  ceiling, and is often far too hopeful.
- A run of 200 rolls with three swatches each takes under a second. One of 2,000 takes 5 to 25
  seconds, and one of 5,000 up to about two minutes.
- There's no warning of an impossible reading that's in range, a number that's cut short, or
  fluorescent cloth that's read with white at 1.
- A roll that's spelled two ways counts twice, if each gives its length and the rules for names don't
  catch it. Names in different alphabets are different rolls even if they look alike, as a Latin A
  and a Cyrillic А do. A word for a total that isn't listed above, such as `Sub total`, is a roll.
- In the figures that say which way a roll is off shade, an exact half may round either way.

## What's proved
The proofs are about the sorting. They hold for any rolls and whatever the search finds, in every
run that finishes.
- Every roll is in exactly one place (a lot, the leftovers, off shade or held back), and the yardage
  adds up.
- A roll is held back exactly when two of its swatches differ by more than the swatch tolerance, and
  its reason names two that do.
- With a standard, every swatch of every roll in a lot or the leftovers is within the standard's
  tolerance. Each off-shade roll's reason names a swatch that isn't, with its true distance. Without
  a standard, no roll is off shade.
- A roll's distance from the standard is its farthest swatch's, and the first counts in a tie.
- The lookup for `--reserve` finds just the rolls that you name, and fails exactly when a name
  matches none. The sorting puts no roll in a lot if it's told that the roll is reserved.
- A lot's worst match is between two of its rolls, and no two match worse.
- The report's last line never understates how much more could be sold, and says "No grouping sells
  more" only when that's so. It speaks of groupings that meet the buyer's terms and sell no uneven,
  off-shade or reserved roll.
- No roll is read from the file with a swatch of 0, 0, 0, or with a name that hasn't passed the
  checks for a letter or digit and for a word for a total.
- Converting the readings keeps each roll's name, length and number of swatches.

The claims are in src/, beside the code that they're about, and the longer arguments for the last
line are in src/rivals.stet and src/proofs/. `stet prove` proves them.

## What's checked on every run
The program checks these as it runs, and it's proved that the checks can't be skipped. If one of the
first three fails, there's no report.
- Any two rolls in a lot are within tolerance, swatch against swatch, and no lot is too short.
- Each cube root from C, when cubed, gives its number back to one part in 10^14, or for a number
  that's all but 0, to within 10^-307.
- The lots hold as many yards as the search counted. The proof about the last line relies on this.
- The second search's lots replace annealing's only if they hold more yards.

## What's only tested
`stet test --scripts` runs the tests. Those of the whole command are in src/main.tests and
src/command/.
- **Reading the file and the options** is only tested. That includes losing no line, refusing just
  the readings and names that should be refused, reading and converting the standard, and passing
  the reserved rolls from the lookup to the sorting.
- **Deciding which names are the same** is only tested. If one roll's rows were taken for two rolls,
  the proofs would treat it as two.
- **The colors** are only tested. The CIELAB and CIEDE2000 formulas are compared with published
  values, and each light's white with its X and Z and its chromaticity. Those figures were written
  from memory, and haven't been compared with a copy of the standards. Tests also cover the
  arithmetic of the cube roots' check, and that a difference is the same in both directions.
- **How well the search does** is only tested. That means that its lots pass the checks, how much it
  sells from a family of more than 16 rolls, that the last line isn't more hopeful than it needs to
  be, and that fewer lots are preferred. Small runs are compared with trying every grouping, and runs
  of a few long lots with the best way to cut them by shade. Other large ones are built so that all
  of them can be sold, or have to sell at least a recorded figure for annealing.
- **Printing the report, the messages and the warnings** is only tested. That includes each lot's
  farthest distance, what's said of a held roll's distance, that an off-shade roll's reason names its
  farthest swatch, and which way that swatch is off. It also includes that a report with no standard
  has none of these, and that just the reserved rolls' rows say `reserved`.

test/audit.py works out the colors again in Python, and audits the built program's reports on the
samples and on 1,000 rolls.
