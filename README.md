# Fabric Shade Lot Sorter

Groups dyed fabric rolls into lots that match closely enough to sell together. Give it each roll's
length and XYZ swatch readings, the buyer's tolerance and the smallest lot that they'll take. It
prints the lots, the worst match in each, the leftovers, and any rolls that are held back for being
uneven. Given the buyer's standard, it also sets aside the rolls that are off shade. Rolls that
aren't for sale can be reserved by name.

## Running it
Build it with `stet build`, on Linux with a C compiler and the GNU C library. That writes tmp/main,
which needs the folder tmp/main.foreign beside it.

    $ tmp/main samples/navy-twill.csv --tolerance 1 --min-lot 200
    Tolerance: 1.00 between rolls, 1.00 within a roll (CIEDE2000, D65/10°)
    Smallest lot: 200.00 yd

    Lot 1: 4 rolls, 348.50 yd, worst match 0.76 between N05 and N10
      N03  96.00 yd  L*  25.77  a*   2.89  b* -21.06
      N05  80.00 yd  L*  25.90  a*   3.07  b* -21.32
      N07  78.00 yd  L*  25.42  a*   3.05  b* -21.18
      N10  94.50 yd  L*  25.00  a*   2.96  b* -20.93

    Lot 2: 4 rolls, 312.00 yd, worst match 0.51 between N02 and N06
      N01   75.00 yd  L*  24.00  a*   2.91  b* -20.64
      N02  106.00 yd  L*  24.27  a*   2.99  b* -20.94
      N04   52.50 yd  L*  24.11  a*   3.05  b* -20.78
      N06   78.50 yd  L*  23.81  a*   3.08  b* -20.57

    Left over: 1 roll, 92.50 yd
      N09  92.50 yd  L*  21.62  a*   3.14  b* -20.83

    Held back: 1 roll, 84.50 yd
      N08  84.50 yd  its swatches 1 and 3 differ by 1.29

    Sellable   660.50 yd  in 8 rolls
    Left over   92.50 yd  in 1 roll
    Held back   84.50 yd  in 1 roll
    Total      837.50 yd  in 10 rolls
    No grouping sells more.

The other samples, which are made up too, are a shade that drifts from roll to roll, and three vats
that overlap:

    tmp/main samples/khaki-drift.csv -t 0.8 -m 350
    tmp/main samples/red-three-vats.csv -t 1 -m 500

The input is CSV with a row for each swatch, or `-` for standard input. White has Y = 100.

    roll,yards,X,Y,Z
    N01,75,4.099,4.106,8.959
    N01,75,4.102,4.108,8.951

A row is one line. A line break inside any cell is refused, even in the header or a column of notes,
and the message gives the line where that cell starts. A lone `"`, such as a ditto mark, can cause
this. A quoted cell may have commas and doubled quotes, so a ditto mark in a note can be written as
`""""`.

A swatch whose X, Y and Z are all zero is a failed reading, so the file is refused, even if that
roll's other swatches are good. The message names the roll and the line. One or two zeros are taken.

Some software writes readings with white at 1, which makes rolls seem to match when they don't. So a
roll is called nearly black if none of its swatches has Y above 1.1, and one line on standard error
names all that are:

    shadelots: warning: these rolls are nearly black: N2, N3. Is white Y = 100 in their rows?

If every roll is, the warning is about the whole file, and names none. A real deep black is warned
of too, so the warning changes neither the report nor the exit code.

There's no warning of an impossible reading that's in range, a number that's cut short, or
fluorescent cloth that's read with white at 1.

| Option | Meaning |
|-|-|
| `-t`, `--tolerance` | The most that two rolls in a lot may differ, by CIEDE2000 |
| `-m`, `--min-lot` | The smallest lot, in yards |
| `--swatch-tolerance` | The most that one roll's own swatches may differ. It's the tolerance, unless you set it lower |
| `--standard` | The X,Y,Z of the buyer's approved swatch, under the same light as the rolls. Each is from 0 to 1000, and they can't all be zero |
| `--standard-tolerance` | The most that a roll may differ from the standard. It's the tolerance, unless you set it lower or higher |
| `--reserve` | The name of a roll to keep out of the lots. Give it once for each roll |
| `--illuminant` | The light and observer of the readings: `d65-10` unless you choose another from `--help` |

If an option other than `--reserve` is repeated, the last counts.

It exits with 1 for a mistake in the input, 2 for a wrong option or a file that can't be read, 3 if
the report couldn't be written, and 4 if the C library gave a wrong cube root. It also exits with 2
if tmp/main.foreign is missing, with 141 if a pipe's reader goes away, and with 101 if the C library
crashes or the lots fail one of the checks below.

## Roll names
Names that look the same are one roll, in the file and in `--reserve`. Characters that can't be seen
are ignored, U+2010 and U+2011 count as a plain hyphen, and a no-break space or a blank Braille cell
(U+2800) counts as a space.

A name that could sell cloth that you don't have gets the file refused. That exits with 1, prints no
report, and gives the name and the line. These are refused:
- Two names that differ only in case, in a letter's form (such as full width), by another dash
  (U+2012 to U+2015, or U+2212), in spaces, in zeros that begin a run of digits, or in any mix of
  those. So `N1` beside `N 1` is refused, as is `007` beside `7`. A gap between two digits still
  counts, so `1 12` and `11 2` are two rolls. So are `N-1` and `N1`.
- A name that has no letter or digit, in any alphabet, such as a ditto mark.
- A whole name of total, totals, subtotal, grand total, sum, average, avg or mean, as it's seen, in
  any case, with or without a colon after it. `Total 2` and `Summer` are rolls.

A name with a control character or a direction mark is refused too, and the message gives its line.

Other spellings of one roll count twice, if each gives its length, and other words for a total are
rolls. Names in different alphabets are different rolls even if they look alike, as a Latin A and a
Cyrillic А do.

## Sorting against a standard
A lot can match itself and still be the wrong shade. With `--standard`, a roll is off shade if any
of its swatches is too far from the one that the buyer approved, and the lots are made from the rest.

    $ tmp/main samples/navy-twill.csv -t 1 -m 200 --standard 4.403,4.415,10.339 --standard-tolerance 0.8
    Tolerance: 1.00 between rolls, 1.00 within a roll (CIEDE2000, D65/10°)
    Smallest lot: 200.00 yd
    Standard: L*  25.00  a*   3.00  b* -21.00, tolerance 0.80

    Lot 1: 4 rolls, 348.50 yd, worst match 0.76 between N05 and N10, up to 0.72 from the standard
      N03  96.00 yd  L*  25.77  a*   2.89  b* -21.06  0.60 from the standard
      N05  80.00 yd  L*  25.90  a*   3.07  b* -21.32  0.72 from the standard
      N07  78.00 yd  L*  25.42  a*   3.05  b* -21.18  0.37 from the standard
      N10  94.50 yd  L*  25.00  a*   2.96  b* -20.93  0.11 from the standard

    Lot 2: 3 rolls, 233.50 yd, worst match 0.33 between N01 and N02, up to 0.78 from the standard
      N01   75.00 yd  L*  24.00  a*   2.91  b* -20.64  0.78 from the standard
      N02  106.00 yd  L*  24.27  a*   2.99  b* -20.94  0.57 from the standard
      N04   52.50 yd  L*  24.11  a*   3.05  b* -20.78  0.73 from the standard

    Off shade: 2 rolls, 171.00 yd
      N06  78.50 yd  its swatch 3 is 0.94 from the standard: 1.19 darker, 0.16 redder, 0.43 yellower
      N09  92.50 yd  its swatch 3 is 2.46 from the standard: 3.42 darker, 0.11 redder, 0.21 yellower

    Held back: 1 roll, 84.50 yd
      N08  84.50 yd  its swatches 1 and 3 differ by 1.29, and it's 1.09 from the standard

    Sellable   582.00 yd  in 7 rolls
    Left over    0.00 yd  in 0 rolls
    Off shade  171.00 yd  in 2 rolls
    Held back   84.50 yd  in 1 roll
    Total      837.50 yd  in 10 rolls
    No grouping sells more.

A roll's distance is its farthest swatch's. An off-shade roll says how that swatch's L\*, a\* and b\*
differ from the standard's, so that it can be corrected. In those figures, an exact half may round
either way. An uneven roll is held back whatever its distance. The last line speaks only of groupings
that sell no off-shade roll.

If the standard's Y is 1.1 or less, it's still used, with a warning that it's nearly black.

## Reserving rolls
If a roll is promised to someone else or kept for samples, name it with `--reserve`. It goes with
the leftovers, so the total still agrees with the stock, and the lots are made from the other rolls.

    $ tmp/main samples/navy-twill.csv -t 1 -m 200 --reserve N02 --reserve N06 --reserve N08
    Tolerance: 1.00 between rolls, 1.00 within a roll (CIEDE2000, D65/10°)
    Smallest lot: 200.00 yd

    Lot 1: 3 rolls, 254.00 yd, worst match 0.44 between N05 and N07
      N03  96.00 yd  L*  25.77  a*   2.89  b* -21.06
      N05  80.00 yd  L*  25.90  a*   3.07  b* -21.32
      N07  78.00 yd  L*  25.42  a*   3.05  b* -21.18

    Lot 2: 3 rolls, 222.00 yd, worst match 0.82 between N01 and N10
      N01  75.00 yd  L*  24.00  a*   2.91  b* -20.64
      N04  52.50 yd  L*  24.11  a*   3.05  b* -20.78
      N10  94.50 yd  L*  25.00  a*   2.96  b* -20.93

    Left over: 3 rolls, 277.00 yd
      N02  106.00 yd  L*  24.27  a*   2.99  b* -20.94  reserved
      N06   78.50 yd  L*  23.81  a*   3.08  b* -20.57  reserved
      N09   92.50 yd  L*  21.62  a*   3.14  b* -20.83

    Held back: 1 roll, 84.50 yd
      N08  84.50 yd  its swatches 1 and 3 differ by 1.29  reserved

    Sellable   476.00 yd  in 6 rolls
    Left over  277.00 yd  in 3 rolls
    Held back   84.50 yd  in 1 roll
    Total      837.50 yd  in 10 rolls
    No grouping sells more.

A reserved roll that's uneven or off shade is still listed and counted as that, with its reason, as
N08 is here. The last line speaks only of groupings that sell no reserved roll.

Each `--reserve` gives one whole name, even if it has a comma. Write one that starts with a dash as
`--reserve=-A`. It may differ from the file's name only in ways that can't be seen, so `n02` doesn't
find `N02`, and `7` doesn't find `007`. Any other name exits with 2 and prints no report, though a
mistake in the file is reported first:

    shadelots: --reserve: no roll is named "n02"

## How it sorts
Readings are converted to CIELAB with glibc's `cbrt`, which runs in a sandbox with no access to your
files or the network. Two rolls match if every swatch of one is within tolerance of every swatch of
the other.

Rolls that can't be in any lot are set aside, and the rest are split into families that have no
matches between them. A family of up to 16 rolls is solved exactly, and a larger one by simulated
annealing, which then tries to make more lots from the leftovers and from rolls that the other lots
can spare. If cloth is still unsold, a second search reshapes the lots. It tries one lot more or
fewer, and moves many rolls at once, which helps most when there are a few long lots.

That can still miss the best grouping. So above 16 rolls, looser terms can sell less, and so can the
same rows in another order. The report's last line says either that no grouping sells more, or the
most that one could add. That figure is a ceiling, and is often far too hopeful.

A run of 200 rolls with three swatches each takes under a second. One of 2,000 takes 5 to 25
seconds, and one of 5,000 up to about two minutes.

## What's proved, checked and tested
The proofs cover the sorting, in runs that finish. Reading the file and the options, working out
color differences and printing the report are only tested. So is deciding which names are the same:
if one roll's rows are taken for two rolls, the rules below treat it as two.

**Proved,** for any rolls and whatever the search finds:
- Every roll is in exactly one place (a lot, the leftovers, off shade or held back), and the yardage
  adds up.
- A roll is held back exactly when two of its swatches differ by more than the swatch tolerance, and
  its reason names two that do.
- With a standard, every swatch of every roll in a lot or the leftovers is within the standard's
  tolerance. Each off-shade roll's reason names a swatch that isn't, with its true distance. Without
  a standard, no roll is off shade.
- A roll's distance from the standard is its farthest swatch's, and the first counts in a tie. That
  an off-shade roll's reason names this very swatch is only tested.
- `--reserve` finds just the rolls that you name, and fails exactly when a name matches none. The
  sorting puts no reserved roll in a lot. Passing the rolls from the first step to the second is only
  tested.
- A lot's worst match is between two of its rolls, and no two match worse.
- The report's last line never understates how much more could be sold, and says "No grouping sells
  more" only when that's so. It speaks of groupings that meet the buyer's terms and sell no uneven,
  off-shade or reserved roll. This relies on the last check below.
- No roll is sorted with a swatch that reads 0, 0, 0. That such a file is refused, and that other
  readings are taken, is only tested.
- No roll is read from the file unless its name has passed the checks for a letter or digit and for
  a word for a total. That those checks pick out the right names is only tested.
- Reshaping replaces annealing's lots only with lots that hold more yards, since it compares the two
  on every run. That annealing itself finds as much as it used to is only tested.
- Converting the readings keeps each roll's name, length and number of swatches.

**Checked on every run,** with a proof that the check can't be skipped. If one fails, there's no
report.
- Any two rolls in a lot are within tolerance, swatch against swatch, and no lot is too short.
- Each cube root from C, when cubed, gives its number back to one part in 10^14, or for a number
  that's all but 0, to within 10^-307. The check's own arithmetic is only tested.
- The lots hold as many yards as the search counted when it worked out the last line.

**Only tested:**
- That the search's lots pass those checks, how much is sold from a family of more than 16 rolls,
  that the last line isn't more hopeful than it needs to be, and that fewer lots are preferred. Small
  runs are compared with trying every grouping, and runs of a few long lots with the best way to cut
  them by shade. Some other large ones are built so that all of them can be sold.
- The CIELAB and CIEDE2000 formulas, against published values, and that a difference is the same in
  both directions.
- Each light's white, against its X and Z and against its chromaticity. All the published figures in
  the tests were written from memory, and haven't been compared with a copy of the standards.
- Reading and converting the standard, its warning, each lot's farthest distance, what's said of a
  held roll's distance, which way a swatch is off, and that a report with no standard has none of
  these.
- That just the reserved rolls' rows say `reserved`, and the message about an unknown name.
- Reading the options and the CSV, which includes that no line is lost and deciding which rows are
  one roll, the warnings about nearly black rolls, and printing the report. test/audit.py works out
  the colors again in Python, and audits the built program's reports on the samples and on 1,000
  rolls.

The claims are in src/, beside the code that they're about, and the longer arguments for the last
line are in src/rivals.stet and src/proofs/.
