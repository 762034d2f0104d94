# Reviews

## 2027-01-06, of ef07e2f

### Bugs, worst first
**1. A no-break hyphen makes two rolls of one, so an uneven or reserved roll is sold.** The second
row has U+2011 for its hyphen, as a name that's pasted from a document can.

    printf 'roll,yards,X,Y,Z\nN-1,120,4.099,4.106,8.959\nN\342\200\2211,120,4.695,4.713,10.873\n' > run.csv
    tmp/main run.csv -t 1 -m 100

- Right: one roll of 120 yd, held back because its swatches differ by 2.07, as with two plain
  hyphens. SPEC.md has every roll appear once, and NOTES.md says that names which differ only in ways
  that can't be seen are one roll. These aren't in different alphabets.
- Seen: two lots, `N-1` and `N‑1`, and 240.00 yd both sellable and in total, with no warning and
  exit code 0. With `--reserve N-1`, it still sells `N‑1` as a lot of 120 yd.
- A roll is also counted twice with Unicode's other hyphen (U+2010), or with a blank Braille cell
  (U+2800) after its name.

**2. Minor: an unseen direction mark in a name gets the file refused.** The second name ends in U+200E.

    printf 'roll,yards,X,Y,Z\nN1,75,4.099,4.106,8.959\nN1\342\200\216,75,4.099,4.106,8.959\n' > run.csv
    tmp/main run.csv -t 1 -m 100

- Right: one roll of 75 yd, by the same line of NOTES.md. `--reserve` does take that name for N1.
- Seen: exit code 1, and `roll: can't have control characters, on line 3`. Nothing is sold wrongly,
  and it looks deliberate, but neither README.md nor NOTES.md gives that rule.

### For the owner to decide
Each of these was seen, and could hurt a user. They're run with `-t 1 -m 100` unless they say otherwise.
- **Should a ditto mark be refused as a roll's name?** README.md says that one can be written as
  `""""`. In bug 1's file, with that for the second name, it's a new roll called `"`. So the uneven
  roll is sold twice, with no warning.
- **Is a warning enough for readings with white at 1?** Such rolls are still sold, and fluorescent
  ones get no warning, since their Y is above 1.1. Two of 75 yd that read `1.0,1.15,0.2` and
  `1.05,1.2,0.21` make a lot that matches to 0.47. At their true scale they differ by 1.09.
- **Are lookalike names in two alphabets still to be two rolls?** That was settled before `--reserve`.
  If a roll's rows have a Latin `A1` and a Cyrillic `А1`, `--reserve A1` now leaves the other for sale.
- **Should a last line with no line end be warned of?** A file that's cut inside its last number is
  taken as whole. With a Z of 8.959 cut to 8, a roll with one swatch was sold at b\* -15.18, not -18.42.
- **Is the search above 16 rolls still good enough?** Take 4, 24, 13, 16 and 5 gray rolls of 100 yd,
  at L\* 50, 50.45, 50.9, 51.35 and 51.8, with `-m 2500`. It sells 5,700 yd, where the first 28 rolls
  and the last 34 would sell all 6,200. That was the worst miss in the 1,000 runs below, and the last
  line does say that 500 more might be sold.
- **Where does a reserved roll go if it's uneven or off shade?** The ticket says with the leftovers.
  It stays held back or off shade, and isn't sold. NOTES.md already asks this.

### Tried, with no other bug found
- 600 runs of up to 11 rolls, with and without a standard and reserved rolls, against trying every
  grouping in Python. All agreed on the yards sold, the number of lots and the rolls set aside.
- 1,000 runs of up to 376 gray rolls, whose best grouping is known. It missed that in 28, and the last
  line was never wrong. Scattered runs of 20 to 500 rolls were also tried at many smallest lots.
- Numbers at and past their limits, odd names in the file and in `--reserve`, byte-order marks, stray
  quotes, short and long rows, the same rows or file twice, a link, a slow pipe and its own report.
- With three swatches each, 2,000 rolls took 4 to 17 s, and 5,000 took 21 to 120 s, on a busy machine.
  The slowest, of close shades with `-m 20000`, took 93 s alone. README.md says about a minute.

## 2027-01-06, a second look, of 2058490
The code is as it was in the review above, whose findings aren't repeated. The only new bug is cosmetic.

### Bugs
**1. Trivial: an exact half is rounded toward zero, in the way that a deep black is off shade.**

    printf 'roll,yards,X,Y,Z\nN1,120,0.5,0.608,0.5\n' > run.csv
    tmp/main run.csv -t 1 -m 100 --standard 0.5,0.5,0.5

- Right: `4.21 greener`. CIELAB is a straight line this near black, so a\* differs by exactly
  500 × 841/108 × 0.00108 = 4.205, and NOTES.md says that a half goes away from zero.
- Seen: `4.20 greener`. The same difference from a standard of `0.6,0.6,0.6` gives 4.21. The roll is
  rightly off shade either way.

### For the owner to decide
Each of these was seen, with exit code 0 and no warning. They're run with `-t 1 -m 100` unless they
say otherwise.
- **May looser terms sell less?** The search's known gap shows on the project's own samples.
  `samples/red-three-vats.csv -m 1450` sells 4,427 yd with `-t 1.7`, but only 4,200 with `-t 1.8`.
  `samples/khaki-drift.csv -m 700` sells 778.5 yd with `-t 1.1`, but 745 with `-t 1.2`. The last
  line does say that more might be sold. In made-up runs of 60 rolls, the worst such loss was 10%,
  and one sold 9% less than the same rows in reverse.
- **Should a row of totals be refused?** Take two matching rolls of 60 yd, and a last row called
  `Total` with their 120 yd and their average reading. It's taken as a third roll, so with `-m 200`,
  120 yd of cloth is sold as a lot of 240.
- **Should `N 1` beside `N1` be refused?** They're two rolls, as are `007` and `7`. So the uneven
  120 yd roll in the first review's bug 1 is sold twice if it's typed both ways. NOTES.md refuses
  names that differ only "in the number of spaces between words", which could be read to cover `N 1`.
- **Should a reading that no cloth could give be warned of?** Two rolls that read
  `999.99,999.99,999.99` make a lot, at L\* 233.91. And since a column's case is ignored,
  chromaticities under `Y,x,z` are taken for X and Z: `20,0.24,0.52` and `20,0.28,0.40` make a lot
  that matches to 0.42, at an a\* below -200. Those colors really differ by about 17.
- **Should an option that's given twice be refused?** The last one wins, so `-t 1 -t 3` sells two
  rolls that differ by 2.07, and a second `--standard` replaces the first. The heading shows which
  was used.

### Tried, with no other bug found
- 800 runs under all eight lights, with a standard and a tighter swatch tolerance, from deep black
  to brighter than white, gray to vivid, and across the hue where 360° meets 0°. Each roll's place,
  color, distance and reason, and each lot's worst match, were worked out again in Python.
- 900 runs of 14 to 22 rolls, around where the exact search stops, some mixing remnants with very
  long rolls. Each sold as much as a separate exact solver.
- 900 runs of 30 to 100 rolls, each then repeated, reversed, tightened and given a reserved roll.
  Repeats were identical, no leftover fitted a lot, and no two lots could be joined. In 47, one of
  the changed runs sold more, and tighter terms did in 9 of 1,248 runs of the two larger samples.
  None sold more than the last line allowed.
- The program moved, linked, on the PATH, with no environment, and 24 at once. Its C library missing
  or cut short. Closed input, output and error streams, a named pipe, a folder and odd file names.
- Empty, missing and misspelled options. Semicolons, decimal commas, thousands separators, UTF-16,
  Latin-1, inch marks, spaces around quotes, and two files joined with their columns in different orders.
- Many swatches: 200 rolls of 30 took 7 s, 40 of 300 took 27 s, and one of 10,000 took 18 s.
  2,000 rolls in shades of 16 each took 13 s, and 5,000 identical ones in one lot took 35 s.
