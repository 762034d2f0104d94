# Reviews

## 2027-01-06, of ef07e2f

### Bugs, worst first
**1. A no-break hyphen makes two rolls of one, so an uneven or reserved roll is sold.** The second
row has U+2011 for its hyphen, as a name that's pasted from a document can.

    printf 'roll,yards,X,Y,Z\nN-1,120,4.099,4.106,8.959\nN\342\200\2211,120,4.695,4.713,10.873\n' > run.csv
    tmp/main run.csv -t 1 -m 100

- Right: one roll of 120 yd, held back because its swatches differ by 2.07, as with two plain
  hyphens. SPEC.md has every roll appear once, and NOTES.md says that names which differ only in ways
  that can't be seen are one roll. These aren't in different alphabets.
- Seen: two lots, `N-1` and `N‑1`, and 240.00 yd both sellable and in total, with no warning and
  exit code 0. With `--reserve N-1`, it still sells `N‑1` as a lot of 120 yd.
- A roll is also counted twice with Unicode's other hyphen (U+2010), or with a blank Braille cell
  (U+2800) after its name.

**2. Minor: an unseen direction mark in a name gets the file refused.** The second name ends in U+200E.

    printf 'roll,yards,X,Y,Z\nN1,75,4.099,4.106,8.959\nN1\342\200\216,75,4.099,4.106,8.959\n' > run.csv
    tmp/main run.csv -t 1 -m 100

- Right: one roll of 75 yd, by the same line of NOTES.md. `--reserve` does take that name for N1.
- Seen: exit code 1, and `roll: can't have control characters, on line 3`. Nothing is sold wrongly,
  and it looks deliberate, but neither README.md nor NOTES.md gives that rule.

### For the owner to decide
Each of these was seen, and could hurt a user. They're run with `-t 1 -m 100` unless they say otherwise.
- **Should a ditto mark be refused as a roll's name?** README.md says that one can be written as
  `""""`. In bug 1's file, with that for the second name, it's a new roll called `"`. So the uneven
  roll is sold twice, with no warning.
- **Is a warning enough for readings with white at 1?** Such rolls are still sold, and fluorescent
  ones get no warning, since their Y is above 1.1. Two of 75 yd that read `1.0,1.15,0.2` and
  `1.05,1.2,0.21` make a lot that matches to 0.47. At their true scale they differ by 1.09.
- **Are lookalike names in two alphabets still to be two rolls?** That was settled before `--reserve`.
  If a roll's rows have a Latin `A1` and a Cyrillic `А1`, `--reserve A1` now leaves the other for sale.
- **Should a last line with no line end be warned of?** A file that's cut inside its last number is
  taken as whole. With a Z of 8.959 cut to 8, a roll with one swatch was sold at b\* -15.18, not -18.42.
- **Is the search above 16 rolls still good enough?** Take 4, 24, 13, 16 and 5 gray rolls of 100 yd,
  at L\* 50, 50.45, 50.9, 51.35 and 51.8, with `-m 2500`. It sells 5,700 yd, where the first 28 rolls
  and the last 34 would sell all 6,200. That was the worst miss in the 1,000 runs below, and the last
  line does say that 500 more might be sold.
- **Where does a reserved roll go if it's uneven or off shade?** The ticket says with the leftovers.
  It stays held back or off shade, and isn't sold. NOTES.md already asks this.

### Tried, with no other bug found
- 600 runs of up to 11 rolls, with and without a standard and reserved rolls, against trying every
  grouping in Python. All agreed on the yards sold, the number of lots and the rolls set aside.
- 1,000 runs of up to 376 gray rolls, whose best grouping is known. It missed that in 28, and the last
  line was never wrong. Scattered runs of 20 to 500 rolls were also tried at many smallest lots.
- Numbers at and past their limits, odd names in the file and in `--reserve`, byte-order marks, stray
  quotes, short and long rows, the same rows or file twice, a link, a slow pipe and its own report.
- With three swatches each, 2,000 rolls took 4 to 17 s, and 5,000 took 21 to 120 s, on a busy machine.
  The slowest, of close shades with `-m 20000`, took 93 s alone. README.md says about a minute.
