# Notes

## Open questions
None.

## Rules that must always hold
1. Any two rolls in a lot match within the buyer's tolerance, swatch against swatch.
2. No lot is shorter than the buyer's smallest.
3. Every roll is in exactly one place (a lot, the leftovers, off shade or held back), so the yardage
   adds up.
4. A roll is held back, with the reason, exactly when its own swatches disagree too much.
5. The worst match shown for a lot is really its worst.
6. No cube root from C is used unless cubing it gives the number back.
7. The report says that no grouping sells more only when that's so, and the ceiling that it gives
   otherwise is never too low. Both speak only of groupings that sell no off-shade or reserved roll.
8. Every line of the file that isn't the header or empty is a swatch of a roll in the report, or else
   the file is refused.
9. No roll is sorted on a reading of 0, 0, 0, whether its own or the standard's.
10. With a standard, every swatch of every roll in a lot or the leftovers is within the limit of it,
    and each off-shade roll's reason names a swatch that isn't.
11. No reserved roll is in a lot.
12. Rows whose names differ only in what can't be seen, or in case, letters' forms, dashes, spaces
    or leading zeros, are one roll, or the file is refused. A gap between two digits still counts.
    A name that has no letter or digit, or is one of README.md's words for a total, is never a roll.
13. A family of more than 16 rolls sells at least as many yards as annealing finds for it.
    Annealing's lots depend on its exact steps, so it stays as it is, and other searches only
    improve on it.

## Other rules
### Reading the file and the options
- Columns may be in any order and either case, and others are ignored, as are empty rows. A file
  that has one of the five columns twice, even as X and x, is refused.
- A line ends with LF or CR LF. A CR by itself is refused wherever it is, even inside quotes. Other
  characters, such as Unicode's line separator, don't count as line breaks.
- A roll's rows needn't be together. Its first gives its length, and the spelling of its name that
  the report shows. Later ones repeat the length or leave it blank, and another length is refused.
- Lengths and tolerances have at most two decimal places. More are refused, and not rounded. A
  swatch's X, Y and Z are each from 0 to 1000. Spaces around them, or the standard's, are ignored.
- Any mistake in the file stops the whole run, and so does a file with no rolls.
- README.md's rules for names have these fine points:
  - A run of digits may be in any script, and starts again after a point, so `1.05` beside `1.5` is
    refused. Its last digit is never a leading zero, so `N0` and `N` are two rolls.
  - Any numeral, such as Ⅷ, counts as a letter or digit, and so does a sign that's a form of
    letters, such as Ⓐ or №. One of Unicode's modifier letters doesn't, unless it's such a form too,
    since some of them, such as U+02BA and 々, are ditto marks.
  - A word for a total is refused in full width too, and with more spaces between its words or
    before its colon. `Sub total`, `Sub-total` and `GrandTotal` are other words, so they're rolls.
- Reserving a roll twice changes nothing. A blank name is unknown, and of several unknown names, the
  first is reported.

### Sorting
- Differences are rounded up to hundredths before they're compared, even with each other. One that
  equals its limit is within it.
- CIEDE2000's three weights are all 1. A buyer's figure for 2:1:1 or for CMC isn't the same measure.
- A lot that's exactly the smallest size is acceptable, and one long roll can be a lot by itself.
- A roll with one swatch is never held back.
- Among groupings that sell the same, fewer lots are preferred, though in a family of more than 16
  rolls they may not be the fewest.
- The same file and options always give the same report. Reordering its rows may change the lots.

### The report and the warnings
- The longest lot is listed first, and rolls are in file order. So are a roll's swatches, which are
  numbered from 1. A lot of one roll has no worst match.
- The L\*, a\* and b\* beside a roll are its swatches' average, and play no part in the sorting.
- A held roll's reason adds its distance from the standard, if that's beyond the limit.
- The way that a swatch is off is its L\*, a\* and b\* less the standard's, each then rounded to the
  nearest hundredth. Any that rounds to 0.00 is left out.
- The distance from the standard that follows a roll's color comes after exactly two spaces, even if
  the rows then don't line up. So does `reserved`, which ends a reserved roll's row wherever it is.
- A reserved roll that's nearly black is still warned of, and the warning of a nearly black standard
  comes after any other. A run that stops for a mistake in the file or an unknown name gets neither.
