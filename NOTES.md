# Notes

## Open questions
None.

## Rules that must always hold
1. Any two rolls in a lot match within the buyer's tolerance, swatch against swatch.
2. No lot is shorter than the buyer's smallest.
3. Every roll is in exactly one place (a lot, the leftovers, off shade or held back), so the yardage
   adds up.
4. A roll is held back, with the reason, exactly when its own swatches disagree too much.
5. The worst match shown for a lot is really its worst.
6. No cube root from C is used unless cubing it gives the number back.
7. The report says that no grouping sells more only when that's so, and the ceiling that it gives
   otherwise is never too low. Both speak only of groupings that sell no off-shade or reserved roll.
8. Every line of the file that isn't the header or empty is a swatch of a roll in the report, or else
   the file is refused.
9. No roll is sorted on a reading of 0, 0, 0, whether its own or the standard's.
10. With a standard, every swatch of every roll in a lot or the leftovers is within the limit of it,
    and each off-shade roll's reason names a swatch that isn't.
11. Without a standard, no roll is off shade, and the report says nothing of either.
12. No reserved roll is in a lot.
13. Without `--reserve`, no roll is reserved, and the report says nothing of it.
14. Rows whose names differ only in what can't be seen, or in case, letters' forms, dashes, spaces
    or leading zeros, are one roll, or the file is refused. A gap between two digits still counts.
15. No ditto mark, or other name with no letter or digit, is a roll in a report. Nor is any of the
    words for a total that README.md lists.
16. A file that's still read as the same rolls sells no fewer yards than it used to. So annealing,
    whose lots depend on its exact steps, stays as it is, and other searches only improve on it.

## Other rules
- Two rolls are compared by their worst pair of swatches, one from each, since any part of one may
  be sewn to any part of the other.
- The smallest lot is in yards, so one long roll can be a lot by itself.
- A roll's own limit is the buyer's tolerance, unless a tighter one is given.
- Differences are rounded up to hundredths. One that equals the tolerance is within it, and a lot
  that's exactly the smallest size is acceptable.
- CIEDE2000's three weights are all 1. A buyer's figure for 2:1:1 or for CMC isn't the same measure.
- Lengths and tolerances have at most two decimal places. More are refused, and not rounded.
- X, Y and Z are each from 0 to 1000, in a swatch and in the standard. Spaces around them are ignored.
- Columns may be in any order and either case, and others are ignored, as are empty rows. A file
  that has one of the five columns twice, even as X and x, is refused.
- A line ends with LF or CR LF. A CR by itself is refused wherever it is, even inside quotes. Other
  characters, such as Unicode's line separator, don't count as line breaks.
- A roll's rows needn't be together. Its first gives its length, and later ones repeat that or leave
  it blank. Two lengths for one roll are refused.
- Names that differ only in ways that can't be seen, such as by a zero-width or no-break space, are
  one roll, which is shown as its first row has it. U+2010 and U+2011 count as a plain hyphen, and
  U+2800 as a space. Two that differ only in case, in spaces, in leading zeros, in the kind of dash,
  or in a letter's form, such as full width, are refused.
- A number's last digit is never a leading zero, so `N0` and `N` are two rolls. A run of digits may
  be in any script, and starts again after a point, so `1.05` beside `1.5` is refused.
- Names in different alphabets are different rolls, even if they look alike.
- Any numeral, such as Ⅷ, will do as a name's letter or digit, and so will a sign that's a form of
  letters, such as Ⓐ or №. One of Unicode's modifier letters won't, unless it's such a form too,
  since some of them, such as U+02BA and 々, are ditto marks.
- A word for a total is refused in full width too, and with more spaces between its words or before
  its colon. `Sub total`, `Sub-total` and `GrandTotal` are other words, so they're rolls.
- Any mistake in the file stops the whole run, and so does a file with no rolls.
- A roll with one swatch is never held back. A roll's swatches are numbered from 1, in file order.
- Among groupings that sell the same, fewer lots are preferred, though in a family of more than 16
  rolls they may not be the fewest.
- The longest lot is listed first, and rolls are in file order. A lot of one roll has no worst match.
- The L\*, a\* and b\* beside a roll are its swatches' average, and play no part in the sorting.
- A roll's distance from the standard is its farthest swatch's. Of swatches that tie once they're
  rounded up, the first counts. A distance that equals the limit is within it.
- An uneven roll is held back whatever its distance, which its reason adds if it's beyond the limit.
- The way that a swatch is off is its L\*, a\* and b\* less the standard's, each then rounded to the
  nearest hundredth, with an exact half going either way. Any that rounds to 0.00 is left out.
- A row's distance from the standard follows exactly two spaces, even if the rows then don't line up.
- The warning of a nearly black standard comes after any other. A file that's refused gets none.
- A reserved roll is left over, unless it's uneven or off shade, when it stays there with its
  reason. Wherever it is, its row ends with exactly two spaces and `reserved`.
- Each `--reserve` gives one whole name, and repeating one changes nothing. It may differ from the
  file's only in ways that can't be seen. Any other name is unknown, as is a blank one.
- The first unknown name stops the run with exit code 2, and with no report or warning. A mistake in
  the file is reported ahead of it.
- A reserved roll that's nearly black is still warned of.
- The same file and options always give the same report. Reordering its rows may change the lots.
