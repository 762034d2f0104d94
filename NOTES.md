# Notes

## Open questions
- **When are two rolls within tolerance?** A roll has several swatches. We take the worst pair, one
  swatch from each roll, since any part of one may be sewn to any part of the other. Comparing each
  roll's own average would sell more, and would let some visible seams through.
- **What is the smallest acceptable lot measured in?** We take it to be yards, and not a count of
  rolls. So one long roll can be a lot by itself.
- **How much is "too much" within one roll?** We use the buyer's tolerance, unless the dyer gives a
  tighter one.

## Rules that must always hold
1. Any two rolls in a lot match within the buyer's tolerance, swatch against swatch.
2. No lot is shorter than the buyer's smallest.
3. Every roll appears exactly once, so the yardage adds up.
4. A roll is held back, with the reason, exactly when its own swatches disagree too much.
5. The worst match shown for a lot is really its worst.
6. No cube root from C is used unless cubing it gives the number back.
7. The report says that no grouping sells more only when that's so.
