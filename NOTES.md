# Notes

## Rules that must always hold
1. A term that I've been shown is never taken back: it's a term of the true answer.
2. If my distance and unit are rational, I get exactly what ordinary fraction arithmetic gives. If
   any margin is rational too, the command never gives up.
3. Each fraction is closer than the one before, and on the other side of the true answer.
4. The command never hangs, on a term or on a margin. If it gives up, the true answer is in the
   interval that it reports.
5. No number overflows or is rounded, however long it gets.
6. I see the first term at once, and a few thousand within seconds, unless they're all large.
7. The verdict really is within my margin, and no fraction with a smaller denominator is.
8. Asking for more never changes what I'm shown. A margin changes only where the terms stop, and
   decimals change no term, fraction or verdict.
9. The decimal that I'm shown is the true answer, correctly rounded, down to its last digit, even
   after the command has given up.
10. A length that's written like `1,500 m` or `5 ft-7 in` is never answered, wherever I write it.

## Other rules
### Reading a question
- The distance and the unit have to measure the same kind of thing, and so do the parts of a sum.
  Two areas will do, or two plain numbers, as in `giraffes pi 1`.
- A unit with no operator multiplies the product before it. So `1/2 km` is 500 m, and to divide by
  2 km you write `/ (2 km)`.
- A unit's name may be singular or plural, in any case, with a space, `-` or `_` between its words.
  So `km-m` is an unknown unit, `km - m` is a difference, and `Mm` is a millimeter.
- Any endless root or pi makes an amount irrational, so `sqrt(pi / pi)` is refused.
- An expression can be nested 200 deep, which protects the stack. A unit is one level, whatever its
  definition. An expression's length has no limit.
- A percentage is one unsigned decimal number, and may have spaces before its `%`. So `1/2%` is
  refused.
- Whatever follows `--within` is the margin, even if it starts with a dash.

### Answers
- A distance may be zero or negative. Its first term is rounded down, and `-3 1/2` means -3.5.
- The fractions for terms are in lowest terms. An interval's ends may not be.
- Until both the distance and the unit are roughly known, there's no interval to report.
- Dividing by something like `pi - pi` never settles, and has no interval. Dividing by a rational
  zero is an error, unless the effort runs out before it's reached, as in `1/(pi - pi) + 1/0`.

### Margins
- A margin that can't be told from zero isn't refused. The first term is printed, and then the
  command gives up. At the default effort, that includes some with a tiny irrational part, such as
  (pi / 10^2000) / 2.
- With irrational inputs, a tie between two whole numbers never settles, as for 2.5 pizza crusts
  within 1 m. Nor does a fraction that's exactly on the limit, even if it's 0 and the margin is 100%.
- If the first term's fraction can't be told from the limit, the command gives up even if the verdict
  is certain, as for 2.7 pizza crusts within 0.7 of one.

### Effort
- Each root or pi has its own effort, and the command gives up when it needs one that has run out.
  A term that's read counts once more for every 6 digits that it has, up to 100 reads. Rational
  inputs take none.
- Effort starts again for each term, for the margin's sign, for each fraction that's judged, for the
  verdict and for the decimal. The three judgments each try a few reads first, and so may take up to
  2 1/3 times `--effort` in all.
- The decimal's effort also starts again with each term that it finds. If a term is stuck and
  `--effort` is at least 5, effort is given again each time that it narrows the answer tenfold, and
  for the last time once the answer is known to within one of the last place. So more places seldom
  need more `--effort`.
- A question may need more than the default effort if its answer, or any part of it, is irrational
  and has a term of many hundreds of digits, as `sqrt(2)` does once it's divided by 10^2000.
