# Reviews

## 2027-01-06, at 6f08b4e
**No bug found.**

**Tried,** all on the built program:
- About 5,500 random questions with roots, pi, units, and huge, tiny, negative and cancelling parts,
  with mixes of `--terms`, `--within`, `--decimals` and `--effort`. Every term, verdict, interval and
  decimal agreed with a separate model that works to 1,500 digits. At the default effort it gave up
  only on an exact tie.
- Bad and odd options, text that isn't ASCII, zero as a distance, unit, margin or divisor, a full
  disk and a closed pipe.
- Size, for time and crashes only: 10,000 places, 5,000 terms, a route of 3,000 diagonals, a sum of
  10,000 lengths, nesting 199 deep, and its own 5,000-place decimal given back as the distance.

**For the owner to decide.** README.md or NOTES.md names each of these gaps, or one like it.
1. Two common ways to write a length are misread with no warning. `"1 Mm" m` is 1/1000, where a
   megameter is 1,000,000. And `"diagonal(1,500, 2,000) m" m` is about 500, since it has four sides,
   where someone who groups thousands expects 2500. Only the first is in NOTES.md.
2. An ordinary question whose irrational parts cancel gets no decimal, however few places it asks
   for. `"toast diagonal" "bathtub diagonals" -d 5` is 11/130. It gives up on term 5 and exits with
   3, having proved 769 places. The ticket asks for this, but 0.08462 is certain.
3. An answer that's exactly on a half gets no decimal either, if it has irrational inputs, as with
   `"0.125 pizza crusts" "pizza crusts" -n 1 -d 2`. That's the open question in NOTES.md.
4. A tiny irrational part can stop an easy answer. With 10^1000 written out,
   `"12 km + pi m / 10^1000" -n 1` reports no bounds at all, though its first term is plainly 2181.
   With 10^700 it answers at once.
5. A long decimal can keep you waiting for over a minute, with nothing printed.
   `"pi*pi*pi m" "pizza crusts" -d 10000` took 60 s, and `"pi*pi/pi/pi" 1 -w 1% -d 10000` took 100 s.
   Giving up on a half that's 4,000 places down took 85 s.

## 2027-01-06, second review, at aaed1ac
**One bug, of speed only.** No wrong answer or panic was found.

1. A few thousand terms can take minutes, on a short question.
   - **Input:** `"diagonal(12000, 1) pizza crusts" "pizza crusts" -n 3000 --plain`.
   - **Right answer:** 12000, and then 24000 over and over, in seconds. SPEC.md says "A few thousand
     terms should take seconds", and so does rule 6 in NOTES.md, with no exception. The same output
     takes 0.3 s as `"diagonal(12000, 1) m" m`, though its fractions reach 13,000 digits.
   - **What it did:** printed the right terms, the first at once, but took 94 s and 102 s on an idle
     machine. `"diagonal(100, 1) pizza crusts" "pizza crusts" -n 5000` took 78 s, and
     `"pi*diagonal(12 km, 1 m)" "pi m" -n 3000` took 162 s beside three other runs.
   - **How common:** it was seen only where an irrational unit cancels and every term is large.
     Questions with ordinary terms took under 4 s for 3,000.

**Tried,** on the built program, where the first review didn't say that it had looked:
- The prose, read back as numbers, for 12,000 random sums of lengths at efforts from 0 to 257, so
  that over a quarter gave up. Many were negative, ties, or within a millionth of a whole number.
  Every term, mixed number, "more than", "less than", verdict, "between", "give or take", decimal
  and exit code agreed with a separate 1,300-digit model. Each was also asked without `--decimals`,
  and the output up to the decimal was the same.
- Ordinary ways to write a length: feet and inches, mixed numbers, `1e3`, `12 km in giraffes`, a
  leading minus, and `0 pizza crusts` as a distance, unit, margin and divisor.
- Changing one argument and comparing answers and times: the same question in other units, the same
  margin written another way, and efforts up to the largest.
- Expressions that are both 198 deep and over 100 KB long, 5,000 different fractions added, and 100
  pis multiplied, for time and crashes only. The first term reaches a pipe at once.

**For the owner to decide.** Each follows from a rule in NOTES.md or README.md, or breaks none.
1. Two more ways to write a length are misread with no warning. `"5 ft-7 in" in` is 53, where
   someone who writes feet and inches as on a building plan means 67. And `"1 km / 2 ft" "1 m / 1 m"`
   is 152 2/5, not about 1640, since `/ 2 ft` divides by 2 and multiplies by a foot. That slip is
   usually caught as a mix of dimensions.
2. More effort can slow an answer that didn't need it. `"1/3 pizza crust" "pizza crusts" -n 1 -d 5000`
   takes 4 s, or 38 s with `-e 100000`. `"2 pizza crusts" "pizza crusts" -w "1 m"` takes 0.1 s, or
   over a minute with `-e 30000`.
3. Whether a tiny margin works depends on how it's written. With 2,000 zeros after the point,
   `"12 km" "pizza crusts"` within `0.00…02 pizza crusts` gets its verdict in a second. Within
   `2 * 0.00…01 pizza crusts` it can't tell the margin from zero, and exits with 3.
4. Nesting can use up the default effort sooner than the "hundreds of operations" in NOTES.md.
   `(pi-pi)` inside 121 levels of `(… + 1)`, in units of `sqrt(2)`, gets no bounds at all. The same
   sum with no parentheses is answered at once.
