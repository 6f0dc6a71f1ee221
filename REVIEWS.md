# Reviews

## 2027-01-06, at 6f08b4e
**No bug found.**

**Tried,** all on the built program:
- About 5,500 random questions with roots, pi, units, and huge, tiny, negative and cancelling parts,
  with mixes of `--terms`, `--within`, `--decimals` and `--effort`. Every term, verdict, interval and
  decimal agreed with a separate model that works to 1,500 digits. At the default effort it gave up
  only on an exact tie.
- Bad and odd options, text that isn't ASCII, zero as a distance, unit, margin or divisor, a full
  disk and a closed pipe.
- Size, for time and crashes only: 10,000 places, 5,000 terms, a route of 3,000 diagonals, a sum of
  10,000 lengths, nesting 199 deep, and its own 5,000-place decimal given back as the distance.

**For the owner to decide.** README.md or NOTES.md names each of these gaps, or one like it.
1. Two common ways to write a length are misread with no warning. `"1 Mm" m` is 1/1000, where a
   megameter is 1,000,000. And `"diagonal(1,500, 2,000) m" m` is about 500, since it has four sides,
   where someone who groups thousands expects 2500. Only the first is in NOTES.md.
2. An ordinary question whose irrational parts cancel gets no decimal, however few places it asks
   for. `"toast diagonal" "bathtub diagonals" -d 5` is 11/130. It gives up on term 5 and exits with
   3, having proved 769 places. The ticket asks for this, but 0.08462 is certain.
3. An answer that's exactly on a half gets no decimal either, if it has irrational inputs, as with
   `"0.125 pizza crusts" "pizza crusts" -n 1 -d 2`. That's the open question in NOTES.md.
4. A tiny irrational part can stop an easy answer. With 10^1000 written out,
   `"12 km + pi m / 10^1000" -n 1` reports no bounds at all, though its first term is plainly 2181.
   With 10^700 it answers at once.
5. A long decimal can keep you waiting for over a minute, with nothing printed.
   `"pi*pi*pi m" "pizza crusts" -d 10000` took 60 s, and `"pi*pi/pi/pi" 1 -w 1% -d 10000` took 100 s.
   Giving up on a half that's 4,000 places down took 85 s.
