# Your Commute in Giraffes

Converts a distance into absurd units, far too well. It works out the answer's continued fraction by
Gosper's streaming arithmetic, and prints each term (in brackets) as soon as it's certain, with the
closer fraction that the term gives.

Build it with `stet build -o tmp/giraffes`, and put that file on your PATH.

    $ giraffes "12 km" "bathtub diagonals" --terms 5
    How many bathtub diagonals is 12 km?

      1. [6527]            Roughly speaking, more than 6527
      2. [7]                           Well, less than 6527 1/7
      3. [5]                 Well, actually, more than 6527 5/36
      4. [1]                     To be fair, less than 6527 6/43
      5. [32]             Strictly speaking, more than 6527 197/1412

    Call it 6527 197/1412 bathtub diagonals, if you must. I could go on (--terms).

Some questions can't be settled by any finite amount of reading:

    $ giraffes "1 bathtub diagonal" "bathtub diagonals"
    How many bathtub diagonals is 1 bathtub diagonal?

    Term 1 refuses to settle, and I have run out of --effort.
    I can prove that it's 1 bathtub diagonal, give or take 10^-942. I won't speculate further.

## Asking
`giraffes DISTANCE [UNIT]` takes two expressions, and the unit is giraffes if you leave it out. An
expression has decimal numbers, units, `+ - * /`, parentheses, `pi`, `sqrt(x)` and
`diagonal(x, y, ...)`, as in `"2 * (diagonal(3 km, 1/2 mi) + 4 corgis)"`. What's inside `sqrt` or
`diagonal` has to be rational.

| Option | What it does |
|-|-|
| `--units` | Lists the units, from beard seconds to pizza crusts. |
| `-n`, `--terms N` | Stops after N terms. The default is 12, or all of them if the inputs are rational. |
| `-e`, `--effort N` | Gives up on a term after N reads for each root or pi in the question. The default is 1000. |
| `--plain` | Prints `TERM P/Q` lines, and then `exact`, `more`, `between P/Q P/Q` or `unbounded`. |

It exits with 0 for an answer, 1 for a bad expression, 2 for a bad option, 3 if a term didn't settle,
and 4 if the output couldn't be written. 5,000 terms take from 0.05 s, with one square root, to
1.5 s, with two of them and pi.

## How sure is it?
**Proved,** for calls that return, and with numbers of any size:
- The big integers add, subtract, multiply, divide and compare exactly (src/natural.stet,
  src/integer.stet).
- Each step of Gosper's method keeps the value: starting an operation, taking in a term, noting an
  input's end, and giving out a term (src/corners.stet).
- A term that's judged certain is right whatever the inputs go on to say, and the value lies between
  the two bounds that an interval is made from (src/corners.stet).
- Whatever terms follow, each fraction is closer than the one before, and on the other side
  (src/convergents.stet).

The prover has no real numbers, so "whatever" means every rational continuation. An endless one is a
limit of those.

**Only tested:** that the streams take those steps in the right order, read no more than they need,
end when they're rational and give up otherwise; making the reported interval from those bounds;
square roots and pi; reading expressions; printing; and speed. Random formulas are compared with
exact algebra (src/expansion.tests), and runs of 3,000 terms with Python's integers
(test/reference.py).
