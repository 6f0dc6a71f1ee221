# Your Commute in Giraffes

`giraffes` is a command that converts a distance into an absurd unit, far too well. It tells you how
many bathtub diagonals it is to the office, as a list of fractions that each come closer to the true
answer.

## Getting started
From this folder, build the program and put it on your PATH:

    stet build -o tmp/giraffes
    export PATH="$PWD/tmp:$PATH"

Then give it a distance and a unit:

    $ giraffes "12 km" "bathtub diagonals" --terms 5
    How many bathtub diagonals is 12 km?

      1. [6527]            Roughly speaking, more than 6527
      2. [7]                           Well, less than 6527 1/7
      3. [5]                 Well, actually, more than 6527 5/36
      4. [1]                     To be fair, less than 6527 6/43
      5. [32]             Strictly speaking, more than 6527 197/1412

    Call it 6527 197/1412 bathtub diagonals, if you must. I could go on (--terms).

Those lines spell out the answer's *continued fraction*. That's a way to write a number as a whole
number plus one over something, where the something is written in the same way. Here it's

    6527 + 1/(7 + 1/(5 + 1/(1 + 1/(32 + ...))))

The whole numbers, which are printed in brackets, are its *terms*. Stopping after any term gives an
ordinary fraction, such as 6527 1/7, and that's printed beside it. A *rational* number, which is one
that a fraction can give exactly, has a last term. An *irrational* one, such as pi or the square
root of 2, has terms without end. The command works them out one at a time, by Gosper's streaming
arithmetic, and prints each as soon as it's certain.

To get one fraction to quote, say how close is close enough:

    $ giraffes "12 km" "bathtub diagonals" --within "5 mm"
    How many bathtub diagonals is 12 km?

      1. [6527]            Roughly speaking, more than 6527
      2. [7]                           Well, less than 6527 1/7
      3. [5]                 Well, actually, more than 6527 5/36

    Call it 6527 4/29 bathtub diagonals. That's within 5 mm, and nothing simpler is.

For a decimal whose every digit you can trust, say how many places you want:

    $ giraffes "12 km" "bathtub diagonals" --terms 2 --decimals 4
    How many bathtub diagonals is 12 km?

      1. [6527]            Roughly speaking, more than 6527
      2. [7]                           Well, less than 6527 1/7

    Call it 6527 1/7 bathtub diagonals, if you must. I could go on (--terms).
    Rounded, if you insist, the true answer is 6527.1395 bathtub diagonals.

The command reads more and more of each root or pi, until the next term is certain. For some
questions no amount of reading is enough. Then it gives up, and reports an *interval*, a range that
the answer is sure to be in:

    $ giraffes "1 bathtub diagonal" "bathtub diagonals"
    How many bathtub diagonals is 1 bathtub diagonal?

    Term 1 refuses to settle, and I have run out of --effort.
    I can prove that it's 1 bathtub diagonal, give or take 10^-942. I won't speculate further.

## Writing a question
`giraffes DISTANCE [UNIT]` takes two expressions, and the unit is giraffes if you leave it out. An
expression has decimal numbers, units, `+ - * /`, parentheses, `pi`, `sqrt(x)` and
`diagonal(x, y, ...)`, as in `"2 * (diagonal(3 km, 1/2 mi) + 4 corgis)"`. What's inside `sqrt` or
`diagonal` has to be rational. `giraffes --units` lists the units, and NOTES.md has the finer rules.

A comma is refused if it has a digit straight before it and exactly three digits straight after it,
as in `1,500` or `diagonal(300,400)`. Leave out thousands separators, or put a space after the
comma. Any other comma separates two sides of a diagonal, as in `diagonal(3,4)`.

A `-` is refused if it has a unit's name straight before it and a number straight after it, as in
`5 ft-7 in`. Write `+` to add, or put a space on either side of the `-` to subtract. `pi-3`
subtracts, since pi is no unit. Both rules apply to the distance, the unit and the margin.

## Options
| Option | What it does |
|-|-|
| `--units` | Lists the units, from beard seconds to pizza crusts. |
| `-n`, `--terms N` | Stops after N terms. The default is 12, or all of them if the inputs are rational. With a margin there's no default. |
| `-w`, `--within MARGIN` | Stops at the first term whose fraction is close enough, and ends with the simplest fraction that is. |
| `-d`, `--decimals N` | Follows the ending with the true answer, rounded to N places, from 0 to 10000. |
| `-e`, `--effort N` | Gives up on a term, a judgment about the margin, or a decimal's next digit that needs more than N reads of any one root or pi. The default is 1000. |
| `--plain` | Prints `TERM P/Q` lines, and then `exact`, `more`, `within P/Q`, `between P/Q P/Q` or `unbounded`. A decimal's line is like `decimal 6527.1395`. |

### Margins
A margin is a positive expression of the distance's kind, such as `"toast diagonal / 1000"`, or a
percentage of the distance's size, such as `0.5%`. A fraction is close enough if that many units is
no further than the margin from the distance. The *verdict* is the one with the smallest
denominator, and needn't be any term's fraction. Of several whole numbers it's the nearest, or the
lower of two that tie. It can be certain when a term isn't, as for 2 pizza crusts in pizza crusts.

### Decimals
The decimal isn't the last fraction or the verdict, so `--terms` and `--within` don't change its
digits. A half rounds away from zero, and a decimal that's all zeros has no minus sign. If the
rounding itself won't settle, as for 2.5 pizza crusts in pizza crusts with `-n 1 -d 0`, you get the
interval that's been proved in its place, and the exit code is 3.

The *ending* is what's printed after the last term. If it gives up with an interval, as for a toast
diagonal in bathtub diagonals, the decimal still follows. If that won't settle either, or the ending
has no bounds, nothing is added. In each case the exit code is still 3.

## Exit codes
| Code | What it means |
|-|-|
| 0 | The question was answered. |
| 1 | An expression or the margin was refused. |
| 2 | An option was refused. |
| 3 | Something didn't settle. |
| 4 | The output couldn't be written. |
| 141 | The program that was reading the output went away. |

## Effort
`--effort` is how much the command may read of each root or pi before it gives up on a step. One
*read* takes in one more piece of that number's own continued fraction.

These easy questions can need more than the default effort. `-e 3000` gets each its first term.
- One that's nested about 90 deep or more, around irrational parts that cancel. The depth depends on
  them. In units of `sqrt(2)`, `(sqrt(3)/sqrt(3))` gets no bounds inside 90 levels of `(... + 1)`,
  and `(pi-pi)` gets none inside 121.
- One with a tiny irrational part, like pi / 10^1000. With that power written out,
  `12 km + pi m / 10^1000` gets no bounds.

Whether a tiny margin is within the default effort can depend on how it's written. With 2,000 zeros
after the point, 12 km in pizza crusts gets a verdict within `0.00...02 pizza crusts`, but
`2 * 0.00...01 pizza crusts` can't be told from zero.

A high `--effort` slows a question that has a stuck term, even if its verdict or its decimal didn't
need more. `"2 pizza crusts" "pizza crusts" -w "1 m"` takes under 0.1 s, or 11 s with `-e 30000`.
`"1/3 pizza crust" "pizza crusts" -n 1 -d 5000` takes a second, or 6 s with `-e 100000`.

## How long it takes
5,000 terms take from 0.05 s, with one square root, to about a second, with two of them and pi.
Giving up takes about 0.1 s for each pi that uses up its effort. The time goes as the square of a
number's length, so one with 10,000 digits can hold up the first term for seconds, and one with
100,000 for many minutes. A margin with 2,000 zeros after the point takes about a second to meet,
and that time goes as the cube of the number of zeros.

Nothing is printed while a decimal is being worked out. 12 km in pizza crusts takes under a second
to 5,000 places, and 5 s to 10,000. With four pis, 10,000 places take about 10 s. A decimal that has
to get past a term with 2,000 digits, in a question with pi, can take a minute. So does
`pi pi -d 10000`, whose first term never settles. Giving up on a half that's 4,000 places down takes
a minute and a half.

Thousands of terms take longer if they're all large, above all in a question with pi. The time goes
roughly as the square of the last fraction's length. It's also a few times longer if the distance
or the unit is a bare `pi`.

| Distance | Unit | Each term after the first | 3,000 terms take |
|-|-|-|-|
| `diagonal(12000, 1) m` | `m` | 24000 | 0.3 s |
| `diagonal(12000, 1) pizza crusts` | `pizza crusts` | 24000 | 8 s |
| `pi * diagonal(12000, 1)` | `pi` | 24000 | 35 s |
| `diagonal(1000000000, 1) pizza crusts` | `pizza crusts` | 2000000000 | 50 s |

## How sure is it?
The proofs cover the arithmetic, for numbers of any size, and the text that `--plain` prints. They
start from the formula that your question was read as, and they don't say that the command finishes.
So reading what you typed, writing the numbers into the usual prose, and getting an answer at all
are only tested.

### What's proved
- Each term that's printed is that term of the answer's continued fraction, so none is ever taken
  back (src/expansion.stet, src/main.stet).
- The command says `exact` only if its last fraction is the answer, and `more` only if it isn't.
- Each fraction is closer to the answer than the one before. Unless it's exact, it's on the other
  side.
- If the command gives up and reports an interval, the answer is in it. The n that's worked out for
  "give or take 10^-n" covers that whole interval (src/report.stet).
- A verdict is within the margin, and no fraction with a smaller denominator is. If it's a whole
  number, it's the nearest, or the lower of two that tie. A term's fraction is never misjudged as
  close enough, or as too far off (src/judge.stet).
- A decimal is the answer, rounded to the places that you asked for, with a half going away from
  zero. No decimal with as many places is nearer. It's only worked out after the ending, so it can't
  change a term or a verdict (src/rounding.stet, src/main.stet).
- If a question has no pi and no endless root, it never runs out of effort on a term, and its terms
  are those that ordinary fraction arithmetic gives.
- A question that divides by zero gets no term. While it's finding terms, the command says "can't
  divide by zero" only if that's so.
- The big integers add, subtract, multiply, divide, compare and take square roots exactly, and are
  read and written digit for digit. No run of digits is refused (src/natural.stet,
  src/integer.stet).
- With `--plain`, the terms, fractions, verdict, interval and decimal are written digit for digit.

**Roots and pi.** The prover has no irrational numbers. So each root or pi has a *window*, the range
that it's been narrowed to so far, and the rules above are proved for every fraction in that window
(src/guess.stet, src/window.stet). It's proved that no window is empty, and that a root is strictly
inside its own (src/source.stet). That the rules then hold for the irrational number itself is
ordinary mathematics, and isn't checked. Pi is taken to be 4/(1 + 1/(3 + 4/(5 + 9/(7 + ...)))).

### What's only tested
The tests in src/examples/ run the command on fixed questions. Those in src/comparisons/ run it on
random ones, with pi, roots and units, and compare it with a slow, separate model (src/model.tests).
`stet test --scripts` runs them all, and `stet prove` checks the proofs.
- What you type is turned into the right formula and margin. That includes decimal points,
  percentages, the order of operations, dimensions, and what's inside `sqrt` and `diagonal`.
- A comma like `1,500` and a dash like `5 ft-7 in` are refused, and others aren't.
- Each unit has the length that the model's own table gives it.
- Pi's continued fraction agrees with Machin's formula for pi.
- The command finishes. It comes to the end of a rational answer, settles the terms that it should,
  gives up on the others within `--effort`, and doesn't crash. No root or pi can spend another's
  effort.
- The terms stop at the first that's close enough, and a bad margin is refused. A verdict comes when
  it should, as it always does if everything is rational. Random typed margins are compared with the
  model, and small ones with a search of every denominator (src/judge.tests).
- A decimal comes when it should, as it always does if everything is rational, and otherwise the
  command gives up on it. The output before it is just what it would be without `--decimals`. Random
  typed questions are asked both ways, and compared with the model.
- There's an interval to report once a term has been printed, and it's narrow.
- The prose has the right mixed numbers, says "more than" and "less than" rightly, and puts each
  number in its place.
- The exit codes are right, and the lines reach the output.
- The command is fast enough. Runs of 3,000 terms, margins with 2,000 zeros, decimals with 10,000
  places, and the longest and deepest questions, are checked against Python's integers under a time
  limit (test/reference.py). So are thousands of large terms with pi (test/large_terms.py).

### What's checked as it runs
The command checks its `require` and `where` lines, such as that a denominator is positive. It also
checks that a common factor leaves no remainder when it's canceled. If a check failed, it would stop
with a panic.
