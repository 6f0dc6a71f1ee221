# Notes

## Open questions
None so far.

## Rules that must always hold
1. A term that I've been shown is never taken back: it's a term of the true answer.
2. If my distance and unit are rational, I get exactly what ordinary fraction arithmetic gives.
3. Each fraction is closer than the one before, and on the other side of the true answer.
4. The command never hangs on a term. If it gives up, the true answer is in the interval it reports.
5. No number overflows or is rounded, however long it gets.
6. I see the first term at once, and a few thousand within seconds.
