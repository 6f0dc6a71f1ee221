#!/usr/bin/env python3
"""Checks that thousands of large terms come in seconds, though each takes many digits of pi."""
from common import convergents, run


def check_diagonal(side, count):
    *lines, ending = run("--plain", "-n", str(count),
                         f"diagonal({side}, 1) pizza crusts", "pizza crusts", seconds=40)

    terms = [side] + [2 * side] * (count - 1)
    *_, (p, q) = convergents(terms)
    assert [int(line.split()[0]) for line in lines] == terms
    assert lines[-1].split()[1] == f"{p}/{q}" and ending == "more"


check_diagonal(12000, 3000)
check_diagonal(100, 5000)
