#!/usr/bin/env python3
"""Checks that thousands of large terms come in seconds, though each takes many digits of pi."""
import os
import subprocess
import sys

if hasattr(sys, "set_int_max_str_digits"):
    sys.set_int_max_str_digits(0)


def check_diagonal(side, count):
    command = [os.environ["PROGRAM"], "--plain", "-n", str(count),
               f"diagonal({side}, 1) pizza crusts", "pizza crusts"]
    done = subprocess.run(command, capture_output=True, text=True, timeout=40, check=True)
    *lines, ending = done.stdout.splitlines()

    terms = [side] + [2 * side] * (count - 1)
    p, q, last_p, last_q = 1, 0, 0, 1
    for term in terms:
        p, q, last_p, last_q = term * p + last_p, term * q + last_q, p, q

    assert [int(line.split()[0]) for line in lines] == terms
    assert lines[-1].split()[1] == f"{p}/{q}" and ending == "more"


check_diagonal(12000, 3000)
check_diagonal(100, 5000)
