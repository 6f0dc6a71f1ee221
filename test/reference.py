#!/usr/bin/env python3
"""Runs the built program at full size, and checks all that it prints by Python's own arithmetic."""
import re
from fractions import Fraction
from math import isqrt

from common import convergents, run

TERMS = 3000
SCALE = 10**10100  # A term uses up about one digit, and a decimal may have 10,000 places.


def sqrt(n):
    return Fraction(isqrt(n * SCALE**2), SCALE)


def arccot(x):
    total, power, k = 0, SCALE // x, 0
    while power:
        total += (-1) ** k * (power // (2 * k + 1))
        power, k = power // x**2, k + 1
    return Fraction(total, SCALE)


def expected_lines(value):
    top, bottom = value.numerator, value.denominator
    terms = []
    while bottom and len(terms) < TERMS:
        terms.append(top // bottom)
        top, bottom = bottom, top % bottom

    for term, (p, q) in zip(terms, convergents(terms)):
        yield f"{term} {p}/{q}"
    yield "more" if bottom else "exact"


def check_terms(distance, unit, value):
    lines = run("--plain", "--terms", str(TERMS), distance, unit)
    assert lines == list(expected_lines(value)), distance[:80]


def check_unsettled(distance, unit, value):
    word, low, high = run("--plain", distance, unit, exit_code=3)[-1].split()
    places = re.search(r"give or take 10\^-(\d+)", run(distance, unit, exit_code=3)[-1])[1]
    margin = Fraction(1, 10 ** int(places))
    assert word == "between" and int(places) > 300
    assert value - margin < Fraction(low) < value < Fraction(high) < value + margin


def check_verdict(distance, unit, margin, value, reach):
    *terms, ending = run("--plain", "--within", margin, "--", distance, unit)
    assert terms == list(expected_lines(value))[:len(terms)], margin[:80]
    assert all(abs(Fraction(line.split()[1]) - value) > reach for line in terms[-2:-1])
    assert abs(Fraction(terms[-1].split()[1]) - value) <= reach

    verdict = Fraction(ending.split()[1])
    p, q = verdict.numerator, verdict.denominator
    assert ending == f"within {p}/{q}" and abs(verdict - value) <= reach

    # Of the fractions with a smaller denominator, these are the nearest to it on each side.
    below = pow(p, -1, q)
    assert Fraction((p * below - 1) // q, below) < value - reach
    assert Fraction((p * (q - below) + 1) // q, q - below) > value + reach


def check_decimal(places, value, *question):
    *lines, last = run("--plain", "--decimals", str(places), *question)
    assert lines == run("--plain", *question), question

    whole, part = re.fullmatch(r"decimal (-?[1-9]\d*)\.(\d+)", last).groups()
    assert len(part) == places
    assert abs(int(whole + part) - value * 10**places) < Fraction(1, 2), question


bathtub = sqrt(170**2 + 70**2) / 100
pizza = (16 * arccot(5) - 4 * arccot(239)) * Fraction("0.3048")

check_terms("12 km", "bathtub diagonals", 12000 / bathtub)
check_terms("diagonal(3 km, 7 km) - sqrt(3) m", "bathtub diagonals",
            (1000 * sqrt(58) - sqrt(3)) / bathtub)
check_terms("-40 bathtub diagonals", "pizza crusts", -40 * bathtub / pizza)
check_terms("sqrt(2) * sqrt(2) + sqrt(3)", "sqrt(5)", (2 + sqrt(3)) / sqrt(5))

# Long numbers, and an expression that's nearly as long as an argument can be.
check_terms(f"{7**1500} m", f"{3**2000} m", Fraction(7**1500, 3**2000))
check_terms(f"sqrt({7**501})", "3", sqrt(7**501) / 3)
check_terms("+".join(["1km"] * 30000), "giraffes", 30_000_000 / Fraction("5.5"))

# The tallest tree that fits in an argument: nested to the limit, with a long sum at every level.
tallest = "mi"
for _ in range(199):
    tallest = "(" + tallest + "*1" * 127 + "/1" + "+0m" * 127 + " -0m)"
check_terms(tallest, "giraffes", Fraction("1609.344") / Fraction("5.5"))

check_unsettled("bathtub diagonal", "bathtub diagonal", 1)
check_unsettled("12 km * pi / pi", "giraffes", Fraction(24000, 11))

# It gives up in good time when only two of a question's many endless inputs are being read.
assert run("--plain", "1/(pi - pi)" + " + pi" * 1000, "1", exit_code=3) == ["unbounded"]

# Margins with 2,000 zeros after the point, at the default effort.
tiny = "0." + "0" * 2000 + "1"
crusts, speck = 12000 / pizza, Fraction(tiny)
check_verdict("12 km", "pizza crusts", f"{tiny} m", crusts, speck / pizza)
check_verdict("12 km", "-pizza crust", f"{tiny}%", -crusts, crusts * speck / 100)
check_verdict("-12 km", "pizza crusts", f"{tiny} bathtub diagonals",
              -crusts, speck * bathtub / pizza)
check_verdict(f"{7**1500}", f"{3**2500}", tiny, Fraction(7**1500, 3**2500), speck / 3**2500)
check_verdict(f"{7**1500} / {3**2500}", "1", tiny, Fraction(7**1500, 3**2500), speck)

# The verdict is part of the way through a term with 2,000 digits, and then one with 600.
check_verdict(f"1 + 3 * {tiny}", "1", tiny, 1 + 3 * speck, speck)
check_verdict(f"sqrt({10**1200 + 1})", "1", f"1 / {10**601}",
              sqrt(10**1200 + 1), Fraction(1, 10**601))

# It gives up in good time on a margin that won't settle, however many endless inputs it has.
assert run("--plain", "-w", "1/(pi - pi)" + " + pi" * 1000, "2", "1", exit_code=3) == [
    "2 2/1", "between 2/1 2/1"]

# Thousands of places at the default effort, even if a term is stuck.
check_decimal(5000, crusts, "12 km", "pizza crusts")
check_decimal(10000, -12000 / bathtub, "--", "-12 km", "bathtub diagonals")
check_decimal(10000, Fraction(7**3000, 3**4000), "-n", "1", f"{7**3000}", f"{3**4000}")
check_decimal(3000, Fraction(24000, 11), "-n", "1", "12 km * pi / pi")

# It gives up in good time on a half that's 800 places down, and beyond a term that's as long.
half = "1.3" + "7" * 799 + "5"
*_, last = run("--plain", "-n", "1", "-d", "800", f"{half} * pi", "pi", exit_code=3)
word, low, high = last.split()
assert word == "between" and Fraction(low) < Fraction(half) < Fraction(high)

# README.md gives the depths from which the default effort isn't enough, and a tiny part.
for core, depth, term in [("(pi-pi)", 121, 85), ("(sqrt(3)/sqrt(3))", 90, 64)]:
    shallower = "(" * (depth - 1) + core + " + 1)" * (depth - 1)
    question = ["--plain", f"({shallower} + 1)", "sqrt(2)"]
    assert run("--plain", shallower, "sqrt(2)")[-1] == "more"
    assert run(*question, exit_code=3) == ["unbounded"]
    assert run("-e", "3000", *question)[0] == f"{term} {term}/1"

question = ["--plain", "-n", "1", f"12 km + pi m / {10**1000}"]
assert run(*question, exit_code=3) == ["unbounded"]
assert run("-e", "3000", *question) == ["2181 2181/1", "more"]
