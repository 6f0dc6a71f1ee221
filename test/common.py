"""What the Python scripts share. It has no #! line, so it isn't run as one of them."""
import os
import subprocess
import sys

if hasattr(sys, "set_int_max_str_digits"):
    sys.set_int_max_str_digits(0)


def run(*arguments, exit_code=0, seconds=30):
    """Returns the lines that the built program prints, which it has to do in time."""
    command = [os.environ["PROGRAM"], *arguments]
    done = subprocess.run(command, capture_output=True, text=True, timeout=seconds)
    assert done.returncode == exit_code, (done.returncode, done.stderr[:200])
    return done.stdout.splitlines()


def convergents(terms):
    """Yields each term's fraction, as its numerator and denominator."""
    p, q, last_p, last_q = 1, 0, 0, 1
    for term in terms:
        p, q, last_p, last_q = term * p + last_p, term * q + last_q, p, q
        yield p, q
