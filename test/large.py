#!/usr/bin/env python3
"""Runs large inputs through the built program, $PROGRAM."""
import math
import os
import re
import subprocess
import sys
from fractions import Fraction

if hasattr(sys, "set_int_max_str_digits"):
    sys.set_int_max_str_digits(0)


def run(exit_code, *arguments, timeout=None, error_has=""):
    command = [os.environ["PROGRAM"], *arguments]
    result = subprocess.run(command, capture_output=True, text=True, timeout=timeout)
    assert result.returncode == exit_code and error_has in result.stderr, result
    return result.stdout


def collision_chances(report):
    return [Fraction(text) for text in re.findall(r"Collision chance: (.*)", report)]


# With no confusable characters, this is the birthday problem.
report = run(0, "BK-********", "500x30", "-l", "30", "-b", "0.1%", "--fractions")
chance = 1 - Fraction(math.perm(36**8, 15000), 36 ** (8 * 15000))
assert collision_chances(report) == [chance]

# The same chance, to the most decimal places.
report = run(0, "BK-********", "500x30", "-l", "30", "-b", "0.1%", "--decimals", "12")
assert f"Collision chance: 0.{math.floor(chance * 10**14 + Fraction(1, 2)):012}%\n" in report

# With 0 and O confused in one place, a sound has one code or two.
report = run(0, "*######", "1000", "-l", "1", "-b", "2%", "-c", "0O", "--fractions")
sets = sum(math.comb(10**6, k) * 2**k * math.comb(34 * 10**6, 1000 - k) for k in range(1001))
assert collision_chances(report) == [1 - Fraction(math.factorial(1000) * sets, (36 * 10**6) ** 1000)]

# The most codes with confusable characters that are sure of a recommendation, at the longest length.
# Collisions are so rare there that taking the pairs to be independent is right to four digits.
report = run(0, "******", "4000", "-l", "1", "-b", "0.000001%", "-c", "0O,1I,MN,FS,BDPTV")
chance = math.comb(4000, 2) * ((23 + 4 * 2**2 + 5**2) / 36**2) ** 12
assert "Length:           12 characters" in report
assert f"Collision chance: about {100 * chance:.10f}%" in report

# The most days, with the busiest one last.
with open("days", "w") as days:
    days.write("3\n" * 999_999 + "4\n")
report = run(0, "****", "-f", "days", "-l", "30", "-b", "1%")
assert report.startswith("Riskiest day: day 1,000,000, with 91 live codes\n")

# The largest file, and one more byte.
with open("days", "w") as days:
    days.write(f"{3:98}\r\n" * 999_999 + f"{4:98}\r\n")
assert run(0, "****", "-f", "days", "-l", "30", "-b", "1%") == report
with open("days", "a") as days:
    days.write("\n")
assert run(3, "****", "-f", "days", "-l", "30", "-b", "1%") == ""

# The most lines, with two columns in the last.
with open("days", "w") as days:
    days.write("3" + "\r" * 99_999_996 + "1 4")
assert run(2, "****", "-f", "days", "-l", "30", "-b", "1%", error_has="line 99999997 ") == ""

# The most live codes. Their collision is certain, and the search for a length is refused.
report = run(3, "****", "1000000000000x1000000", "-l", "1000000", "-b", "1%")
assert "with 1,000,000,000,000,000,000 live codes" in report
assert "Collision chance: exactly 1 (certain)" in report
assert "The shortest length is too large a job" in report


def run_bounds(exit_code, *arguments):
    """Bounds take about a second at most. This allows for a slow machine."""
    return run(exit_code, *arguments, "--bounds", timeout=10)


# Bounds for the most live codes and 100 random characters. The alphabet is about as large as an
# argument can be, and its sounds have 200 different weights.
most = ["1000000000000x1000000", "-l", "1000000"]
letters = "".join(map(chr, [*range(0x4E00, 0x9FA0), *range(0xAC00, 0xD7A0)]))
groups = [letters[math.comb(size, 2) :][:size] for size in range(2, 201)]
squares = len(letters) + sum(len(group) ** 2 - len(group) for group in groups)
mean = math.comb(10**18, 2) * Fraction(squares, len(letters) ** 2) ** 100
options = ["-a", letters, "-c", ",".join(groups), "--fractions"]
report = run_bounds(0, "*" * 100, *most, "-b", f"{mean}", *options)
assert "Your template is within" in report and f", at most {mean}\n" in report
assert "That's also the shortest length" in report
assert report.endswith(f" drawn as part of the alphabet: {' '.join(letters)}\n")

# A hair less leaves both parts open, and they're refused as quickly.
report = run_bounds(3, "*" * 100, *most, "-b", f"{mean - mean**3}", *options)
assert "The bounds can't tell" in report and "Length:           101 characters" in report

# Bounds answer for far longer templates too, as exact work does.
report = run_bounds(0, "#" * 5000, "2", "-l", "1", "-b", f"1/{10**4000}", "--fractions")
assert f"at least 1/{10**5000}, at most 1/{10**5000}\n" in report
assert f"at least 1/{10**4000}, at most 1/{10**4000}\n" in report
report = run_bounds(0, "#" * 5000, "2", "-l", "1", "-b", f"1/{10**4000}", "--decimals", "12")
assert report.count("at least 0.000000000000%, at most 0.000000000001%\n") == 2


def check_endless(piece):
    """Volumes that never end have to be refused, long before they fill the memory."""
    command = [os.environ["PROGRAM"], "****", "-f", "-", "-l", "30", "-b", "1%"]
    program = subprocess.Popen(command, stdin=subprocess.PIPE, stderr=subprocess.PIPE, bufsize=0)
    try:
        for _ in range(200):
            program.stdin.write(piece * (1_000_000 // len(piece)))
    except BrokenPipeError:
        assert program.wait() == 3 and b"too large for exact work" in program.stderr.read()
    else:
        program.kill()
        raise AssertionError(f"it's still reading {piece} after 200 MB")


for piece in [b"500\n", b"\n", b"0", b"\0"]:
    check_endless(piece)
