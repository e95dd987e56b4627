#!/usr/bin/env python3
"""Checks that the built program, $PROGRAM, needs little memory for long arguments."""
import os
import subprocess


def check(exit_code, template, alphabet, groups):
    arguments = [template, "2", "-l", "1", "-b", "1%", "-a", alphabet, "-c", groups]
    program = subprocess.Popen([os.environ["PROGRAM"], *arguments], stdout=subprocess.DEVNULL)
    _, status, usage = os.wait4(program.pid, 0)
    sizes = f"template {len(template)}, alphabet {len(alphabet)}, groups {len(groups)}"
    assert os.waitstatus_to_exitcode(status) == exit_code, sizes
    assert usage.ru_maxrss < 50 * 1024, f"{usage.ru_maxrss // 1024} MB for {sizes}"


letters = "".join(chr(0x4E00 + at) for at in range(10_000))
pairs = ",".join(letters[at : at + 2] for at in range(0, len(letters), 2))

# Memory mustn't grow with the product of any two arguments. Only the longest template is too large.
templates = [(0, "*"), (0, "X" * 20_000 + "*"), (0, "#?*" * 300), (3, "*" * 20_000)]
for exit_code, template in templates:
    for groups in ["", pairs]:
        check(exit_code, template, letters, groups)
