#!/usr/bin/env python3
"""Compares the built program, $PROGRAM, with a model that lists every code and every day."""
import itertools
import math
import os
import random
import re
import subprocess
from collections import Counter
from fractions import Fraction


def sound_weights(alphabets, groups):
    """Lists every code, and returns how many there are of each sound."""
    sound = {char: group[0] for group in groups for char in group}
    codes = itertools.product(*alphabets)
    return list(Counter(tuple(sound.get(char, char) for char in code) for code in codes).values())


def chances_all_differ(weights, most):
    """Returns the chance that n codes all sound different, for each n up to `most`."""
    sets = [1] + [0] * most
    for weight in weights:
        for size in range(most, 0, -1):
            sets[size] += weight * sets[size - 1]
    return [Fraction(math.factorial(n) * sets[n], sum(weights) ** n) for n in range(most + 1)]


def check_chance(shown, exact):
    if "/" in shown:
        assert shown == f"{exact.numerator}/{exact.denominator}"
    elif shown.startswith("exactly 0 "):
        assert exact == 0
    elif shown.startswith("exactly 1 "):
        assert exact == 1
    elif shown.startswith("over 99.99%"):
        assert Fraction(9999, 10000) < exact < 1
    else:
        word, number = re.match(r"(exactly|about) (\S+)%", shown).groups()
        error = abs(Fraction(number) - 100 * exact)
        assert 0 < exact < 1 and (error == 0) == (word == "exactly")
        assert error <= Fraction(1, 2 * 10 ** len(number.partition(".")[2]))


def check_case(rng):
    alphabet = "".join(rng.sample("0159OIBD", rng.randint(3, 5)))
    groups = rng.sample(["0O", "1I", "59", "BD"], rng.randint(0, 4))
    wildcards = rng.choice(["*", "**", "****", "#*", "?*", "*#"])
    volumes = [rng.randint(0, 3) for _ in range(rng.randint(1, 6))]
    lifetime = rng.randint(1, 4)
    budget = Fraction(1, rng.randint(1, 8))
    arguments = ["B0-" + wildcards, *map(str, volumes), "-l", str(lifetime), "-a", alphabet]
    arguments += ["-b", f"1/{budget.denominator}", "-c", ",".join(groups)]
    arguments += rng.choice([[], ["--fractions"]])
    print(arguments)
    report = subprocess.check_output([os.environ["PROGRAM"], *arguments], text=True)

    live = Counter()
    for day, volume in enumerate(volumes, 1):
        for age in range(lifetime):
            live[day + age] += volume
    most = max(live.values())
    riskiest = min(day for day in live if live[day] == most)
    assert report.startswith(f"Riskiest day: day {riskiest}, with {most} live code")

    def all_differ(template):
        alphabets = {"#": "0123456789", "?": "ABCDEFGHIJKLMNOPQRSTUVWXYZ", "*": alphabet}
        places = [alphabets.get(char, char) for char in "B0-" + template]
        return chances_all_differ(sound_weights(places, groups), most)

    def is_within_budget(template):
        chances = all_differ(template)
        return all(1 - chances[count] <= budget for count in live.values())

    resized = ((wildcards + wildcards[-1] * n)[:n] for n in itertools.count(1))
    shortest = next(filter(is_within_budget, resized))
    assert ("Your template is within" in report) == is_within_budget(wildcards)

    templates = [wildcards] if shortest == wildcards else [wildcards, shortest]
    assert re.findall(r"Template: +B0-(.*)", report) == templates
    collisions = re.findall(r"Collision chance: +(.*)", report)
    retries = re.findall(r"Retry chance: +(.*)", report)
    assert len(collisions) == len(retries) == len(templates)
    for template, collision, retry in zip(templates, collisions, retries):
        chances = all_differ(template)
        check_chance(collision, 1 - chances[most])
        check_chance(retry, 1 - chances[most] / chances[max(most - 1, 0)] if chances[most] else 1)


for seed in range(200):
    check_case(random.Random(seed))
