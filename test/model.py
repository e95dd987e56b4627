#!/usr/bin/env python3
"""Compares the built program, $PROGRAM, with a model that lists every code and every day."""
import decimal
import itertools
import math
import os
import random
import re
import string
import subprocess
from collections import Counter
from fractions import Fraction

# The punctuation that can stand anywhere in an alphabet.
MARKS = [char for char in string.punctuation if char not in ",-[]"]


def sounds(chars, groups):
    """Maps each character to all those that sound like it."""
    sound = {char: frozenset(char) for char in chars + "".join(groups)}
    for group in groups:
        linked = frozenset().union(*(sound[char] for char in group))
        sound.update((char, linked) for char in linked)
    return sound


def sound_weights(alphabets, groups):
    """Lists every code, and returns how many there are of each sound."""
    sound = sounds("".join(alphabets), groups)
    codes = itertools.product(*alphabets)
    return list(Counter(tuple(sound[char] for char in code) for code in codes).values())


def resized(pieces, length):
    """Drops random characters from the end of a template, or repeats the last one."""
    random_at = [at for at, piece in enumerate(pieces) if piece in "#?*"]
    kept = [piece for at, piece in enumerate(pieces) if at not in random_at[length:]]
    last = random_at[-1]
    return kept[:last] + [pieces[last]] * (length - len(random_at)) + kept[last:]


def chances_all_differ(weights, most):
    """Returns the chance that n codes all sound different, for each n up to `most`."""
    sets = [1] + [0] * most
    for weight in weights:
        for size in range(most, 0, -1):
            sets[size] += weight * sets[size - 1]
    return [Fraction(math.factorial(n) * sets[n], sum(weights) ** n) for n in range(most + 1)]


def bounds(weights, live):
    """Returns the least and most collision chance and the most retry chance, from the mean of the
    count of pairs that sound alike and the mean of its square."""
    two, three = (sum(Fraction(weight, sum(weights)) ** n for weight in weights) for n in (2, 3))
    pairs = list(itertools.combinations(range(live), 2))
    codes_in_both = Counter(len({*first, *second}) for first in pairs for second in pairs)
    mean = len(pairs) * two
    mean_square = codes_in_both[2] * two + codes_in_both[3] * three + codes_in_both[4] * two**2
    return mean**2 / mean_square, min(mean, 1), (live - 1) * two


def to_places(chance, places, rounding):
    """Returns a percentage. It's first cut in a way that can't change how it's rounded after."""
    context = decimal.Context(50, decimal.ROUND_05UP)
    percent = context.divide(100 * chance.numerator, chance.denominator)
    return percent.quantize(decimal.Decimal(10) ** -places, rounding)


def fixed_text(chance, places):
    percent = to_places(chance, places, decimal.ROUND_HALF_UP)
    step = decimal.Decimal(10) ** -places
    if 0 < chance < 1 and percent in (0, 100):
        return f"under {step:f}%" if percent == 0 else f"over {100 - step:f}%"
    return f"{percent:f}%"


def bound_text(word, bound, as_fraction, places):
    if as_fraction:
        return f"at {word} {bound}" if bound < 1 else "under 1"
    rounding = decimal.ROUND_FLOOR if word == "least" else decimal.ROUND_CEILING
    if places is not None:
        percent = to_places(bound, places, rounding)
        return f"at {word} {percent:f}%" if percent < 100 else f"under {100:.{places}f}%"
    context = decimal.Context(4, rounding)
    percent = context.divide(100 * bound.numerator, bound.denominator)
    return f"at {word} {percent:.{3 - percent.adjusted()}f}%" if percent < 100 else "under 100%"


def check_chance(shown, exact, places):
    if places is not None:
        assert shown == fixed_text(exact, places)
    elif "/" in shown:
        assert shown == f"{exact.numerator}/{exact.denominator}"
    elif shown.startswith("exactly 0 "):
        assert exact == 0
    elif shown.startswith("exactly 1 "):
        assert exact == 1
    elif shown.startswith("over 99.99%"):
        assert Fraction(9999, 10000) < exact < 1
    else:
        word, number = re.match(r"(exactly|about) (\S+)%", shown).groups()
        error = abs(Fraction(number) - 100 * exact)
        assert 0 < exact < 1 and (error == 0) == (word == "exactly")
        assert error <= Fraction(1, 2 * 10 ** len(number.partition(".")[2]))
        one_in = f" (1 in {math.floor(1 / exact + Fraction(1, 2)):,})"
        assert shown.partition("%")[2] == (one_in if exact <= Fraction(1, 10) else "")


def volume_notes(volumes, lifetime):
    """Returns the warning for a job whose codes outlive all the days that it gives."""
    warning = (
        f"Note: codes are live for {lifetime} days, but the volumes cover only {len(volumes)}. "
        "If codes are issued on other days too, the risk may be far higher. "
        "Each volume is one day's: 500x30 is 500 a day for 30 days."
    )
    return [warning] * (len(volumes) < lifetime)


def alphabet_notes(template, alphabet, groups):
    """Returns the notes about the alphabet, which end the report."""
    drawn = string.digits * ("#" in template) + string.ascii_uppercase * ("?" in template)
    outside = [char for char in drawn if char not in alphabet]
    starred = alphabet * ("*" in template)
    marks = [char for char in string.punctuation if char in starred]
    non_ascii = sorted(char for char in starred if not char.isascii())
    sound = sounds(starred, groups)
    cases = [
        capital + small
        for capital, small in zip(string.ascii_uppercase, string.ascii_lowercase)
        if capital in starred and small in starred and small not in sound[capital]
    ]
    notes = [
        ("--alphabet only sets *, so your template can still draw", " ".join(outside)),
        ("this punctuation is drawn as part of the alphabet", " ".join(marks)),
        ("these characters outside ASCII are drawn as part of the alphabet", " ".join(non_ascii)),
        ("these count as different sounds, unless you list them as confusable", ",".join(cases)),
    ]
    return [f"\n\nNote: {lead}: {listed}" for lead, listed in notes if listed]


def check_case(rng, use_bounds, places):
    alphabet = "".join(rng.sample("0159OIBD", rng.randint(3, 5)))
    alphabet += "".join(rng.sample("oibd”Éé", rng.randint(0, 3)))
    alphabet += "".join(rng.sample(MARKS, rng.randint(0, 2))) + rng.choice(["", "", "-"])
    groups = rng.sample(["0O", "1I", "59", "BD", "OQ", "QB", "I7L"], rng.randint(0, 4))
    groups += rng.sample(["oO", "Li", "bd", "dD"], rng.randint(0, 2))
    groups += [rng.choice("0B") + rng.choice(alphabet[2:] + "/-é") + "7"] * rng.randint(0, 1)
    given = list(rng.choice(["*", "**", "****", "#*", "?*", "*#", "?#"]))
    for fixed in rng.sample(["0", "O", "-", "é", " ", "\\#", "\\*", "\\\\"], rng.randint(0, 4)):
        given.insert(rng.randint(0, len(given)), fixed)
    volumes = [rng.randint(0, 3) for _ in range(rng.randint(1, 6))]
    lifetime = rng.randint(1, 4)
    budget = Fraction(1, rng.randint(1, 8))
    arguments = ["-l", str(lifetime), "-a", alphabet]
    arguments += ["-b", f"1/{budget.denominator}", "-c", ",".join(groups)]
    arguments += rng.choice([[], ["--fractions"]]) if places is None else [f"--decimals={places}"]
    arguments += ["--bounds"] * use_bounds
    arguments += ["--", "".join(given), *map(str, volumes)]
    print(arguments)
    result = subprocess.run([os.environ["PROGRAM"], *arguments], capture_output=True, text=True)
    report = result.stdout

    allowed = string.ascii_letters + string.digits + alphabet * ("*" in given)
    strays = [char for char in "".join(groups) if char not in allowed]
    if strays:
        assert result.returncode == 2 and report == "" and f" {strays[0]}," in result.stderr, result
        return

    live = Counter()
    for day, volume in enumerate(volumes, 1):
        for age in range(lifetime):
            live[day + age] += volume
    most = max(live.values())
    riskiest = min(day for day in live if live[day] == most)
    assert report.startswith(f"Riskiest day: day {riskiest}, with {most} live code")

    assert re.findall("Note: codes are live.*", report) == volume_notes(volumes, lifetime), report
    notes = alphabet_notes(given, alphabet, groups)
    assert report.endswith("".join(notes) + "\n")
    assert report.count("alphabet") + report.count("different sounds") == len(notes)

    def weights(template):
        alphabets = {"#": "0123456789", "?": "ABCDEFGHIJKLMNOPQRSTUVWXYZ", "*": alphabet}
        return sound_weights([alphabets.get(piece, piece[-1]) for piece in template], groups)

    def all_differ(template):
        return chances_all_differ(weights(template), most)

    def is_within_budget(template):
        chances = all_differ(template)
        return all(1 - chances[count] <= budget for count in live.values())

    def random_pieces(template):
        return [piece for piece in template if piece in "#?*"]

    def check_row(label, value_of):
        assert re.findall(f"  {label + ':':18}(.*)", report) == list(map(value_of, templates))

    def has_bounds(template):
        return use_bounds and 2 <= most <= len(weights(template))

    def is_open(template):
        if not has_bounds(template):
            return False
        least, highest, _ = bounds(weights(template), most)
        return least <= budget < highest

    can_grow = len(weights(random_pieces(given)[-1:])) > 1
    lengths = itertools.count(1) if can_grow else range(1, len(random_pieces(given)) + 1)
    shortest = next(filter(is_within_budget, (resized(given, n) for n in lengths)), None)
    assert result.returncode == (0 if shortest else 1), result
    assert ("Your template is within" in report) == is_within_budget(given)
    assert ("Your template is over" in report) != is_within_budget(given)

    templates = [given] if shortest in (given, None) else [given, shortest]
    check_row("Template", "".join)
    check_row("Possible codes", lambda template: f"{sum(weights(template)):,}")
    check_row("Distinguishable", lambda template: f"{len(weights(template)):,}")
    assert re.findall(r"Length: +(\d+) characters?, (\d+) random", report) == [
        (str(len(template)), str(len(random_pieces(template)))) for template in templates
    ]
    collisions = re.findall(r"Collision chance: +(.*)", report)
    retries = re.findall(r"Retry chance: +(.*)", report)
    assert len(collisions) == len(retries) == len(templates)
    searched = [resized(given, n + 1) for n in range(len(random_pieces(shortest or given)))]
    open_parts = [is_open(given), any(map(is_open, searched))]
    for template, was_open, collision, retry in zip(templates, open_parts, collisions, retries):
        chances = all_differ(template)
        exact_retry = 1 - chances[most] / chances[max(most - 1, 0)] if chances[most] else 1
        if has_bounds(template) and not was_open:
            limits = bounds(weights(template), most)
            assert limits[0] <= 1 - chances[most] <= limits[1] and exact_retry <= limits[2]
            words = zip(["least", "most", "most"], limits)
            as_fraction = "--fractions" in arguments
            texts = [bound_text(word, limit, as_fraction, places) for word, limit in words]
            assert (collision, retry) == (f"{texts[0]}, {texts[1]}", texts[2])
        else:
            check_chance(collision, 1 - chances[most], places)
            check_chance(retry, exact_retry, places)


for seed in range(250):
    for use_bounds, places in itertools.product([False, True], [None, seed % 13]):
        check_case(random.Random(seed), use_bounds, places)
