#!/usr/bin/env python3
"""Compares the built program, $PROGRAM, with a model that lists every code and every day.

The parts come in turn: a job, the model of its odds, the words that it should get, and the checks.
"""
import decimal
import itertools
import math
import os
import random
import re
import string
import subprocess
from collections import Counter
from dataclasses import dataclass
from fractions import Fraction

# The punctuation that can stand anywhere in an alphabet.
MARKS = [char for char in string.punctuation if char not in ",-[]"]


@dataclass
class Job:
    template: list  # its pieces, each of which is one character of a code
    alphabet: str
    groups: list
    volumes: list
    lifetime: int
    budget: Fraction
    use_bounds: bool
    as_fraction: bool
    places: object  # the number of decimal places, or None


def draw_job(rng, use_bounds, places):
    alphabet = "".join(rng.sample("0159OIBD", rng.randint(3, 5)))
    alphabet += "".join(rng.sample("oibd”Éé", rng.randint(0, 3)))
    alphabet += "".join(rng.sample(MARKS, rng.randint(0, 2))) + rng.choice(["", "", "-"])
    groups = rng.sample(["0O", "1I", "59", "BD", "OQ", "QB", "I7L"], rng.randint(0, 4))
    groups += rng.sample(["oO", "Li", "bd", "dD"], rng.randint(0, 2))
    groups += [rng.choice("0B") + rng.choice(alphabet[2:] + "/-é") + "7"] * rng.randint(0, 1)
    template = list(rng.choice(["*", "**", "****", "#*", "?*", "*#", "?#"]))
    for fixed in rng.sample(["0", "O", "-", "é", " ", "\\#", "\\*", "\\\\"], rng.randint(0, 4)):
        template.insert(rng.randint(0, len(template)), fixed)
    volumes = [rng.randint(0, 3) for _ in range(rng.randint(1, 6))]
    lifetime = rng.randint(1, 4)
    budget = Fraction(1, rng.randint(1, 8))
    as_fraction = places is None and rng.choice([False, True])
    return Job(
        template, alphabet, groups, volumes, lifetime, budget, use_bounds, as_fraction, places
    )


def run(job):
    arguments = ["-l", str(job.lifetime), "-a", job.alphabet]
    arguments += ["-b", f"1/{job.budget.denominator}", "-c", ",".join(job.groups)]
    arguments += ["--fractions"] * job.as_fraction
    arguments += [f"--decimals={job.places}"] * (job.places is not None)
    arguments += ["--bounds"] * job.use_bounds
    arguments += ["--", "".join(job.template), *map(str, job.volumes)]
    print(arguments)
    return subprocess.run([os.environ["PROGRAM"], *arguments], capture_output=True, text=True)


# The model, which knows nothing of the program or of its report.


def stray_confusables(job):
    """Returns the characters that the job's groups have, but may not."""
    allowed = string.ascii_letters + string.digits + job.alphabet * ("*" in job.template)
    return [char for char in "".join(job.groups) if char not in allowed]


def sounds(chars, groups):
    """Maps each character to all those that sound like it."""
    sound = {char: frozenset(char) for char in chars + "".join(groups)}
    for group in groups:
        linked = frozenset().union(*(sound[char] for char in group))
        sound.update((char, linked) for char in linked)
    return sound


def sound_weights(alphabets, groups):
    """Lists every code, and returns how many there are of each sound."""
    sound = sounds("".join(alphabets), groups)
    codes = itertools.product(*alphabets)
    return list(Counter(tuple(sound[char] for char in code) for code in codes).values())


def random_pieces(pieces):
    return [piece for piece in pieces if piece in "#?*"]


def resized(pieces, length):
    """Drops random characters from the end of a template, or repeats the last one."""
    random_at = [at for at, piece in enumerate(pieces) if piece in "#?*"]
    kept = [piece for at, piece in enumerate(pieces) if at not in random_at[length:]]
    last = random_at[-1]
    return kept[:last] + [pieces[last]] * (length - len(random_at)) + kept[last:]


def chances_all_differ(weights, most):
    """Returns the chance that n codes all sound different, for each n up to `most`."""
    sets = [1] + [0] * most
    for weight in weights:
        for size in range(most, 0, -1):
            sets[size] += weight * sets[size - 1]
    return [Fraction(math.factorial(n) * sets[n], sum(weights) ** n) for n in range(most + 1)]


def bounds(weights, live):
    """Returns the least and most collision chance and the most retry chance, from the mean of the
    count of pairs that sound alike and the mean of its square."""
    two, three = (sum(Fraction(weight, sum(weights)) ** n for weight in weights) for n in (2, 3))
    pairs = list(itertools.combinations(range(live), 2))
    codes_in_both = Counter(len({*first, *second}) for first in pairs for second in pairs)
    mean = len(pairs) * two
    mean_square = codes_in_both[2] * two + codes_in_both[3] * three + codes_in_both[4] * two**2
    return mean**2 / mean_square, min(mean, 1), (live - 1) * two


class Model:
    """Works out a job's answers, for its own template or for any other."""

    def __init__(self, job):
        self.job = job
        self.live = Counter()
        for day, volume in enumerate(job.volumes, 1):
            for age in range(job.lifetime):
                self.live[day + age] += volume
        self.most = max(self.live.values())
        self.riskiest_day = min(day for day in self.live if self.live[day] == self.most)

    def weights(self, template):
        alphabets = {"#": string.digits, "?": string.ascii_uppercase, "*": self.job.alphabet}
        choices = [alphabets.get(piece, piece[-1]) for piece in template]
        return sound_weights(choices, self.job.groups)

    def odds(self, template):
        """Returns the collision chance and the retry chance on the riskiest day."""
        chances = chances_all_differ(self.weights(template), self.most)
        all_differ, until_last = chances[self.most], chances[max(self.most - 1, 0)]
        return 1 - all_differ, (1 - all_differ / until_last if all_differ else 1)

    def is_within_budget(self, template):
        chances = chances_all_differ(self.weights(template), self.most)
        return all(1 - chances[count] <= self.job.budget for count in self.live.values())

    def shortest(self):
        """Returns the job's template at the first length that's within the budget, or None."""
        given = self.job.template
        can_grow = len(self.weights(random_pieces(given)[-1:])) > 1
        lengths = itertools.count(1) if can_grow else range(1, len(random_pieces(given)) + 1)
        return next(filter(self.is_within_budget, (resized(given, n) for n in lengths)), None)

    def limits(self, template):
        """Returns the template's bounds, or None if it gets none."""
        if not self.job.use_bounds:
            return None
        weights = self.weights(template)
        return bounds(weights, self.most) if 2 <= self.most <= len(weights) else None

    def is_open(self, template):
        """Whether the budget falls between the template's bounds."""
        limits = self.limits(template)
        return limits is not None and limits[0] <= self.job.budget < limits[1]

    def is_search_open(self, shortest):
        """Whether any length up to the shortest is open."""
        lengths = range(1, len(random_pieces(shortest)) + 1)
        return any(self.is_open(resized(self.job.template, n)) for n in lengths)


# The words that a report should have.


def to_places(chance, places, rounding):
    """Returns a percentage. It's first cut in a way that can't change how it's rounded after."""
    context = decimal.Context(50, decimal.ROUND_05UP)
    percent = context.divide(100 * chance.numerator, chance.denominator)
    return percent.quantize(decimal.Decimal(10) ** -places, rounding)


def fixed_text(chance, places):
    percent = to_places(chance, places, decimal.ROUND_HALF_UP)
    step = decimal.Decimal(10) ** -places
    if 0 < chance < 1 and percent in (0, 100):
        return f"under {step:f}%" if percent == 0 else f"over {100 - step:f}%"
    return f"{percent:f}%"


def bound_text(word, bound, as_fraction, places):
    if as_fraction:
        return f"at {word} {bound}" if bound < 1 else "under 1"
    rounding = decimal.ROUND_FLOOR if word == "least" else decimal.ROUND_CEILING
    if places is not None:
        percent = to_places(bound, places, rounding)
        return f"at {word} {percent:f}%" if percent < 100 else f"under {100:.{places}f}%"
    context = decimal.Context(4, rounding)
    percent = context.divide(100 * bound.numerator, bound.denominator)
    return f"at {word} {percent:.{3 - percent.adjusted()}f}%" if percent < 100 else "under 100%"


def volume_notes(volumes, lifetime):
    """Returns the warning for a job whose codes outlive all the days that it gives."""
    warning = (
        f"Note: codes are live for {lifetime} days, but the volumes cover only {len(volumes)}. "
        "If codes are issued on other days too, the risk may be far higher. "
        "Each volume is one day's: 500x30 is 500 a day for 30 days."
    )
    return [warning] * (len(volumes) < lifetime)


def alphabet_notes(template, alphabet, groups):
    """Returns the notes about the alphabet, which end the report."""
    drawn = string.digits * ("#" in template) + string.ascii_uppercase * ("?" in template)
    outside = [char for char in drawn if char not in alphabet]
    starred = alphabet * ("*" in template)
    marks = [char for char in string.punctuation if char in starred]
    non_ascii = sorted(char for char in starred if not char.isascii())
    sound = sounds(starred, groups)
    cases = [
        capital + small
        for capital, small in zip(string.ascii_uppercase, string.ascii_lowercase)
        if capital in starred and small in starred and small not in sound[capital]
    ]
    notes = [
        ("--alphabet only sets *, so your template can still draw", " ".join(outside)),
        ("this punctuation is drawn as part of the alphabet", " ".join(marks)),
        ("these characters outside ASCII are drawn as part of the alphabet", " ".join(non_ascii)),
        ("these count as different sounds, unless you list them as confusable", ",".join(cases)),
    ]
    return [f"\n\nNote: {lead}: {listed}" for lead, listed in notes if listed]


# The checks, which compare a report with the model.


def check_chance(shown, exact, places):
    if places is not None:
        assert shown == fixed_text(exact, places)
    elif "/" in shown:
        assert shown == f"{exact.numerator}/{exact.denominator}"
    elif shown.startswith("exactly 0 "):
        assert exact == 0
    elif shown.startswith("exactly 1 "):
        assert exact == 1
    elif shown.startswith("over 99.99%"):
        assert Fraction(9999, 10000) < exact < 1
    else:
        word, number = re.match(r"(exactly|about) (\S+)%", shown).groups()
        error = abs(Fraction(number) - 100 * exact)
        assert 0 < exact < 1 and (error == 0) == (word == "exactly")
        assert error <= Fraction(1, 2 * 10 ** len(number.partition(".")[2]))
        one_in = f" (1 in {math.floor(1 / exact + Fraction(1, 2)):,})"
        assert shown.partition("%")[2] == (one_in if exact <= Fraction(1, 10) else "")


def check_notes(report, job):
    warnings = re.findall("Note: codes are live.*", report)
    assert warnings == volume_notes(job.volumes, job.lifetime), report
    notes = alphabet_notes(job.template, job.alphabet, job.groups)
    assert report.endswith("".join(notes) + "\n")
    assert report.count("alphabet") + report.count("different sounds") == len(notes)


def rows(report, label):
    """Returns the value of that row, for each template in the report."""
    return re.findall(f"  {label + ':':18}(.*)", report)


def check_counts(report, model, templates):
    weights = [model.weights(template) for template in templates]
    assert rows(report, "Template") == ["".join(template) for template in templates]
    assert rows(report, "Possible codes") == [f"{sum(each):,}" for each in weights]
    assert rows(report, "Distinguishable") == [f"{len(each):,}" for each in weights]
    assert re.findall(r"Length: +(\d+) characters?, (\d+) random", report) == [
        (str(len(template)), str(len(random_pieces(template)))) for template in templates
    ]


def check_odds(collision, retry, model, template, was_open):
    """A part that the bounds left open has to show its exact odds."""
    job = model.job
    exact_collision, exact_retry = model.odds(template)
    limits = model.limits(template)
    if limits and not was_open:
        assert limits[0] <= exact_collision <= limits[1] and exact_retry <= limits[2]
        words = zip(["least", "most", "most"], limits)
        texts = [bound_text(word, limit, job.as_fraction, job.places) for word, limit in words]
        assert (collision, retry) == (f"{texts[0]}, {texts[1]}", texts[2])
    else:
        check_chance(collision, exact_collision, job.places)
        check_chance(retry, exact_retry, job.places)


def check_result(result, job):
    report = result.stdout
    strays = stray_confusables(job)
    if strays:
        assert result.returncode == 2 and report == "" and f" {strays[0]}," in result.stderr, result
        return

    model = Model(job)
    given, shortest = job.template, model.shortest()
    assert result.returncode == (0 if shortest else 1), result
    assert report.startswith(f"Riskiest day: day {model.riskiest_day}, with {model.most} live code")
    assert ("Your template is within" in report) == model.is_within_budget(given)
    assert ("Your template is over" in report) != model.is_within_budget(given)
    check_notes(report, job)

    templates = [given] if shortest in (given, None) else [given, shortest]
    check_counts(report, model, templates)

    collisions, retries = rows(report, "Collision chance"), rows(report, "Retry chance")
    assert len(collisions) == len(retries) == len(templates)
    check_odds(collisions[0], retries[0], model, given, model.is_open(given))
    if len(templates) == 2:
        check_odds(collisions[1], retries[1], model, shortest, model.is_search_open(shortest))


for seed in range(250):
    for use_bounds, places in itertools.product([False, True], [None, seed % 13]):
        drawn_job = draw_job(random.Random(seed), use_bounds, places)
        check_result(run(drawn_job), drawn_job)
