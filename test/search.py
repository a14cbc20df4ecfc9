#!/usr/bin/env python3
"""Searches random surveys with the built program, and compares its reports with model.py."""
import collections
import csv
import itertools
import math
import random
import re

import model
from program import Survey, questions, rounds_to

NAMES = ["age", "language, at home", 'the "form"', "-income", "région", "a;b"]
SURVEYS = 200


def random_responses(rng, question_count):
    """Returns responses in which some sets of questions depend on each other. Some tiles may be empty."""
    most = [1, 2, 2, 2, 3, 4] if question_count < 5 else [1, 2, 2, 2]
    cells = list(itertools.product(*(rng.sample(["", "no", "so-so", "yes"], rng.choice(most)) for _ in range(question_count))))
    weights = dict.fromkeys(cells, 1.0)
    for _ in range(rng.randint(0, 5)):
        group = rng.sample(range(question_count), rng.randint(1, min(4, question_count)))
        spread = rng.choice([0.1, 0.5, 1])
        factors = collections.defaultdict(lambda: math.exp(rng.gauss(0, spread)))
        for cell in cells:
            weights[cell] *= factors[model.part(cell, group)]
    return rng.choices(cells, weights.values(), k=rng.choice([30, 150, 1000, 8000]))


def responses_with_few_skips(rng, question_count):
    """In each question a few people may skip, or give a rare answer. "answered" is then only an answer."""
    responses = [list(row) for row in random_responses(rng, question_count)]
    for question in range(question_count):
        for row in responses:
            row[question] = row[question] or "answered"
        for answer in rng.choice([[], [""], [""], ["", "zero"]]):
            for row in rng.sample(responses, rng.choice([1, 3, 25])):
                row[question] = answer
    return responses


def written(names):
    return ",".join('"' + name.replace('"', '""') + '"' if "," in name or '"' in name else name for name in names)


def check_report(report, entries, names):
    lines = iter(report.splitlines())
    if not entries:
        assert next(lines) == "Nothing to test."
    for outcome, group, numbers, example in entries:
        start = f"{outcome}: {written(model.part(names, group))}"
        if numbers is None:
            assert next(lines) == start, (report, entries)
            continue
        gain, df, p = numbers
        shown = re.fullmatch(rf"{re.escape(start)} \(gain (\S+), df {df}, p (?:< 0\.0001|= (\S+))\)", next(lines))
        assert shown and rounds_to(shown[1], gain), (report, entries)
        assert shown[2] is None if p < 0.0001 else rounds_to(shown[2], p, places=4), (report, entries)
        if example:
            answers, count, expected = example
            place = ", ".join(f"{names[at]}: {answer or '(skipped)'}" for at, answer in zip(group, answers))
            start = f"  {place} — {count:,} response{'' if count == 1 else 's'}, "
            shown = re.fullmatch(rf"{re.escape(start)}(\S+) expected", next(lines))
            assert shown and rounds_to(shown[1], expected), (report, entries)
    assert next(lines, None) is None, (report, entries)


def check_accepting(survey, options, report):
    """Gives each finding to --accept as the report writes it."""
    found = [f"--accept={text}" for text in re.findall(r"^Found: (.*) \(gain", report, re.M)]
    rest = re.sub(r"^Found: .*\n.*\n", "", report, flags=re.M)
    assert survey.run(options + found + ["--find"]) == (rest or "Nothing to test.\n"), (options, report)
    for output in [[], ["--table"]]:
        assert survey.run(options + output + ["--accept-found"]) == survey.run(options + output + found), options


def check(rng, draw_responses, whether_share):
    """Returns whether the model could fit this survey. It's too slow if empty tiles make a fit creep."""
    names = rng.sample(NAMES, rng.choice([2, 3, 3, 4, 4, 5, 6]))
    responses = draw_responses(rng, len(names))
    survey = Survey(names[::-1], [row[::-1] for row in responses], quoting=csv.QUOTE_ALL)

    accepted = [rng.sample(range(len(names)), rng.randint(1, min(3, len(names)))) for _ in range(rng.choice([0, 0, 1, 3]))]
    minimum = rng.choice([1, 5, 12.5])
    whether = [at for at in range(len(names)) if rng.random() < whether_share]
    options = questions(names, whether) + [f"--min-expected={minimum}"]
    options += [f"--accept={written(model.part(names, group))}" for group in accepted]
    report = survey.run(options + ["--find"])
    check_accepting(survey, options, report)

    responses = model.with_whether(responses, whether)
    cells = model.cells(responses, key=lambda answer: (answer == "", answer))
    try:
        check_report(report, model.search(cells, collections.Counter(responses), accepted, minimum, whether), names)
    except model.TooSlow:
        return False
    return True


for kind in [(random_responses, 0), (responses_with_few_skips, 0.3)]:
    compared = sum(check(random.Random(seed), *kind) for seed in range(SURVEYS))
    assert compared >= 0.95 * SURVEYS, compared
