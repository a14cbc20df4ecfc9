#!/usr/bin/env python3
"""Runs random surveys and options through the built program, and compares it with model.py."""
import collections
import itertools
import random
import re

import model
from program import Survey, questions, rounds_to

NAMES = ["age", "form", "your income", "first language", "region"]
SKIPS = ["", " ", "NA", " 99", "no answer"]
MARKS = "\u200b\ufeff\u061c\u200e\u200f\u202a\u202b\u202c\u202d\u202e\u2066\u2067\u2068\u2069"
SPACES = [" ", "  ", "\t", "\r\n", "\u00a0", "\u3000", " \u200b "]


def respelled(rng, text):
    """Returns a text that reads the same, with any white space and perhaps a mark that has no width."""
    at = rng.randint(0, len(text))
    marked = text[:at] + rng.choice(["", rng.choice(MARKS)]) + text[at:]
    return marked.replace(" ", rng.choice(SPACES))


def random_rows(rng, has_empty_cells):
    """Returns rows with a cell for each of NAMES. Some questions have one answer, or no skip."""
    choices = [rng.sample(["", "no", "skipped", "yes I do"], rng.choice([1, 2, 2, 3])) for _ in NAMES]
    repeats = [1, 2, 5, 9, 30] + ([0] * 5 if has_empty_cells else [])
    rows = [cell for cell in itertools.product(*choices) for _ in range(rng.choice(repeats))]
    rows.append(tuple(answers[0] for answers in choices))
    rng.shuffle(rows)
    return rows


def respelled_survey(rng, rows):
    """Has the rows with their columns in any order, and their names, answers and skips spelled in any way."""
    columns = rng.sample(range(len(NAMES)), len(NAMES))
    delimiter = rng.choice(",;\t|")
    header = [respelled(rng, NAMES[at]) for at in columns]
    cells = [[respelled(rng, row[at] or rng.choice(SKIPS)) for at in columns] for row in rows]
    return Survey(header, cells, delimiter=delimiter)


def check_table(survey, options, names, counts, expected, minimum):
    header, *rows = survey.table(options)
    assert header == names + ["count", "expected", "residual", "verdict"], options
    assert [tuple(row[:-4]) for row in rows] == list(expected), options
    for row, (cell, value) in zip(rows, expected.items()):
        count, listed, residual, verdict = row[-4:]
        assert int(count) == counts[cell] and rounds_to(listed, value), (options, row, value)
        assert verdict == model.verdict(counts[cell], value, minimum), (options, row)
        if verdict == "not_judged":
            assert residual == "", (options, row)
        else:
            assert rounds_to(residual, model.residual(counts[cell], value)), (options, row)


def in_words(names):
    return f"{', '.join(names[:-1])} and {names[-1]}"


def check_order(picture, total, names):
    assert all(list(tile.answers) == names for tile in picture.tiles), (picture.heading, names)
    title = f"{total:,} response{'' if total == 1 else 's'} by {in_words(names)}"
    assert picture.heading.startswith(f"{title} Expected"), (picture.heading, title)


def check_assumptions(picture, groups):
    related = "; ".join(in_words(group) for group in groups if len(group) > 1)
    wanted = f"and for nothing else: {related}." if related else "the questions are unrelated."
    assert wanted in picture.heading, (picture.heading, groups)


def check_tooltips(picture, names, counts, expected, minimum):
    for tile in picture.tiles:
        cell = tuple(tile.answers[name].replace("(skipped)", "") for name in names)
        numbers = re.fullmatch(r"(\S+) responses?, (\S+) expected(?:, residual (\S+))?", tile.numbers)
        assert numbers[1] == f"{counts[cell]:,}" and rounds_to(numbers[2], expected[cell]), tile
        if expected[cell] < minimum:
            assert numbers[3] is None, tile
        else:
            assert rounds_to(numbers[3], model.residual(counts[cell], expected[cell])), tile


def check(rng):
    asked = rng.sample(range(len(NAMES)), rng.randint(2, 5))
    names = [NAMES[at] for at in asked]
    whether = [at for at in range(len(asked)) if rng.random() < 0.2]
    accepted = [rng.sample(range(len(asked)), rng.randint(1, min(3, len(asked)))) for _ in range(rng.randint(0, 4))]
    minimum = rng.choice([1, 5, 12.5])
    options = questions([respelled(rng, name) for name in names], whether)
    options += ["--accept=" + ",".join(f'"{respelled(rng, names[at])}"' for at in group) for group in accepted]
    options += [f"--min-expected={minimum}", f"--skip-code={respelled(rng, 'no answer')}"]
    options += ["--skip-code", "NA", "--skip-code", "99"]

    # With three relationships, empty cells can make a fit creep, and the model would be too slow.
    # src/fit.tests has those tables.
    rows = random_rows(rng, has_empty_cells=len(accepted) < 3)
    survey = respelled_survey(rng, rows)
    responses = model.with_whether([model.part(row, asked) for row in rows], whether)
    counts = collections.Counter(responses)
    expected = model.fit(model.cells(responses, key=lambda answer: (answer == "", answer)), counts, accepted)

    check_table(survey, options, names, counts, expected, minimum)
    picture = survey.picture(options)
    check_order(picture, len(rows), [names[at] for at in model.best_order(counts, expected, minimum)])
    check_order(survey.picture(options + ["--keep-order"]), len(rows), names)
    check_assumptions(picture, [[names[at] for at in group] for group in accepted])
    check_tooltips(picture, names, counts, expected, minimum)


for seed in range(300):
    check(random.Random(seed))
