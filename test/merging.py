#!/usr/bin/env python3
"""Checks that --merge-under gives what the built program makes of responses that model.py has recoded."""
import collections
import csv
import random

import model
import svg
from program import Survey, questions

NAMES = ["job", "age", "town"]
ANSWERS = ["", "2", "10", "(skipped)", "No", "no", "so so", "yes", "zebra"]
STAND_IN = "zzz"  # It sorts after the other answers, as (rare) should.


def run(names, responses, options):
    """The file has its columns in reverse, and the output has (rare) for the stand-in."""
    survey = Survey(names[::-1], [row[::-1] for row in responses])
    return survey.run(questions(names) + options).replace(STAND_IN, "(rare)")


def random_responses(rng, question_count):
    """Each question has a long tail, and often repeats the answer before it."""
    columns = []
    size = rng.choice([3, 40, 600])
    for _ in range(question_count):
        answers = rng.sample(ANSWERS, rng.randint(1, len(ANSWERS)))
        column = rng.choices(answers, [0.5**at for at in range(len(answers))], k=size)
        if columns and rng.random() < 0.5:
            column = [rng.choice(pair) for pair in zip(column, columns[-1])]
        columns.append(column)
    return list(zip(*columns))


def tiles(picture):
    return [(list(tile.answers.items()), tile.numbers, tile.verdict, tile.mark.attributes) for tile in picture.tiles]


def labels(picture):
    return [[label.text.text for label in band.labels] for band in picture.bands]


def check_picture(merged, by_hand, lines):
    assert tiles(merged) == tiles(by_hand) and labels(merged) == labels(by_hand), merged.heading
    title, assumptions, *surprise_lines = (line.text for line in by_hand.heading_lines)
    wanted = [title, assumptions, *lines, *surprise_lines]
    assert [line.text for line in merged.heading_lines] == wanted, merged.heading
    assert all(merged.heading_bottom + 12 < band.question_name.start[1] for band in merged.bands)


def check(rng):
    """Returns how many questions have a merge."""
    names = rng.sample(NAMES, rng.randint(2, 3))
    responses = random_responses(rng, len(names))

    # The count is exactly some answer's, or one more.
    count = rng.choice(list(collections.Counter(row[0] for row in responses).values())) + rng.randint(0, 1)
    recoded, held = model.merged(responses, count, STAND_IN)

    def both(*options):
        return run(names, responses, [f"--merge-under={count}", *options]), run(names, recoded, [*options])

    merged, by_hand = both("--find")
    assert merged == by_hand, (merged, by_hand)
    for options in [[], ["--accept-found"]]:
        merged, by_hand = (list(csv.reader(text.splitlines())) for text in both("--table", *options))
        assert merged == by_hand, (merged, by_hand)
        lines = [f"{name}: (rare) holds {size} answers" for name, size in zip(names, held) if size]
        check_picture(*map(svg.Picture, both(*options)), lines)
    return len(lines)


assert {check(random.Random(seed)) for seed in range(150)} == {0, 1, 2, 3}
