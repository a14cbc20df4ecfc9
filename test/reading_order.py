#!/usr/bin/env python3
"""Checks the order of the answers, in the table and the picture, against a model of the rule."""
import fractions
import itertools
import random
import re
import unicodedata

import bidi
from program import Survey

NUMBER = re.compile(r"((?:\A[-−+])?[0-9]+(?:,[0-9]{3}(?![0-9]))*(?:\.[0-9]+)?)")


def without_accents(text):
    return unicodedata.normalize("NFC", re.sub("[\u0300-\u036f]", "", unicodedata.normalize("NFD", text)))


def model_key(answer):
    pieces = []
    for at, piece in enumerate(NUMBER.split(answer)):
        if at % 2 == 1:
            pieces.append((0, fractions.Fraction(piece.replace(",", "").replace("−", "-"))))
        elif without_accents(piece):
            pieces.append((1, without_accents(piece).lower()))
    return (answer == "", pieces, answer)


def shuffled_survey(counts):
    rows = [(answer, "x") for answer, count in counts.items() for _ in range(count)]
    rng.shuffle(rows)
    return Survey(["a", "b"], rows)


def listed(counts):
    """Returns each row's answer and count. A ' at the start or after a comma only guards a formula."""
    _, *rows = shuffled_survey(counts).table(["--keep-order", "-q", "a", "-q", "b"])
    return [(re.sub("(^|,)'", r"\1", row[0]), int(row[2])) for row in rows]


def drawn(counts, questions, axis):
    """Returns each tile's answer and count, in the order that they stand along the axis."""
    picture = shuffled_survey(counts).picture(["--keep-order"] + questions)
    return [
        (bidi.without_marks(tile.answers["a"]).replace("(skipped)", ""), int(tile.numbers.split()[0]))
        for tile in sorted(picture.tiles, key=lambda tile: tile.mark.start[axis])
    ]


def check(answers):
    counts = {answer: rng.randint(1, 3) for answer in answers}
    wanted = [(answer, counts[answer]) for answer in sorted(counts, key=model_key)]
    for where, found in [
        ("table", listed(counts)),
        ("picture, across", drawn(counts, ["-q", "a", "-q", "b"], axis=0)),
        ("picture, down", drawn(counts, ["-q", "b", "-q", "a"], axis=1)),
    ]:
        for got, expected in itertools.zip_longest(found, wanted):
            assert got == expected, f"{where}: found {got} where {expected} belongs"


rng = random.Random(1)

# Every answer that has up to four of these parts, and then longer ones at random.
PARTS = ["0", "1", "9", "050", ",", ".", "-", "−", "+", "é", "É"]
check("".join(parts) for size in range(5) for parts in itertools.product(PARTS, repeat=size))
MORE_PARTS = PARTS + [",000", ",999", "00", "9" * 20, "$", "٣"]
check("".join(rng.choices(MORE_PARTS, k=rng.randint(5, 9))) for _ in range(10_000))

# Letters with accents, with other marks and with none, and accents that stand alone or on a digit.
LETTERS = "aeEéÉệiİŁØzйиέか\u304c山한1\u0300\u036f\u0483"
check(unicodedata.normalize("NFC", "".join(parts)) for size in range(4) for parts in itertools.product(LETTERS, repeat=size))
