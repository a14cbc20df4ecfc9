#!/usr/bin/env python3
"""Reads the built program's SVG back, and checks it against a count and a fit made here."""
import collections
import csv
import itertools
import math
import os
import random
import subprocess
import xml.etree.ElementTree as xml

SVG = "{http://www.w3.org/2000/svg}"
# The fill of a box and the stroke of a marker, by the sign and the strength of the surprise.
COLORS = {
    2: ("#2b66a8", "#1d4b80"),
    1: ("#a6c9e8", "#4d8fcb"),
    0: ("#dedcd6", "#97948c"),
    -1: ("#f6c39b", "#e08a45"),
    -2: ("#bf4d16", "#8f360b"),
    None: ("#ffffff", "#97948c"),
}


def draw(names, rows, options):
    with open("in.csv", "w", newline="", encoding="utf-8") as file:
        csv.writer(file).writerows([names] + rows)
    questions = [f"--question={name}" for name in names]
    return xml.fromstring(subprocess.check_output([os.environ["PROGRAM"], "in.csv"] + questions + options))


def shade(count, expected):
    if round(expected, 6) < 5:
        return None
    residual = (count - expected) / math.sqrt(expected)
    return int(math.copysign(min(2, abs(residual) // 2), residual))


def check(names, rows):
    """Accepts a relationship among all but the last question, whose fit has a formula."""
    picture = draw(names, rows, ["--accept", ",".join(names[:-1])])
    answers = [tuple(answer or "(skipped)" for answer in row) for row in rows]
    counts = collections.Counter(answers)
    groups = collections.Counter(row[:-1] for row in answers)
    lasts = collections.Counter(row[-1] for row in answers)
    unseen = set(itertools.product(*map(set, zip(*answers))))
    scales = []
    for title, mark, *_ in picture.find(".//*[@id='tiles']"):
        named = dict(part.split(": ") for part in title.text.split("\n")[0].split(", "))
        cell = tuple(named[name] for name in names)
        unseen.remove(cell)
        count = counts[cell]
        fill, ring = COLORS[shade(count, groups[cell[:-1]] * lasts[cell[-1]] / len(rows))]
        assert title.text.split("\n")[1].startswith(f"{count:,} response"), title.text
        if count == 0:
            assert (mark.tag, mark.get("fill"), mark.get("stroke")) == (SVG + "circle", "none", ring), cell
        else:
            assert (mark.tag, mark.get("fill")) == (SVG + "rect", fill), cell
            scales.append(float(mark.get("width")) * float(mark.get("height")) / count)
    assert not unseen, unseen
    assert min(scales) > 0 and math.isclose(min(scales), max(scales), rel_tol=1e-9)

    labels = {label.text for label in picture.find(".//*[@id='axes']").iter(SVG + "text")}
    assert labels == set(names).union(*answers), labels


def random_rows(rng, question_count, row_count):
    choices = ["", "yes", "</svg> & 'so' \"on\"", "日本語"]
    sizes = [rng.randint(1, 4) for _ in range(question_count)]
    cells = list(itertools.product(*(rng.sample(choices, size) for size in sizes)))
    weights = [rng.choice([0.0001, 0.1, 1, 1, 2]) for _ in cells]
    return rng.choices(cells, weights, k=row_count)


rng = random.Random(1)
for question_count, row_count, _ in itertools.product([2, 3, 4, 5], [1, 30, 3000], range(5)):
    check(["a", "b<", "c", "d", "e"][:question_count], random_rows(rng, question_count, row_count))

# A character that XML forbids mustn't spoil the whole picture.
draw(["a", "b"], [("bell\x07", "\uffff"), ("x", "y")], [])
