#!/usr/bin/env python3
"""Draws surveys in scripts of both directions, and checks the order in which a viewer would show their text."""
import csv
import itertools
import random
import re
import unicodedata

import bidi
import svg
from program import Survey, questions

LATIN = "bcdfg"
HEBREW = "\u05d0\u05d1\u05d2\u05d3\u05d4"
ARABIC = "\u0628\u062a\u062c\u062f\u0631"
ADLAM = "\U0001e922\U0001e923\U0001e924\U0001e925\U0001e926"
ARABIC_DIGITS = "\u0660\u0661\u0662\u0663\u0664"
PERSIAN_DIGITS = "\u06f0\u06f1\u06f2\u06f3\u06f4"
LEFT_TO_RIGHT = [LATIN, PERSIAN_DIGITS, "日本語文字", "абвгд"]
NO_DIRECTION = ["1.", "18-24", "65+", "5%", "-", "!", "?", "2"]


def run(names, rows, options):
    return Survey(names, rows, quoting=csv.QUOTE_ALL).run(questions(names) + options)


def random_text(rng, alphabets):
    """Returns a name or an answer. It has a word that no other text has, and may be too long for a line."""

    def word(size):
        return "".join(rng.choices(rng.choice(alphabets), k=size))

    words = [rng.choice([word(3), rng.choice(NO_DIRECTION)]) for _ in range(rng.choice([0, 1, 3, 12, 50]))]
    words.insert(rng.randint(0, len(words)), word(10))
    return rng.choice(["", "", "", "1 " * 40]) + rng.choice([" ", " ", ""]).join(words)


def check_lines(lines, texts, base_of=lambda line: "L"):
    """Each text, or each line's part of it, stands where it's written and reads in the text's own direction."""
    wanted = bidi.without_marks("\n".join(lines))
    for text in texts:
        direction = bidi.own_direction(text)
        wrapped = r"\s?".join(re.escape(char) for char in text if char != " ")
        wanted = re.sub(wrapped, lambda part: "\n".join(bidi.shown(line, direction) for line in part[0].split("\n")), wanted)
    for line, wanted_line in zip(lines, wanted.split("\n")):
        assert bidi.shown(line, base_of(line)) == wanted_line, ascii((line, wanted_line))


def check_label(label, texts):
    """What's left of a text that was cut reads as the whole would, with the cut at the right end."""
    start, _, end = (cut := bidi.without_marks(label)).partition("…")
    wholes = [text for text in texts if text == cut or "…" in cut and text.startswith(start) and text.endswith(end)]
    assert bidi.shown(label) in [bidi.shown(cut, bidi.own_direction(whole)) for whole in wholes], ascii(label)


def random_survey(rng, alphabets):
    """Has a surprise, a tile that's worth a look, and answers to merge. Returns every name and answer too."""
    names = [random_text(rng, alphabets) for _ in range(rng.randint(2, 3))]
    kinds = [[random_text(rng, alphabets) for _ in names] for _ in range(5)]
    rows = [row for row, count in zip(kinds, [60, 40, 4, 1, 1]) for _ in range(count)]
    return names, rows, names + list(itertools.chain(*kinds))


def check(rng):
    alphabets = rng.sample(LEFT_TO_RIGHT + [HEBREW, ARABIC, ADLAM, ARABIC_DIGITS], rng.randint(1, 3))
    names, rows, texts = random_survey(rng, alphabets)
    options = ["--merge-under=2"] + [f"--accept={names[0]},{names[1]}"] * (len(names) - 2)
    drawn = run(names, rows, options)
    picture = svg.Picture(drawn)
    assert all(words in picture.heading for words in ["outlined", "worth a look", "holds"]), picture.heading
    check_lines([line.text for line in picture.heading_lines], texts)

    # Some viewers take a tooltip's direction from its text.
    for tooltip, base_of in itertools.product(re.findall("<title>(.*)", drawn), [lambda line: "L", bidi.own_direction]):
        check_lines([tooltip], texts, base_of)
    for band in picture.bands:
        for label in [band.question_name] + [label.text for label in band.labels]:
            check_label(label.text, texts + ["(rare)"])

    assert not bidi.MARKS.search(run(names, rows, options + ["--table"]) + run(names, rows, options + ["--find"]))
    if all(alphabet in LEFT_TO_RIGHT for alphabet in alphabets):
        assert not bidi.MARKS.search(drawn), ascii(alphabets)


def check_every_character():
    """No character can turn the text beside it around, and those that couldn't anyway add no marks."""
    chars = [chr(code) for code in range(0x110000) if unicodedata.category(chr(code)) not in ("Cn", "Co", "Cs")]
    turning = [char for char in chars if unicodedata.bidirectional(char) in ("R", "AL", "AN")]
    drawn = run(["a", "\u0661"], [(f"{char}!", "x") for char in turning], [])
    for tooltip in re.findall("<title>(.*)", drawn):
        answer = re.fullmatch("a: (.*), \u0661: x", bidi.without_marks(tooltip))[1]
        assert bidi.shown(tooltip) == f"a: {bidi.shown(answer, bidi.own_direction(answer))}, \u0661: x", ascii(tooltip)
    assert not bidi.MARKS.search(run(["a", "b"], [(char, "x") for char in sorted(set(chars) - set(turning))], []))


for seed in range(60):
    check(random.Random(seed))
check_every_character()
