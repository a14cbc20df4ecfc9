#!/usr/bin/env python3
"""Reads the built program's SVG back, and checks it against a count and a fit made here."""
import collections
import itertools
import math
import random

import model
import svg
from program import Survey, questions

# In the order in which they're drawn.
CHOICES = ["</svg> & 'so' \"on\"", "yes", "日本語", "(skipped)"]
# A box's fill, a marker's stroke, the words for them, and what the legend adds to those.
Shade = collections.namedtuple("Shade", "fill ring words limit")
SHADES = {
    "far_more": Shade("#2b66a8", "#1d4b80", "far more than expected", " (residual ≥ 4)"),
    "more": Shade("#a6c9e8", "#4d8fcb", "more than expected", " (residual ≥ 2)"),
    "as_expected": Shade("#dedcd6", "#97948c", "about as expected", ""),
    "fewer": Shade("#f6c39b", "#e08a45", "fewer than expected", " (residual ≤ −2)"),
    "far_fewer": Shade("#bf4d16", "#8f360b", "far fewer than expected", " (residual ≤ −4)"),
    "not_judged": Shade("#ffffff", "#97948c", "too few expected to judge", " (under 5)"),
}


def draw(names, rows, options):
    return Survey(names, rows).picture(questions(names) + options)


def check_marks(tiles, counts, expected):
    """Each combination has one mark, whose kind, color and area are right."""
    scales = []
    for cell, tile in tiles.items():
        mark, count = tile.mark.attributes, counts[cell]
        fill, ring, words, _ = SHADES[model.verdict(count, expected[cell])]
        assert tile.verdict == words, tile
        assert tile.numbers.startswith(f"{count:,} response"), tile
        if count == 0:
            assert (tile.mark.tag, mark["fill"], mark["stroke"]) == ("circle", "none", ring), tile
        else:
            assert (tile.mark.tag, mark["fill"]) == ("rect", fill), tile
            scales.append(float(mark["width"]) * float(mark["height"]) / count)
    assert min(scales) > 0 and math.isclose(min(scales), max(scales), rel_tol=1e-9)


def check_printed_counts(tiles, counts):
    """A roomy tile has its own count written in its middle, in ink that shows."""
    for cell, tile in tiles.items():
        if tile.label is None:
            width, height = (end - start for start, end in zip(tile.mark.start, tile.mark.end))
            assert width < 50 or height < 15, tile
            continue
        assert counts[cell] > 0 and tile.label.text == f"{counts[cell]:,}", tile
        assert math.dist(tile.label.start, svg.center(tile.mark)) < 0.02, tile
        assert tile.label.attributes["fill"] != tile.mark.attributes["fill"], tile


def check_nothing_is_hidden(picture):
    marks = [svg.with_edge(tile.mark) if tile.mark.tag == "rect" else tile.mark for tile in picture.tiles]
    for mark in marks:
        assert svg.surrounds(picture.page, mark), mark
    for a, b in itertools.combinations(marks, 2):
        assert svg.are_apart(a, b), (a, b)
    assert all(picture.heading_bottom + 12 < band.question_name.start[1] for band in picture.bands)


def check_splits(tiles, order, axis=0):
    """The first question divides the tiles across, the next divides each part down, and so on."""
    if not order:
        return
    parts = [[tile for tile in tiles if tile.answers[order[0]] == answer] for answer in CHOICES]
    parts = [part for part in parts if part]
    for before, after in zip(parts, parts[1:]):
        assert max(tile.mark.end[axis] for tile in before) <= min(tile.mark.start[axis] for tile in after), order
    for part in parts:
        check_splits(part, order[1:], 1 - axis)


def blocks_along(tiles, order, depth):
    """Returns the blocks that one split makes along its own side of the plot, in order."""
    axis, is_far = depth % 2, depth % 4 >= 2
    for question in order[1 - axis : depth : 2]:
        outermost = (max if is_far else min)((tile.answers[question] for tile in tiles), key=CHOICES.index)
        tiles = [tile for tile in tiles if tile.answers[question] == outermost]

    def place(tile):
        return [CHOICES.index(tile.answers[question]) for question in order[axis : depth + 1 : 2]]

    return [list(block) for _, block in itertools.groupby(sorted(tiles, key=place), key=place)]


def extent(tiles, axis):
    """Returns where some tiles start and end. A marker stands for a tile that has no size."""
    ends = [
        point[axis]
        for mark in (tile.mark for tile in tiles)
        for point in ([mark.start, mark.end] if mark.tag == "rect" else [svg.center(mark)])
    ]
    return min(ends), max(ends)


def check_band(picture, band, order, depth):
    """Each bracket holds the tiles that have its answer, and no others along that side."""
    axis, across, outward = depth % 2, 1 - depth % 2, 1 if depth % 4 >= 2 else -1
    edge = max(outward * end for end in extent(picture.tiles, across))
    blocks = blocks_along(picture.tiles, order, depth)
    assert len(band.labels) == len(blocks), band
    for (bracket, leader, text), block in zip(band.labels, blocks):
        assert {text.text} == {tile.answers[order[depth]] for tile in block}, text
        assert (text.attributes["font-style"] == "italic") == (text.text == "(skipped)"), text
        start, end = extent(block, axis)
        assert bracket[0][axis] - 0.02 <= start and end <= bracket[1][axis] + 0.02, text
        assert abs(leader[0][axis] - (bracket[0][axis] + bracket[1][axis]) / 2) < 0.02, text
        assert leader[1][axis] == text.start[axis], text
        steps_out = [outward * point[across] for point in (bracket[0], leader[1], text.start, band.question_name.start)]
        assert edge < steps_out[0] and steps_out == sorted(steps_out), text
        assert svg.surrounds(picture.page, text), text
    for before, after in zip(band.labels, band.labels[1:]):
        assert before.bracket[1][axis] < after.bracket[0][axis], (before, after)
        assert before.text.start[axis] < after.text.start[axis], (before, after)


def check_labels(picture, order):
    """The splits are named on top, left, bottom, right and so on, with the later ones further in."""
    bands = {band.question_name.text: band for band in picture.bands}
    assert sorted(bands) == sorted(order) and len(picture.bands) == len(order), bands
    for depth, question in enumerate(order):
        assert svg.surrounds(picture.page, bands[question].question_name), question
        check_band(picture, bands[question], order, depth)
    for depth, (outer, inner) in enumerate(zip(order, order[4:])):
        across, outward = 1 - depth % 2, 1 if depth % 4 >= 2 else -1
        assert outward * bands[inner].question_name.start[across] < outward * bands[outer].labels[0].bracket[0][across]


def check_surprise_lines(picture, strongest, worth_a_look):
    """The heading ends with the strongest surprise, if any, and then the white tile that's most worth a look."""

    def described(tile):
        return ", ".join(f"{question}: {answer}" for question, answer in tile.answers.items()) + " " + tile.numbers

    if strongest:
        wanted = f"Strongest surprise, outlined — {described(strongest)}"
    elif all(tile.verdict == SHADES["not_judged"].words for tile in picture.tiles):
        wanted = "Every expected count is too small to judge."
    else:
        wanted = "No surprises among the tiles that could be judged."
    if worth_a_look:
        wanted += f" Too few expected to judge, but worth a look — {described(worth_a_look)}"
    assert picture.heading.endswith(f". {wanted}"), (picture.heading, wanted)


def check_outline(picture, strongest):
    """The outline is around the strongest surprise alone."""
    if strongest is None:
        assert picture.outline is None and "outlined" not in picture.heading, picture.heading
        return
    assert picture.outline.attributes["fill"] == "none"
    assert math.dist(svg.center(picture.outline), svg.center(strongest.mark)) < 0.02, strongest
    assert [tile for tile in picture.tiles if svg.surrounds(picture.outline, tile.mark)] == [strongest]


def check_legend(picture):
    """Each color stands beside the words for the tiles that have it, below the plot."""
    assert sorted((words.text, swatch.tag, swatch.attributes["fill"]) for swatch, words in picture.legend) == sorted(
        [(shade.words + shade.limit, "rect", shade.fill) for shade in SHADES.values()]
        + [("no responses (colored if that's a surprise)", "circle", "none")]
    )
    for swatch, words in picture.legend:
        assert 0 < words.start[0] - swatch.end[0] < 15 and abs(words.start[1] - svg.center(swatch)[1]) < 7, words
        assert svg.surrounds(picture.page, swatch) and extent(picture.tiles, 1)[1] < swatch.start[1], swatch
    for (a, _), (b, _) in itertools.combinations(picture.legend, 2):
        assert svg.are_apart(a, b), (a, b)


def check_survey(names, rows):
    """Accepts a relationship among all but the last question, whose fit has a formula.

    Returns whether there's a surprise, and whether a tile is worth a look.
    """
    picture = draw(names, rows, ["--accept", ",".join(names[:-1])])
    answers = [tuple(answer or "(skipped)" for answer in row) for row in rows]
    counts = collections.Counter(answers)
    groups = collections.Counter(row[:-1] for row in answers)
    lasts = collections.Counter(row[-1] for row in answers)
    cells = model.cells(answers, key=CHOICES.index)
    expected = {cell: groups[cell[:-1]] * lasts[cell[-1]] / len(rows) for cell in cells}
    tiles = {tuple(tile.answers[name] for name in names): tile for tile in picture.tiles}
    assert set(tiles) == set(cells) and len(picture.tiles) == len(cells)

    order = list(picture.tiles[0].answers)
    check_marks(tiles, counts, expected)
    check_printed_counts(tiles, counts)
    check_nothing_is_hidden(picture)
    check_splits(picture.tiles, order)
    check_labels(picture, order)
    strongest = tiles.get(model.strongest_surprise(counts, expected))
    worth_a_look = tiles.get(model.most_worth_a_look(counts, expected))
    check_surprise_lines(picture, strongest, worth_a_look)
    check_outline(picture, strongest)
    check_legend(picture)
    assert order == [names[at] for at in model.best_order(counts, expected, 5)], order
    return strongest is not None, worth_a_look is not None


def random_rows(rng, question_count, row_count):
    choices = [answer.replace("(skipped)", "") for answer in CHOICES]
    sizes = [rng.randint(1, 4) for _ in range(question_count)]
    cells = list(itertools.product(*(rng.sample(choices, size) for size in sizes)))
    weights = [rng.choice([0.0001, 0.1, 1, 1, 2]) for _ in cells]
    return rng.choices(cells, weights, k=row_count)


def check_random_surveys(rng):
    for question_count, row_count, _ in itertools.product([2, 3, 4, 5], [1, 30, 3000], range(5)):
        check_survey(["a", "b<", "c", "d", "e"][:question_count], random_rows(rng, question_count, row_count))


def check_small_groups(rng):
    """A few people who all answer alike make a large white tile. Two such groups of one size often tie."""
    kinds = set()
    for question_count, _ in itertools.product([2, 3], range(40)):
        rows = list(itertools.product(CHOICES[:2], repeat=question_count)) * 20
        rows += [rng.choice(rows)] * rng.choice([0, 60])
        for rare in zip(*(rng.sample(["日本語", ""], 2) for _ in range(question_count))):
            rows += [rare] * rng.choice([2, 3, 4, 4, 9])
        kinds.add(check_survey(["a", "b", "c"][:question_count], rows))
    assert len(kinds) == 4, kinds


def check_crowded_tiles():
    """The picture grows with the number of tiles, so that a crowd of them still has room for its counts."""
    picture = draw(["a", "b"], list(itertools.product(range(60), repeat=2)), [])
    assert all(tile.label.text == "1" for tile in picture.tiles)


def check_long_answer():
    """A long answer is cut in its label, and is whole in its tooltip."""
    picture = draw(["a", "b"], [("x" * 37, "y" * 36)], [])
    assert picture.tiles[0].answers == {"a": "x" * 37, "b": "y" * 36}
    assert {band.labels[0].text.text for band in picture.bands} == {"x" * 35 + "…", "y" * 36}


def check_names_that_start_alike():
    """Answers and questions that differ only after the cut can still be told apart."""
    stem = "How satisfied are you with each of the following parts of our service? "
    answers = ["I completed the questionnaire myself " + way for way in ("online", "on paper")]
    picture = draw([stem + "[Price]", stem + "[Speed]"], [(answer, "y") for answer in answers], [])
    left, top = picture.bands
    assert top.question_name.text.endswith("[Price]"), top.question_name
    assert left.question_name.text.endswith("[Speed]"), left.question_name
    assert [label.text.text[-6:] for label in top.labels] == [" paper", "online"]


def check_random_long_names(rng):
    """However alike some names are, each label fits its own name, and no other label is the same."""

    def names(count):
        choices = [[word * rng.randint(1, 25) for word in rng.sample(["ab", "cd", "ef"], 2)] for _ in range(3)]
        return sorted(rng.sample(["_".join(parts) for parts in itertools.product(*choices)], count))

    def check_texts(texts, wholes, columns):
        assert len(set(texts)) == len(wholes), texts
        for text, whole in zip(texts, wholes):
            start, _, end = text.partition("…")
            assert text == whole or (len(text) == columns < len(whole) and "…" in text), text
            assert whole.startswith(start) and whole.endswith(end), text

    header, answers = names(2), names(rng.randint(2, 8))
    picture = draw(header, [(answer, "y") for answer in answers], [])
    left, top = picture.bands
    check_texts([top.question_name.text, left.question_name.text], header, 64)
    check_texts([label.text.text for label in top.labels], answers, 36)

    # Even at half an em for each letter, a name that's longer than this would leave its side.
    start, end = extent(picture.tiles, 1)
    name = left.question_name
    assert len(name.text) * float(name.attributes["font-size"]) / 2 <= end - start, name


def check_wrapping_without_spaces():
    """A question with no spaces is wrapped too. A Japanese letter is an em wide, and these others half."""
    for name, ems in [("どのような方法で回答しましたか" * 5, 1), ("household_income_" * 8, 0.5)]:
        picture = draw([name, "b"], [("x", "y"), ("z", "")] * 20, [])
        assert picture.heading.replace(" ", "").count(name) == 2, picture.heading
        for line in picture.heading_lines:
            width = sum(letter in name for letter in line.text) * ems * float(line.attributes["font-size"])
            assert line.start[0] + width <= picture.page.end[0], line


def check_footnote(rng):
    """What the footnote says of chance is true of two shuffled questions, with 100 answers each."""
    light = [SHADES["more"].words, SHADES["fewer"].words]
    for expected in [5, 9, 16, 50]:
        answers = list(range(100)) * 100 * expected
        picture = draw(["a", "b"], list(zip(answers, rng.sample(answers, len(answers)))), [])
        assert "shade about one tile in twenty" in picture.footnote, picture.footnote
        share = sum(tile.verdict in light for tile in picture.tiles) / len(picture.tiles)
        assert 0.035 <= share <= 0.065, (expected, share)


def check_forbidden_characters():
    """A character that XML forbids mustn't spoil the whole picture, which `draw` then couldn't parse."""
    draw(["a", "b"], [("bell\x07", "\uffff"), ("x", "y")], [])


rng = random.Random(1)
check_random_surveys(rng)
check_small_groups(rng)
check_crowded_tiles()
check_long_answer()
check_names_that_start_alike()
for _ in range(100):
    check_random_long_names(rng)
check_wrapping_without_spaces()
check_footnote(rng)
check_forbidden_characters()
