"""A plain version of Unicode's bidirectional algorithm (UAX 9), by which a viewer orders a line of text.

It leaves out embeddings, overrides, and the pairing of brackets.
"""
import itertools
import re
import unicodedata

MARKS = re.compile("[\u061c\u200e\u200f\u202a-\u202e\u2066-\u2069]")
LRI, RLI, FSI, PDI = "\u2066\u2067\u2068\u2069"


def without_marks(text):
    return MARKS.sub("", text)


def units(text):
    """Splits a line into its isolates and its other characters."""
    found, depth = [], 0
    for char in text:
        if depth == 0:
            found.append("")
        found[-1] += char
        depth = max(0, depth + (char in (LRI, RLI, FSI)) - (char == PDI))
    return found


def own_direction(text):
    kinds = (unicodedata.bidirectional(unit[0]) for unit in units(text))
    return next(("L" if kind == "L" else "R" for kind in kinds if kind in ("L", "R", "AL")), "L")


def resolved(kinds, base):
    """Returns L, R, EN or AN for each kind of character, by rules W1 to W7, N1 and N2."""
    kinds = [base] + kinds + [base]

    def strong_before(at):
        return next(kind for kind in reversed(kinds[:at]) if kind in ("L", "R", "AL"))

    def runs_of(wanted):
        for is_wanted, run in itertools.groupby(range(len(kinds)), lambda at: wanted(kinds[at])):
            if is_wanted:
                run = list(run)
                yield run[0], run[-1] + 1

    for at, kind in enumerate(kinds):
        if kind == "NSM":
            kinds[at] = kinds[at - 1]
    kinds = ["AN" if kind == "EN" and strong_before(at) == "AL" else kind for at, kind in enumerate(kinds)]
    kinds = ["R" if kind == "AL" else kind for kind in kinds]
    for at in range(1, len(kinds) - 1):
        if tuple(kinds[at - 1 : at + 2]) in [("EN", "ES", "EN"), ("EN", "CS", "EN"), ("AN", "CS", "AN")]:
            kinds[at] = kinds[at - 1]
    for start, end in list(runs_of(lambda kind: kind == "ET")):
        if "EN" in (kinds[start - 1], kinds[end]):
            kinds[start:end] = ["EN"] * (end - start)
    kinds = ["L" if kind == "EN" and strong_before(at) == "L" else kind for at, kind in enumerate(kinds)]
    for start, end in list(runs_of(lambda kind: kind not in ("L", "R", "EN", "AN"))):
        sides = {"L" if kinds[at] == "L" else "R" for at in (start - 1, end)}
        kinds[start:end] = [sides.pop() if len(sides) == 1 else base] * (end - start)
    return kinds[1:-1]


def shown(line, base="L"):
    """Returns a line's characters as they stand from left to right, without its direction marks."""

    def shown_unit(unit):
        if unit[0] not in (LRI, RLI, FSI):
            return without_marks(unit)
        inside = unit[1:].removesuffix(PDI)
        return shown(inside, {LRI: "L", RLI: "R", FSI: own_direction(inside)}[unit[0]])

    parts = units(line)
    level_of = {"L": 0, "R": 1, "EN": 2, "AN": 2} if base == "L" else {"R": 1, "L": 2, "EN": 2, "AN": 2}
    kinds = resolved([unicodedata.bidirectional(part[0]) for part in parts], base)
    items = [(level_of[kind], shown_unit(part)) for kind, part in zip(kinds, parts)]
    for level in (2, 1):
        runs = itertools.groupby(items, lambda item: item[0] >= level)
        items = [item for is_turned, run in runs for item in list(run)[:: -1 if is_turned else 1]]
    return "".join(text for _, text in items)
