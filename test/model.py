"""A slow, plain version of the analysis, written from NOTES.md and README.md. A cell is a tuple of answers."""
import collections
import itertools
import math


def with_whether(responses, whether):
    """Returns the responses as they're counted, if `whether` has the questions named by --whether."""
    return [tuple("answered" if answer and at in whether else answer for at, answer in enumerate(row)) for row in responses]


def merged(responses, count, name):
    """Returns the responses with the rare answers renamed, and how many answers that is in each question."""
    columns, held = [], []
    for column in zip(*responses):
        rare = {answer for answer in set(column) if answer != "" and column.count(answer) < count}
        if len(rare) == 1:
            rare = set()
        columns.append([name if answer in rare else answer for answer in column])
        held.append(len(rare))
    return list(zip(*columns)), held


def cells(responses, key):
    """Returns every combination of the answers that occur, in the order of the table."""
    return list(itertools.product(*(sorted(set(answers), key=key) for answers in zip(*responses))))


def part(cell, questions):
    return tuple(cell[question] for question in questions)


def totals(values, questions):
    sums = collections.Counter()
    for cell, value in values.items():
        sums[part(cell, questions)] += value
    return sums


class TooSlow(AssertionError):
    """The model's fit is too slow for this table."""


def unrounded_fit(all_cells, counts, accepted):
    """Scales an even table to the totals of each question and relationship, until none is off."""
    targets = [(group, totals(counts, group)) for group in accepted + [[at] for at in range(len(all_cells[0]))]]
    expected = dict.fromkeys(all_cells, 1.0)
    for _ in range(1000):
        largest_miss = 0
        for group, target in targets:
            found = totals(expected, group)
            largest_miss = max(largest_miss, *(abs(found[key] - target[key]) for key in found))
            for cell, value in expected.items():
                expected[cell] = value and value * target[part(cell, group)] / found[part(cell, group)]
        if largest_miss < 1e-9:
            return expected
    raise TooSlow


def rounded(expected):
    return {cell: round(value, 6) for cell, value in expected.items()}


def fit(all_cells, counts, accepted):
    return rounded(unrounded_fit(all_cells, counts, accepted))


def residual(count, expected):
    return (count - expected) / math.sqrt(expected)


def verdict(count, expected, minimum=5):
    if round(expected, 6) < minimum:
        return "not_judged"
    strength = abs(residual(count, expected))
    if strength < 2:
        return "as_expected"
    return ("far_" if strength >= 4 else "") + ("more" if count > expected else "fewer")


def first_largest(strengths):
    top = max(strengths.values(), default=None)
    return next((cell for cell in strengths if math.isclose(strengths[cell], top, rel_tol=1e-6)), None)


def strongest_surprise(counts, expected, minimum=5):
    """Of equals, returns the one that's first in `expected`."""
    return first_largest({
        cell: abs(residual(counts[cell], value))
        for cell, value in expected.items()
        if verdict(counts[cell], value, minimum) not in ("as_expected", "not_judged")
    })


def most_worth_a_look(counts, expected, minimum=5):
    """Of equals, returns the one that's first in `expected`."""
    excesses = {
        cell: math.sqrt(counts[cell]) - math.sqrt(round(value, 6))
        for cell, value in expected.items()
        if verdict(counts[cell], value, minimum) == "not_judged"
    }
    return first_largest({cell: excess for cell, excess in excesses.items() if excess >= 1.5})


def best_order(counts, expected, minimum):
    """Tries every order of the questions that have more than one answer."""
    questions = list(range(len(next(iter(expected)))))
    target = strongest_surprise(counts, expected, minimum)
    if target is None:
        return questions
    direction = 1 if counts[target] > expected[target] else -1

    def block_score(group):
        block = part(target, group)
        return round(1000 * direction * residual(totals(counts, group)[block], totals(expected, group)[block]))

    def score(order):
        return sum(block_score(order[: depth + 1]) for depth in range(len(order)))

    dividing = [question for question in questions if len(totals(counts, [question])) > 1]
    return list(max(itertools.permutations(dividing), key=score)) + [at for at in questions if at not in dividing]


def upper_tail(gain, df):
    """Takes the series for the lower incomplete gamma function from one."""
    if gain == 0:
        return 1
    x = gain / 2
    powers = (df / 2 + n for n in range(int(2 * x) + 100))
    return 1 - sum(math.exp(power * math.log(x) - x - math.lgamma(power + 1)) for power in powers)


def candidates(sizes, accepted):
    def is_within(group):
        return any(set(group) <= set(other) for other in accepted)

    dividing = [question for question, size in enumerate(sizes) if size > 1]
    return [
        group
        for size in range(2, len(dividing) + 1)
        for group in itertools.combinations(dividing, size)
        if not is_within(group) and (size == 2 or all(map(is_within, itertools.combinations(group, size - 1))))
    ]


def is_too_few(sums, group, minimum, whether):
    """`sums` has each combination's expected count, and `whether` has the questions named by --whether."""

    def is_thin(keys):
        return sum(sums[key] < minimum for key in keys) > len(keys) / 5

    def has_skip(key):
        return any(answer == "" and question not in whether for question, answer in zip(group, key))

    return is_thin(sums) and is_thin([key for key in sums if not has_skip(key)])


def search(all_cells, counts, accepted, minimum, whether):
    """Returns (outcome, questions, (gain, df, p), (answers, count, expected)) for each entry of the report."""
    sizes = [len(set(answers)) for answers in zip(*all_cells)]
    old = unrounded_fit(all_cells, counts, accepted)
    groups = candidates(sizes, accepted)
    judged = {}
    for group in groups:
        if is_too_few(rounded(totals(old, group)), group, minimum, whether):
            continue
        new = unrounded_fit(all_cells, counts, accepted + [group])
        gain = max(0, 2 * sum(count * math.log(new[cell] / old[cell]) for cell, count in counts.items()))
        df = math.prod(sizes[question] - 1 for question in group)
        judged[group] = (gain, df, upper_tail(gain, df))

    found = first_largest({group: gain for group, (gain, _, p) in judged.items() if p < 0.05 / len(judged)})
    if found is None:
        return [("Not found" if group in judged else "Too few to judge", group, judged.get(group), None) for group in groups]

    observed, sums = totals(counts, found), rounded(totals(old, found))
    key = first_largest({key: abs(residual(observed[key], value)) for key, value in sums.items() if value >= minimum})
    entry = ("Found", found, judged[found], (key, observed[key], sums[key]))
    return [entry] + search(all_cells, counts, accepted + [found], minimum, whether)
