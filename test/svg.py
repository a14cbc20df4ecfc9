"""Reads a mosaic's SVG back as a viewer would see it, with every position on the page's own axes."""
import collections
import re
import xml.etree.ElementTree as xml

# `start` and `end` are the corners of what a shape covers. For a text, both are its anchor.
Shape = collections.namedtuple("Shape", "tag start end text attributes children")
Tile = collections.namedtuple("Tile", "answers numbers verdict mark label")
# A line leads from an answer's bracket to its text. Each is a pair of points.
Label = collections.namedtuple("Label", "bracket leader text")
Band = collections.namedtuple("Band", "question_name labels")


def numbers_in(text):
    return [float(number) for number in re.findall(r"-?[0-9.]+(?:e[-+]?[0-9]+)?", text)]


def shape_of(element, origin=(0, 0)):
    transform = element.get("transform", "translate(0 0)")
    assert re.fullmatch(r"translate\(\S+ \S+\)( rotate\(\S+\))?", transform), transform
    x, y = origin = tuple(old + move for old, move in zip(origin, numbers_in(transform)))
    tag = element.tag.removeprefix("{http://www.w3.org/2000/svg}")

    def number(name):
        return numbers_in(element.get(name, "0"))[0]

    if tag == "circle":
        reach = number("r") + number("stroke-width") / 2
        x, y, width, height = x + number("cx") - reach, y + number("cy") - reach, 2 * reach, 2 * reach
    else:
        x, y, width, height = x + number("x"), y + number("y"), number("width"), number("height")
    children = [shape_of(child, origin) for child in element]
    return Shape(tag, (x, y), (x + width, y + height), element.text, element.attrib, children)


def center(shape):
    return tuple((start + end) / 2 for start, end in zip(shape.start, shape.end))


def surrounds(outer, inner):
    return all(outer.start[axis] <= inner.start[axis] and inner.end[axis] <= outer.end[axis] for axis in (0, 1))


def with_edge(box):
    """Returns all that a box paints, since half of its stroke lies outside it."""
    reach = float(box.attributes["stroke-width"]) / 2
    return box._replace(start=[at - reach for at in box.start], end=[at + reach for at in box.end])


def are_apart(a, b):
    return any(a.end[axis] <= b.start[axis] or b.end[axis] <= a.start[axis] for axis in (0, 1))


def answers_in(text):
    """Reads "form: paper, age: 65+" as a dictionary that keeps the order of the questions."""
    return dict(part.split(": ") for part in text.split(", "))


def tile_of(group):
    title, mark, *label = group.children
    answers, numbers, verdict = title.text.split("\n")
    assert len(label) <= 1, label
    return Tile(answers_in(answers), numbers, verdict, mark, label[0] if label else None)


def label_of(path, text):
    numbers = numbers_in(path.attributes["d"])
    points = [(path.start[0] + x, path.start[1] + y) for x, y in zip(numbers[::2], numbers[1::2])]
    return Label(points[:2], points[2:], text)


def pairs(shapes):
    assert len(shapes) % 2 == 0, shapes
    return list(zip(shapes[::2], shapes[1::2]))


class Picture:
    def __init__(self, text):
        self.page = shape_of(xml.fromstring(text))
        size = self.page.attributes
        assert size["viewBox"] == f"0 0 {size['width']} {size['height']}", size
        _background, heading, plot, legend = self.page.children
        parts = {part.attributes["id"]: part for part in plot.children}
        self.tiles = [tile_of(group) for group in parts["tiles"].children]
        self.outline = parts.get("strongest")
        self.heading_lines = heading.children
        self.heading = " ".join(line.text for line in heading.children)
        self.heading_bottom = max(line.start[1] for line in heading.children)
        self.legend = [
            (swatch, words) for swatch, words in zip(legend.children, legend.children[1:]) if swatch.tag != "text"
        ]
        self.footnote = legend.children[-1].text
        self.bands = [
            Band(question_name, [label_of(path, text) for path, text in pairs(labels.children)])
            for labels, question_name in pairs(parts["axes"].children)
        ]
