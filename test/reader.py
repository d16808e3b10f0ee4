"""Reads a page as a student would, from its picture alone. Positions come from the ruler."""
from fractions import Fraction

from solver import Piece, find_supports
from svg import find, number, outline


def read_ruler(root):
    """Returns a function from a picture's x to the position on its ruler."""
    marks = {int(mark.text): number(mark, "x") for mark in find(root, "ruler")}
    step = marks[1] - marks[0]
    assert all(x == marks[0] + position * step for position, x in marks.items())
    return lambda x: (Fraction(x) - marks[0]) / step


def read_piece(shape, weights, positions, position_of):
    x, y, width, height = (number(shape, name) for name in ("x", "y", "width", "height"))

    def written_on_it(texts):
        [words] = [t.text for t in texts if x < number(t, "x") < x + width and y < number(t, "y") < y + height]
        return words

    weight = int(written_on_it(weights).removesuffix(" kg"))
    left, right = position_of(x), position_of(x + width)
    piece = Piece(shape.get("class"), weight, left, right, bottom=-(y + height), top=-y, outline=outline(shape))
    assert written_on_it(positions) == f"at {piece.center}"
    return piece


def read_sheet(sheet):
    """Returns the pieces, and the uncovered boxes by their letters."""
    position_of = read_ruler(sheet)
    weights, positions = find(sheet, "weight"), find(sheet, "position")
    pieces = [read_piece(shape, weights, positions, position_of) for shape in find(sheet, "box", "plank")]
    find_supports(pieces)

    uncovered = [p for p in pieces if p.kind == "box" and not p.above]
    choices = {}
    for tag in find(sheet, "choice"):
        [choices[tag.text]] = [p for p in uncovered if p.center == position_of(number(tag, "x"))]
    assert len(set(choices.values())) == len(uncovered)
    return pieces, choices
