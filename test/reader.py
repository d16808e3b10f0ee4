"""Reads a page as a student would, from its picture alone. Positions come from the ruler."""
import re
from fractions import Fraction

from solver import Piece, find_supports
from svg import find, number, outline


def read_ruler(root):
    """Returns a function from a picture's x to the position on its ruler."""
    marks = {int(mark.text): number(mark, "x") for mark in find(root, "ruler")}
    step = marks[1] - marks[0]
    assert all(x == marks[0] + position * step for position, x in marks.items())
    return lambda x: (Fraction(x) - marks[0]) / step


def read_piece(shape, weights, positions, position_of):
    x, y, width, height = (number(shape, name) for name in ("x", "y", "width", "height"))

    def written_on_it(texts):
        [words] = [t.text for t in texts if x < number(t, "x") < x + width and y < number(t, "y") < y + height]
        return words

    weight = int(written_on_it(weights).removesuffix(" kg"))
    left, right = position_of(x), position_of(x + width)
    piece = Piece(shape.get("class"), weight, left, right, bottom=-(y + height), top=-y, outline=outline(shape))
    assert written_on_it(positions) == f"at {piece.center}"
    return piece


def read_sheet(sheet):
    """Returns the pieces, and the uncovered boxes by their letters."""
    position_of = read_ruler(sheet)
    weights, positions = find(sheet, "weight"), find(sheet, "position")
    pieces = [read_piece(shape, weights, positions, position_of) for shape in find(sheet, "box", "plank")]
    find_supports(pieces)

    uncovered = [p for p in pieces if p.kind == "box" and not p.above]
    choices = {}
    for tag in find(sheet, "choice"):
        [choices[tag.text]] = [p for p in uncovered if p.center == position_of(number(tag, "x"))]
    assert len(set(choices.values())) == len(uncovered)
    return pieces, choices


def is_letter(element):
    return bool(re.fullmatch("[A-Za-z]", element.text or ""))


def read_letters(panel, pieces):
    """Returns each piece by the letter that a panel of the key writes on it."""
    position_of = read_ruler(panel)
    pieces_by_letter = {}
    for letter in filter(is_letter, panel.iterfind(".//{*}text")):
        assert letter.text not in pieces_by_letter
        x, height = position_of(number(letter, "x")), -number(letter, "y")
        [piece] = [p for p in pieces if p.left < x < p.right and p.bottom < height < p.top]
        assert x == (piece.center if piece.kind == "box" else sum(piece.edges) / 2)
        pieces_by_letter[letter.text] = piece
    assert set(pieces_by_letter.values()) == set(pieces)
    return pieces_by_letter


def read_legend(key):
    """Returns the color of each symbol in the key's legend, by what it's said to mean."""
    legend = key.find("{*}g")
    return {meaning.text: symbol.get("fill") for symbol, meaning in zip(legend[::2], legend[1::2])}


def read_tilt(group):
    """Returns the degrees that a group is turned by, and the x and y that it turns about."""
    return map(Fraction, re.fullmatch(r"rotate\((.*)\)", group.get("transform"))[1].split())
