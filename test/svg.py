"""Finds the elements of an SVG page, and reads their numbers and shapes."""
from fractions import Fraction
from functools import cache

from geometry import point, rectangle


def find(root, *classes):
    return [element for element in root.iter() if element.get("class") in classes]


@cache
def parse_number(text):
    return Fraction(text)


def number(element, name):
    """Returns an attribute as an exact fraction."""
    return parse_number(element.get(name))


def outline(shape):
    return rectangle(*(float(shape.get(name)) for name in ("x", "y", "width", "height")))


def anchor(text):
    return point(float(text.get("x")), float(text.get("y")))


def view_of(svg):
    return rectangle(*map(float, svg.get("viewBox").split()))
