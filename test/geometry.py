"""Convex polygons, for asking what's inside or on top of what. As in SVG, y grows downward."""
import cmath
import math
from typing import NamedTuple


class Polygon(NamedTuple):
    """The corners in order, with the upright box that holds them."""

    left: float
    top: float
    right: float
    bottom: float
    corners: tuple

    @property
    def width(self):
        return self.right - self.left

    @property
    def height(self):
        return self.bottom - self.top


def polygon(corners):
    corners = tuple(corners)
    xs, ys = zip(*corners)
    return Polygon(min(xs), min(ys), max(xs), max(ys), corners)


def point(x, y):
    return polygon([(x, y)])


def rectangle(x, y, width, height):
    assert width > 0 and height > 0, "a rectangle is empty"
    return polygon([(x, y), (x + width, y), (x + width, y + height), (x, y + height)])


def circle(x, y, radius):
    angles = [math.radians(degrees) for degrees in range(0, 360, 30)]
    return polygon((x + radius * math.cos(angle), y + radius * math.sin(angle)) for angle in angles)


def grown(box, margin):
    """Returns a rectangle that's larger by `margin` on every side, or smaller if that's negative."""
    return rectangle(box.left - margin, box.top - margin, box.width + 2 * margin, box.height + 2 * margin)


def turned(shape, degrees, pivot_x, pivot_y):
    pivot, turn = complex(pivot_x, pivot_y), cmath.rect(1, math.radians(degrees))
    corners = [pivot + (complex(*corner) - pivot) * turn for corner in shape.corners]
    return polygon((corner.real, corner.imag) for corner in corners)


def is_inside(shape, box):
    """`box` is an upright rectangle, and the shape may touch its sides."""
    return box.left <= shape.left and shape.right <= box.right and box.top <= shape.top and shape.bottom <= box.bottom


def overlaps(first, second):
    """Two convex polygons overlap unless they're apart when seen along a side of one of them. They may touch."""
    # Most pairs are far apart, which their boxes show more quickly.
    if first.right <= second.left or second.right <= first.left or first.bottom <= second.top or second.bottom <= first.top:
        return False

    for corners in (first.corners, second.corners):
        for (x1, y1), (x2, y2) in zip(corners, corners[1:] + corners[:1]):
            a, b = ([x * (y2 - y1) - y * (x2 - x1) for x, y in shape.corners] for shape in (first, second))
            if max(a) <= min(b) or max(b) <= min(a):
                return False
    return True
