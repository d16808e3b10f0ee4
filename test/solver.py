"""The scripts' own model of a stack's balance, in exact fractions. It shares nothing with the program."""
from fractions import Fraction


class Piece:
    """Its left and right are positions on the ruler, and its bottom and top are heights above the ground.

    `outline` is where it's drawn. In the methods, `taken` is the box that the bear has taken, or None.
    """

    def __init__(self, kind, weight, left, right, bottom, top, outline):
        self.kind, self.weight, self.outline = kind, weight, outline
        self.left, self.right, self.bottom, self.top = left, right, bottom, top
        self.center = (left + right) / 2

        # `find_supports` fills in what rests on it, and the ends of the stretch that it rests on.
        self.above, self.edges = [], None

    def touches(self, other):
        return (
            self.left <= other.right
            and other.left <= self.right
            and self.bottom <= other.top
            and other.bottom <= self.top
        )

    def load(self, taken):
        return [self] + [p for upper in self.above if upper is not taken for p in upper.load(taken)]

    def sums(self, taken):
        load = self.load(taken)
        return sum(p.weight * p.center for p in load), sum(p.weight for p in load)

    def balance_point(self, taken):
        return Fraction(*self.sums(taken))

    def tips(self, taken):
        point = self.balance_point(taken)
        assert min(abs(point - edge) for edge in self.edges) >= Fraction(1, 10), "a toss-up"
        return "left" if point < self.edges[0] else "right" if point > self.edges[1] else None


def find_supports(pieces):
    """Works out from which pieces touch what each one rests on. That has to be just one, or the ground."""
    for piece in pieces:
        touched = [p for p in pieces if p is not piece and p.touches(piece) and p.bottom != piece.top]
        if piece.bottom == 0:
            assert not touched
            piece.edges = (piece.left, piece.right)
            continue
        [support] = touched
        assert support.top == piece.bottom
        piece.edges = (max(piece.left, support.left), min(piece.right, support.right))
        support.above.append(piece)
