#!/usr/bin/env python3
"""Checks what 100 keys of each level say, against the scripts' own solution of their sheets.

That's each panel's pieces, letters, marks and captions, and every figure in the table. It shares nothing
with the program.
"""
import math
import re
import sys
from fractions import Fraction

sys.dont_write_bytecode = True
from program import check_each_puzzle
from reader import read_legend, read_letters, read_ruler, read_sheet, read_tilt
from svg import find, number, outline, view_of


def two_places(point):
    return "%d.%02d" % divmod(math.floor(point * 100 + Fraction(1, 2)), 100)


def check_drawn(group, pieces):
    drawn = [(shape.get("class"), outline(shape)) for shape in find(group, "box", "plank")]
    assert sorted(drawn) == sorted((p.kind, p.outline) for p in pieces)


def check_stretches(group, position_of, color, pieces):
    """Checks that a bar runs along the foot of each of these pieces, just where it touches its support."""
    marked = []
    for bar in find(group, "stretch"):
        box = outline(bar)
        edges = (position_of(box.left), position_of(box.right))
        [piece] = [p for p in pieces if p.edges == edges and -p.bottom in (box.top, box.bottom)]
        assert bar.get("fill") == color
        marked.append(piece)
    assert len(marked) == len(set(marked)) == len(pieces)


def check_panel(panel, legend, pieces, supports, letter, taken):
    """`supports` has each piece that carries another, by its full name, such as "plank q"."""
    position_of = read_ruler(panel)
    [verdict], [reason] = find(panel, "verdict"), find(panel, "reason")

    check_drawn(panel, [p for p in pieces if p is not taken])
    gaps = [outline(shape) for shape in panel.iterfind(".//{*}rect[@stroke-dasharray]")]
    assert gaps == ([taken.outline] if taken else [])

    stretch_fill = legend["where a piece touches its support"]
    check_stretches(panel, position_of, stretch_fill, supports.values())

    held_fill, off_fill = legend["a balance point that's supported"], legend["one that's past an edge"]
    assert held_fill != off_fill
    marks = []
    for mark in find(panel, "balance"):
        x, y = map(Fraction, re.match(r"M(\S+) (\S+?)l", mark.get("d")).groups())
        marks.append((position_of(x), -y, mark.get("fill")))
    assert len(marks) == len(supports)
    for piece in supports.values():
        # A mark is placed to a tenth of a unit, and a step of the ruler is 28 of them.
        assert any(
            abs(x - piece.balance_point(taken)) <= Fraction(1, 560)
            and (height, fill) == (piece.bottom, off_fill if piece.tips(taken) else held_fill)
            for x, height, fill in marks
        )

    tipping = [name for name, piece in supports.items() if piece.tips(taken)]
    color = legend["the edge that the load tips over"] if tipping else held_fill
    assert verdict.get("fill") == panel.find("{*}rect").get("stroke") == color
    if not tipping:
        assert verdict.text == (f"Take {letter}: the rest stands" if taken else "At the start, the stack stands")
        assert reason.text == "Every balance point is over its support."
        assert not find(panel, "pivot", "tipping")
        return

    name = max(tipping, key=lambda name: supports[name].bottom)
    piece = supports[name]
    side = piece.tips(taken)
    edge = piece.edges[side == "right"]
    assert verdict.text == f"Take {letter}: {name} tips {side}"
    assert reason.text == f"Its load balances at {two_places(piece.balance_point(taken))}, {side} of the edge at {edge}."
    [pivot], [tilted] = find(panel, "pivot"), find(panel, "tipping")
    assert (position_of(number(pivot, "cx")), -number(pivot, "cy")) == (edge, piece.bottom)
    degrees, x, y = read_tilt(tilted)
    assert degrees < 0 if side == "left" else degrees > 0
    assert (position_of(x), -y) == (edge, piece.bottom)
    check_drawn(tilted, piece.load(taken))
    check_stretches(tilted, position_of, stretch_fill, [p for p in piece.load(taken)[1:] if p.above])


def check_table(key, supports, cases):
    """Reads each cell as a teacher would, by the heading above it and the name at its left."""
    [table] = find(key, "working")
    texts, second_lines = table.findall("{*}text"), find(table, "quotient")
    cells = {(number(cell, "x"), number(cell, "y")): cell for cell in texts if cell not in second_lines}
    top = min(y for _, y in cells)
    column = {cell.text: x for (x, y), cell in cells.items() if y == top}
    row = {cell.text: number(cell, "y") for cell in find(table, "support")}
    headings = {f"Take {letter}" if taken else "At the start": taken for letter, taken in cases}
    assert sorted(column, key=column.get) == ["Edges", *headings]
    assert sorted(row) == sorted(supports)
    assert len(texts) == len(column) + len(row) * (len(column) + 1) + len(second_lines)

    # A second line belongs to the nearest cell above it.
    lines = {cell: [cell] for cell in cells.values()}
    for line in second_lines:
        above = max(y for y in row.values() if y < number(line, "y"))
        lines[cells[number(line, "x"), above]].append(line)

    for name, piece in supports.items():
        assert row[name] < view_of(key).height, "the table runs off the page"
        assert [line.text for line in lines[cells[column["Edges"], row[name]]]] == ["%s to %s" % piece.edges]
        for heading, taken in headings.items():
            cell, point = lines[cells[column[heading], row[name]]], piece.balance_point(taken)
            sign = "=" if Fraction(two_places(point)) == point else "≈"
            assert " ".join(line.text for line in cell) == "%s ÷ %s %s %s" % (*piece.sums(taken), sign, two_places(point))
            assert all((line.get("font-weight") == "bold") == bool(piece.tips(taken)) for line in cell)


def check_key(_level, _puzzle, sheet, key):
    pieces, choices = read_sheet(sheet)
    cases = [(None, None)] + sorted(choices.items())
    panels = find(key, "panel")
    assert len(panels) == len(cases)
    pieces_by_letter = read_letters(panels[0], pieces)
    assert choices.items() <= pieces_by_letter.items(), "the key letters the choices differently"
    supports = {f"{p.kind} {letter}": p for letter, p in pieces_by_letter.items() if p.above}
    for panel, (letter, taken) in zip(panels, cases):
        assert read_letters(panel, pieces) == pieces_by_letter
        check_panel(panel, read_legend(key), pieces, supports, letter, taken)
    check_table(key, supports, cases)


check_each_puzzle(check_key)
