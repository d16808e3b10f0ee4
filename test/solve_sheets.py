#!/usr/bin/env python3
"""Solves saved sheets as a student would, from the picture alone, and checks each key against that.

It shares nothing with the program: positions come from the ruler, supports from which shapes touch,
and balance points are exact fractions. An argument sets how many puzzles of each level to try.
"""
import itertools
import math
import re
import sys
import xml.etree.ElementTree as xml
from fractions import Fraction

sys.dont_write_bytecode = True
from geometry import circle, grown, is_inside, overlaps, point, polygon, rectangle, turned
from program import run
from reader import read_ruler, read_sheet
from svg import anchor, find, number, outline, view_of

CHOICES_AND_PLANKS = {"easy": (3, 1), "medium": (4, 2), "hard": (5, 3)}


def check_choices(sheet, pieces, choices):
    from_left = sorted(choices, key=lambda letter: choices[letter].left)
    assert from_left == list("ABCDE"[: len(choices)])
    for box in choices.values():
        assert not any(
            p.bottom > box.bottom and p.left <= box.right and box.left <= p.right for p in pieces
        ), "something hangs over a choice"

    # Each letter has a ring of its own under the picture, for the student to mark.
    offered = []
    for ring in sorted(sheet.findall("{*}circle"), key=lambda ring: number(ring, "cx")):
        x, y, radius = (number(ring, name) for name in ("cx", "cy", "r"))
        [letter] = [
            text.text
            for text in sheet.findall("{*}text")
            if abs(number(text, "x") - x) < radius and abs(number(text, "y") - y) < radius
        ]
        offered.append(letter)
    assert offered == from_left, "the letters to circle aren't the choices"


def two_places(point):
    return "%d.%02d" % divmod(math.floor(point * 100 + Fraction(1, 2)), 100)


def read_letters(panel, pieces):
    """Returns each piece by the letter that a panel of the key writes on it."""
    position_of = read_ruler(panel)
    lettered = {}
    for label in panel.iterfind(".//{*}text"):
        if re.fullmatch("[A-Za-z]", label.text):
            assert label.text not in lettered
            x, height = position_of(number(label, "x")), -number(label, "y")
            [piece] = [p for p in pieces if p.left < x < p.right and p.bottom < height < p.top]
            assert x == (piece.center if piece.kind == "box" else sum(piece.edges) / 2)
            assert is_well_inside(label, piece), f"the letter {label.text} is on its piece's outline"
            lettered[label.text] = piece
    assert set(lettered.values()) == set(pieces)
    return lettered


def read_legend(key):
    """Returns the color of each symbol in the key's legend, by what it's said to mean."""
    legend = key.find("{*}g")
    return {meaning.text: symbol.get("fill") for symbol, meaning in zip(legend[::2], legend[1::2])}


def read_tilt(group):
    """Returns the degrees that a group is turned by, and the x and y that it turns about."""
    return map(Fraction, re.fullmatch(r"rotate\((.*)\)", group.get("transform"))[1].split())


def check_drawn(group, pieces):
    drawn = [(shape.get("class"), outline(shape)) for shape in find(group, "box", "plank")]
    assert sorted(drawn) == sorted((p.kind, p.outline) for p in pieces)


def check_stretches(group, position_of, color, pieces):
    """Checks that a bar runs along the foot of each of these pieces, just where it touches its support."""
    marked = []
    for bar in find(group, "stretch"):
        box = outline(bar)
        edges = (position_of(box.left), position_of(box.right))
        [piece] = [p for p in pieces if p.edges == edges and -p.bottom in (box.top, box.bottom)]
        assert bar.get("fill") == color
        marked.append(piece)
    assert len(marked) == len(set(marked)) == len(pieces)


def check_panel(panel, legend, pieces, named, letter, taken):
    position_of = read_ruler(panel)
    [verdict], [reason] = find(panel, "verdict"), find(panel, "reason")

    check_drawn(panel, [p for p in pieces if p is not taken])
    gaps = [outline(shape) for shape in panel.iterfind(".//{*}rect[@stroke-dasharray]")]
    assert gaps == ([taken.outline] if taken else [])

    stretch_fill = legend["where a piece touches its support"]
    check_stretches(panel, position_of, stretch_fill, named.values())

    held_fill, off_fill = legend["a balance point that's supported"], legend["one that's past an edge"]
    assert held_fill != off_fill
    marks = []
    for mark in find(panel, "balance"):
        x, y = map(Fraction, re.match(r"M(\S+) (\S+?)l", mark.get("d")).groups())
        marks.append((position_of(x), -y, mark.get("fill")))
    assert len(marks) == len(named)
    for piece in named.values():
        # A mark is placed to a tenth of a unit, and a step of the ruler is 28 of them.
        assert any(
            abs(x - piece.balance_point(taken)) <= Fraction(1, 560)
            and (height, fill) == (piece.bottom, off_fill if piece.tips(taken) else held_fill)
            for x, height, fill in marks
        )

    tipping = [name for name, piece in named.items() if piece.tips(taken)]
    color = legend["the edge that the load tips over"] if tipping else held_fill
    assert verdict.get("fill") == panel.find("{*}rect").get("stroke") == color
    if not tipping:
        assert verdict.text == (f"Take {letter}: the rest stands" if taken else "At the start, the stack stands")
        assert reason.text == "Every balance point is over its support."
        assert not find(panel, "pivot", "tipping")
        return

    name = max(tipping, key=lambda name: named[name].bottom)
    piece = named[name]
    side = piece.tips(taken)
    edge = piece.edges[side == "right"]
    assert verdict.text == f"Take {letter}: {name} tips {side}"
    assert reason.text == f"Its load balances at {two_places(piece.balance_point(taken))}, {side} of the edge at {edge}."
    [pivot], [tilted] = find(panel, "pivot"), find(panel, "tipping")
    assert (position_of(number(pivot, "cx")), -number(pivot, "cy")) == (edge, piece.bottom)
    degrees, x, y = read_tilt(tilted)
    assert degrees < 0 if side == "left" else degrees > 0
    assert (position_of(x), -y) == (edge, piece.bottom)
    check_drawn(tilted, piece.load(taken))
    check_stretches(tilted, position_of, stretch_fill, [p for p in piece.load(taken)[1:] if p.above])


def room_of(element):
    """Returns the convex polygon that a piece, a letter or a mark takes up, or none for anything else."""
    if element.get("class") in ("box", "plank", "stretch"):
        return outline(element)
    if element.get("class") == "pivot":
        return circle(*(float(element.get(name)) for name in ("cx", "cy", "r")))
    if element.get("class") == "balance":
        x, y, dx, dy, base = map(float, re.fullmatch(r"M(\S+) (\S+)l(\S+) (\S+)h(\S+)z", element.get("d")).groups())
        return polygon([(x, y), (x + dx, y + dy), (x + dx + base, y + dy)])
    if re.fullmatch("[A-Za-z]", element.text or ""):
        # These are the sizes of Helvetica Bold's letters, and the width is that of its w.
        x, y, size = (float(element.get(name)) for name in ("x", "y", "font-size"))
        above = 0.72 if element.text.isupper() else 0.68 if element.text == "t" else 0.55
        below = 0.21 if element.text in "pq" else 0
        return rectangle(x - 0.39 * size, y - above * size, 0.78 * size, (above + below) * size)
    return None


def painted(group):
    """Returns each element with its polygon as it's seen, after any tilt, in the order of painting."""
    shapes = []
    for element in group:
        room = room_of(element)
        shapes += [(element, room)] if room else painted(element)
    if group.get("class") != "tipping":
        return shapes

    tilt = [float(value) for value in read_tilt(group)]
    return [(element, turned(room, *tilt)) for element, room in shapes]


def check_legible(panel):
    """Checks that no mark is on a letter, and that the tip of each triangle can be seen."""
    shapes = painted(panel)
    for letter, room in shapes:
        if letter.tag.endswith("text"):
            for other, cover in shapes:
                if other.get("class") in ("balance", "pivot", "stretch"):
                    assert not overlaps(room, cover), f"a {other.get('class')} mark is on the letter {letter.text}"

    for order, (mark, triangle) in enumerate(shapes):
        if mark.get("class") == "balance":
            # This is the quarter of its height that's nearest to the balance point.
            (x, y), *_ = triangle.corners
            tip = polygon((x + (corner_x - x) / 4, y + (corner_y - y) / 4) for corner_x, corner_y in triangle.corners)
            for other, cover in shapes[order + 1 :]:
                assert not overlaps(tip, cover), f"a {other.get('class')} hides a balance point"


def is_well_inside(letter, piece):
    """Returns whether a letter is clear of the line around its piece, which is 1.5 units thick."""
    return is_inside(room_of(letter), grown(piece.outline, -1.5))


def check_names(sheet, lettered):
    """Checks that the sheet names the supports as the key does, with 4 units to spare around each figure."""
    names = find(sheet, "name")
    assert sorted(name.text for name in names) == sorted(letter for letter, p in lettered.items() if p.above)
    for name in names:
        assert name.text.islower() and is_well_inside(name, lettered[name.text])

    for label in find(sheet, "weight", "position"):
        x, y, size = (float(label.get(name)) for name in ("x", "y", "font-size"))
        width = 0.56 * size * len(label.text)
        left = x - width * {"start": 0, None: 0.5, "end": 1}[label.get("text-anchor")]
        room = grown(rectangle(left, y - 0.73 * size, width, 0.94 * size), 4)
        assert not any(overlaps(room, room_of(name)) for name in names), f"a name crowds {label.text}"


def check_table(key, named, cases):
    """Reads each cell as a teacher would, by the heading above it and the name at its left."""
    [table] = find(key, "working")
    texts, second_lines = table.findall("{*}text"), find(table, "quotient")
    cells = {(number(cell, "x"), number(cell, "y")): cell for cell in texts if cell not in second_lines}
    top = min(y for _, y in cells)
    column = {cell.text: x for (x, y), cell in cells.items() if y == top}
    row = {cell.text: number(cell, "y") for cell in find(table, "support")}
    headings = {f"Take {letter}" if taken else "At the start": taken for letter, taken in cases}
    assert sorted(column, key=column.get) == ["Edges", *headings]
    assert sorted(row) == sorted(named)
    assert len(texts) == len(column) + len(row) * (len(column) + 1) + len(second_lines)

    # A second line belongs to the nearest cell above it.
    lines = {cell: [cell] for cell in cells.values()}
    for line in second_lines:
        above = max(y for y in row.values() if y < number(line, "y"))
        lines[cells[number(line, "x"), above]].append(line)

    for name, piece in named.items():
        assert row[name] < view_of(key).height, "the table runs off the page"
        assert [line.text for line in lines[cells[column["Edges"], row[name]]]] == ["%s to %s" % piece.edges]
        for heading, taken in headings.items():
            cell, point = lines[cells[column[heading], row[name]]], piece.balance_point(taken)
            sign = "=" if Fraction(two_places(point)) == point else "≈"
            assert " ".join(line.text for line in cell) == "%s ÷ %s %s %s" % (*piece.sums(taken), sign, two_places(point))
            assert all((line.get("font-weight") == "bold") == bool(piece.tips(taken)) for line in cell)


def width_of(text):
    """Returns how wide the table's text can be in Helvetica Bold of size 1."""
    widths = {" .l": 0.278, "t": 0.333, "r": 0.389, "0123456789aeksx": 0.556, "÷=≈": 0.584, "Tbdghnopqu": 0.611}
    return sum(next((width for chars, width in widths.items() if char in chars), 0.778) for char in text)


def check_room(key):
    """Checks that no panel has room to spare above its picture, and that the table fits beneath them."""
    for picture in key.findall(".//{*}svg"):
        frame, view = outline(picture), view_of(picture)
        assert frame.height < frame.width * view.height / view.width + 1, "a panel is taller than its picture"

    [table] = find(key, "working")
    size, lines = float(table.get("font-size")), []
    assert size >= 11
    for line in table.findall("{*}text"):
        x, baseline = float(line.get("x")), float(line.get("y"))
        lines.append(rectangle(x, baseline - 0.8 * size, (width_of(line.text) + 0.4) * size, 1.1 * size))

    page = view_of(key)
    top = max(outline(panel.find("{*}rect")).bottom for panel in find(key, "panel")) + 20
    under_panels = rectangle(20, top, page.width - 40, page.height - top)
    assert all(is_inside(line, under_panels) for line in lines), "the table runs out of its room"
    assert not any(overlaps(a, b) for a, b in itertools.combinations(lines, 2)), "the table's cells run together"


def check_blank_table(sheet, key):
    """Checks that the sheet's table is the key's with only the names left in, and has room to write."""
    [blank], [filled] = find(sheet, "working"), find(key, "working")
    cells = [outline(cell) for cell in blank.findall("{*}rect")]
    texts = [(text.text, anchor(text)) for text in blank.findall("{*}text")]
    written = [
        [[text for text, at in texts if is_inside(at, cell)] for cell in sorted(cells) if cell.top == top]
        for top in sorted({cell.top for cell in cells})
    ]

    in_order = sorted(filled.findall("{*}text"), key=lambda text: (number(text, "y"), number(text, "x")))
    columns = [text.text for text in in_order if text.get("y") == in_order[0].get("y")]
    rows = [text.text for text in in_order if text.get("class") == "support"]
    assert written[0] == [[]] + [[name] for name in columns]
    assert written[1:] == [[[name]] + [[]] * len(columns) for name in rows]
    assert len(texts) == len(columns) + len(rows)

    mm_per_unit = float(sheet.get("height").removesuffix("mm")) / view_of(sheet).height
    for cell in cells:
        assert cell.height * mm_per_unit >= 6, "a row is too low to write in"
        assert is_inside(cell, view_of(sheet)) and not overlaps(cell, outline(sheet.find("{*}svg")))


def check_page(page, title):
    """Checks that a page says which puzzle it is, and that its pictures are whole and clear of each other."""
    assert title in [text.text for text in page.findall("{*}text")]
    pictures = page.findall(".//{*}svg")
    assert not any(overlaps(outline(a), outline(b)) for a, b in itertools.combinations(pictures, 2))
    for picture in pictures:
        assert is_inside(outline(picture), view_of(page)), "a picture runs off the page"
        view, ruler = view_of(picture), [number(mark, "x") for mark in find(picture, "ruler")]
        for shape in find(picture, "box", "plank"):
            box = outline(shape)
            assert is_inside(box, view) and box.left in ruler and box.right in ruler
        for label in find(picture, "ruler", "choice"):
            assert is_inside(anchor(label), view)


def check_puzzle(level, sheet, key):
    pieces, choices = read_sheet(sheet)
    assert (len(choices), sum(p.kind == "plank" for p in pieces)) == CHOICES_AND_PLANKS[level]
    check_choices(sheet, pieces, choices)

    def tipping(taken):
        return [p for p in pieces if p is not taken and p.tips(taken)]

    assert not tipping(None), "the stack doesn't stand"
    [answer] = [letter for letter, box in choices.items() if not tipping(box)]
    assert [element.text for element in find(key, "answer")] == [answer]

    if level != "easy":
        wrong = [box for letter, box in choices.items() if letter != answer]
        assert any(box.weight <= choices[answer].weight for box in wrong)
        assert any(
            all(any(p.kind == "plank" for p in piece.load(None)[1:] if box in p.load(None)) for piece in tipping(box))
            for box in wrong
        ), "no wrong box tips only what's below its own plank"

    cases = [(None, None)] + sorted(choices.items())
    panels = find(key, "panel")
    assert len(panels) == len(cases)
    lettered = read_letters(panels[0], pieces)
    assert choices.items() <= lettered.items(), "the key letters the choices differently"
    check_names(sheet, lettered)
    named = {f"{p.kind} {letter}": p for letter, p in lettered.items() if p.above}
    for panel, (letter, taken) in zip(panels, cases):
        assert read_letters(panel, pieces) == lettered
        check_panel(panel, read_legend(key), pieces, named, letter, taken)
        check_legible(panel)
    check_table(key, named, cases)
    check_room(key)
    check_blank_table(sheet, key)
    return answer


if __name__ == "__main__":
    count = int(sys.argv[1]) if len(sys.argv) > 1 else 100
    for level in CHOICES_AND_PLANKS:
        run("save", level, "-o", level, "--count", count)
        answers = ""
        for puzzle in range(1, count + 1):
            sheet, key = (xml.parse(f"{level}/{level}-{puzzle}-{page}.svg").getroot() for page in ("sheet", "key"))
            try:
                check_page(sheet, f"Puzzle {puzzle} ({level})")
                check_page(key, f"Which Box Can Go? Key to puzzle {puzzle} ({level})")
                answers += check_puzzle(level, sheet, key)
            except Exception:
                print(f"in puzzle {puzzle} ({level}):", file=sys.stderr)
                raise
        print(level, {letter: answers.count(letter) for letter in sorted(set(answers))})
