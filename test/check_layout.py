#!/usr/bin/env python3
"""Checks that 100 sheets and keys of each level are laid out so that they can be read and written on.

Pictures and tables have to be on their page and clear of each other, and letters inside their pieces. No
mark may be on a letter or hide a balance point. The sheet's names and table have to match the key's, with
rows 6 mm high. It reads coordinates and doesn't render, and it has its own widths for text.
"""
import itertools
import re
import sys

sys.dont_write_bytecode = True
from geometry import circle, grown, is_inside, overlaps, polygon, rectangle, turned
from program import check_each_puzzle
from reader import is_letter, read_letters, read_sheet, read_tilt
from svg import anchor, find, number, outline, view_of


def room_of(element):
    """Returns the convex polygon that a piece, a letter or a mark takes up, or none for anything else."""
    if element.get("class") in ("box", "plank", "stretch"):
        return outline(element)
    if element.get("class") == "pivot":
        return circle(*(float(element.get(name)) for name in ("cx", "cy", "r")))
    if element.get("class") == "balance":
        x, y, dx, dy, base = map(float, re.fullmatch(r"M(\S+) (\S+)l(\S+) (\S+)h(\S+)z", element.get("d")).groups())
        return polygon([(x, y), (x + dx, y + dy), (x + dx + base, y + dy)])
    if is_letter(element):
        # These are the sizes of Helvetica Bold's letters, and the width is that of its w.
        x, y, size = (float(element.get(name)) for name in ("x", "y", "font-size"))
        above = 0.72 if element.text.isupper() else 0.68 if element.text == "t" else 0.55
        below = 0.21 if element.text in "pq" else 0
        return rectangle(x - 0.39 * size, y - above * size, 0.78 * size, (above + below) * size)
    return None


def painted(group):
    """Returns each element with its polygon as it's seen, after any tilt, in the order of painting."""
    shapes = []
    for element in group:
        room = room_of(element)
        shapes += [(element, room)] if room else painted(element)
    if group.get("class") != "tipping":
        return shapes

    tilt = [float(value) for value in read_tilt(group)]
    return [(element, turned(room, *tilt)) for element, room in shapes]


def check_legible(panel):
    """Checks that no mark is on a letter, and that the tip of each triangle can be seen."""
    shapes = painted(panel)
    for letter, room in shapes:
        if letter.tag.endswith("text"):
            for other, cover in shapes:
                if other.get("class") in ("balance", "pivot", "stretch"):
                    assert not overlaps(room, cover), f"a {other.get('class')} mark is on the letter {letter.text}"

    for order, (mark, triangle) in enumerate(shapes):
        if mark.get("class") == "balance":
            # This is the quarter of its height that's nearest to the balance point.
            (x, y), *_ = triangle.corners
            tip = polygon((x + (corner_x - x) / 4, y + (corner_y - y) / 4) for corner_x, corner_y in triangle.corners)
            for other, cover in shapes[order + 1 :]:
                assert not overlaps(tip, cover), f"a {other.get('class')} hides a balance point"


def is_well_inside(letter, piece):
    """Returns whether a letter is clear of the line around its piece, which is 1.5 units thick."""
    return is_inside(room_of(letter), grown(piece.outline, -1.5))


def check_letters(panel, pieces_by_letter):
    for letter in filter(is_letter, panel.iterfind(".//{*}text")):
        piece = pieces_by_letter[letter.text]
        assert is_well_inside(letter, piece), f"the letter {letter.text} is on its piece's outline"


def check_names(sheet, pieces_by_letter):
    """Checks that the sheet names the supports as the key does, with 4 units to spare around each figure."""
    names = find(sheet, "name")
    assert sorted(name.text for name in names) == sorted(letter for letter, p in pieces_by_letter.items() if p.above)
    for name in names:
        assert name.text.islower() and is_well_inside(name, pieces_by_letter[name.text])

    for figure in find(sheet, "weight", "position"):
        x, y, size = (float(figure.get(name)) for name in ("x", "y", "font-size"))
        width = 0.56 * size * len(figure.text)
        left = x - width * {"start": 0, None: 0.5, "end": 1}[figure.get("text-anchor")]
        room = grown(rectangle(left, y - 0.73 * size, width, 0.94 * size), 4)
        assert not any(overlaps(room, room_of(name)) for name in names), f"a name crowds {figure.text}"


def width_of(text):
    """Returns how wide the table's text can be in Helvetica Bold of size 1."""
    widths = {" .l": 0.278, "t": 0.333, "r": 0.389, "0123456789aeksx": 0.556, "÷=≈": 0.584, "Tbdghnopqu": 0.611}
    return sum(next((width for chars, width in widths.items() if char in chars), 0.778) for char in text)


def check_room(key):
    """Checks that no panel has room to spare above its picture, and that the table fits beneath them."""
    for picture in key.findall(".//{*}svg"):
        frame, view = outline(picture), view_of(picture)
        assert frame.height < frame.width * view.height / view.width + 1, "a panel is taller than its picture"

    [table] = find(key, "working")
    size, lines = float(table.get("font-size")), []
    assert size >= 11
    for line in table.findall("{*}text"):
        x, baseline = float(line.get("x")), float(line.get("y"))
        lines.append(rectangle(x, baseline - 0.8 * size, (width_of(line.text) + 0.4) * size, 1.1 * size))

    page = view_of(key)
    top = max(outline(panel.find("{*}rect")).bottom for panel in find(key, "panel")) + 20
    under_panels = rectangle(20, top, page.width - 40, page.height - top)
    assert all(is_inside(line, under_panels) for line in lines), "the table runs out of its room"
    assert not any(overlaps(a, b) for a, b in itertools.combinations(lines, 2)), "the table's cells run together"


def check_blank_table(sheet, key):
    """Checks that the sheet's table is the key's with only the names left in, and has room to write."""
    [blank], [filled] = find(sheet, "working"), find(key, "working")
    cells = [outline(cell) for cell in blank.findall("{*}rect")]
    texts = [(text.text, anchor(text)) for text in blank.findall("{*}text")]
    written = [
        [[text for text, at in texts if is_inside(at, cell)] for cell in sorted(cells) if cell.top == top]
        for top in sorted({cell.top for cell in cells})
    ]

    in_order = sorted(filled.findall("{*}text"), key=lambda text: (number(text, "y"), number(text, "x")))
    columns = [text.text for text in in_order if text.get("y") == in_order[0].get("y")]
    rows = [text.text for text in in_order if text.get("class") == "support"]
    assert written[0] == [[]] + [[name] for name in columns]
    assert written[1:] == [[[name]] + [[]] * len(columns) for name in rows]
    assert len(texts) == len(columns) + len(rows)

    mm_per_unit = float(sheet.get("height").removesuffix("mm")) / view_of(sheet).height
    for cell in cells:
        assert cell.height * mm_per_unit >= 6, "a row is too low to write in"
        assert is_inside(cell, view_of(sheet)) and not overlaps(cell, outline(sheet.find("{*}svg")))


def check_page(page, title):
    """Checks that a page says which puzzle it is, and that its pictures are whole and clear of each other."""
    assert title in [text.text for text in page.findall("{*}text")]
    pictures = page.findall(".//{*}svg")
    assert not any(overlaps(outline(a), outline(b)) for a, b in itertools.combinations(pictures, 2))
    for picture in pictures:
        assert is_inside(outline(picture), view_of(page)), "a picture runs off the page"
        view, ruler = view_of(picture), [number(mark, "x") for mark in find(picture, "ruler")]
        for shape in find(picture, "box", "plank"):
            box = outline(shape)
            assert is_inside(box, view) and box.left in ruler and box.right in ruler
        for text in find(picture, "ruler", "choice"):
            assert is_inside(anchor(text), view)


def check_layout(level, puzzle, sheet, key):
    check_page(sheet, f"Puzzle {puzzle} ({level})")
    check_page(key, f"Which Box Can Go? Key to puzzle {puzzle} ({level})")

    pieces, _ = read_sheet(sheet)
    panels = find(key, "panel")
    pieces_by_letter = read_letters(panels[0], pieces)
    check_names(sheet, pieces_by_letter)
    for panel in panels:
        check_letters(panel, pieces_by_letter)
        check_legible(panel)
    check_room(key)
    check_blank_table(sheet, key)


check_each_puzzle(check_layout)
