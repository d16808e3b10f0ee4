#!/usr/bin/env python3
"""Deals and marks class sets by hand, from single sheets, and checks that `class` agrees to the byte.

It shares nothing with the program: reader.py reads each stack from its picture, and solver.py weighs it.
There are seven sets, including the largest, and four have an example. Each line of the marking list is
checked. So is each page of both files, which has to be the single page with just a label added. What's
around the pages may not change from one set to another.
"""
import os
import re
import sys
import xml.etree.ElementTree as xml
from functools import cache
from pathlib import Path

sys.dont_write_bytecode = True
from program import run
from reader import read_sheet
from svg import find, number


@cache
def save_singles(level, first, count):
    run("save", level, "-o", "single", "--first", first, "--count", count)


def single_page(level, puzzle, page):
    return Path(f"single/{level}-{puzzle}-{page}.svg").read_text("utf-8")


def both_ways_round(pieces):
    span = min(p.left for p in pieces) + max(p.right for p in pieces)
    return (
        frozenset((p.kind, p.weight, p.bottom, p.left, p.right) for p in pieces),
        frozenset((p.kind, p.weight, p.bottom, span - p.right, span - p.left) for p in pieces),
    )


def shape_of(stack):
    return frozenset((kind, *place) for kind, _weight, *place in stack)


def mark(sheet, pieces, choices):
    """Returns what a puzzle's line should say, with the names that the student sees."""
    names = find(sheet, "name")

    def name_of(piece):
        box = piece.outline
        [name] = [n.text for n in names if box.left < number(n, "x") < box.right and box.top < number(n, "y") < box.bottom]
        return name

    highest_first = sorted(pieces, key=lambda p: -p.bottom)
    tips = {
        letter: [f"{name_of(p)} {side}" for p in highest_first if p is not box and (side := p.tips(box))]
        for letter, box in sorted(choices.items())
    }
    [answer] = [letter for letter in tips if not tips[letter]]
    wrong = [f"{letter} tips {', '.join(tips[letter])}" for letter in tips if letter != answer]
    return "; ".join([f"take {answer}", *wrong])


@cache
def solve(level, puzzle):
    """Returns a single sheet's stack, its mirror image and its marking."""
    sheet = xml.fromstring(single_page(level, puzzle, "sheet"))
    pieces, choices = read_sheet(sheet)
    return *both_ways_round(pieces), mark(sheet, pieces, choices)


def deal(levels, students, first, example):
    """Returns each puzzle's label, level, number and line, and why each number was passed over."""
    for level in set(levels):
        with_spares = students * levels.count(level) + 40
        save_singles(level, first, with_spares)

    next_number, stacks, dealt, passed_over = dict.fromkeys(levels, first), set(), [], []
    shown_shape = None
    if example:
        save_singles(levels[0], example, 1)
        stack, _, marking = solve(levels[0], example)
        shown_shape = shape_of(stack)
        line = f"example, {levels[0]} {example}: {marking}\n"
        dealt.append(("Worked example", levels[0], example, line))

    for student in range(1, students + 1):
        for level in levels:
            while True:
                puzzle = next_number[level]
                next_number[level] += 1
                stack, mirrored, marking = solve(level, puzzle)
                if stack in stacks or mirrored in stacks:
                    passed_over.append("same" if stack in stacks else "mirrored")
                elif shown_shape in (shape_of(stack), shape_of(mirrored)):
                    passed_over.append("shape" if shown_shape == shape_of(stack) else "mirrored shape")
                else:
                    break
            stacks.add(stack)
            line = f"student {student}, {level} {puzzle}: {marking}\n"
            dealt.append((f"Student {student}", level, puzzle, line))
    return dealt, passed_over


def check_file(name, pages):
    """Checks the pages in one of the two files, and returns all the rest of it."""
    html = Path(f"set/{name}").read_text("utf-8")
    start, end = html.index("<svg"), html.rindex("</svg>\n") + len("</svg>\n")
    svgs = re.split("(?=<svg xmlns)", html[start:end])[1:]
    for svg, (page, label, level, puzzle, _) in zip(svgs, pages, strict=True):
        plain, labels = re.subn(f'<text class="student"[^>]*>{label}</text>\n', "", svg)
        assert labels == 1 and plain == single_page(level, puzzle, page), f"the {page} of {level} {puzzle}"
    return html[:start] + html[end:]


reasons, surroundings = set(), set()
for levels, students, first, example in [
    (["hard", "easy", "medium", "easy"], 30, 5240, None),
    (["easy"] * 6, 200, 1, None),  # This has the most repeats.
    (["hard"] * 6, 200, 1, None),
    (["easy", "medium"], 5, 5253, 5252),  # In these two, the first number's stack is like the example's.
    (["easy", "hard", "easy"], 5, 42465, 42464),
    (["easy"] * 3, 60, 1, 860),  # Several of these have the example's shape, with other weights.
    (["hard"] * 6, 200, 1, 600),  # This is the largest and slowest.
]:
    options = ["--example", example] if example else []
    printed = run("class", *levels, "--students", students, "-o", "set", "--first", first, *options)
    dealt, passed_over = deal(levels, students, first, example)
    for line, (*_, expected) in zip(printed.splitlines(keepends=True), dealt, strict=True):
        assert line == expected, line + expected
    assert sorted(os.listdir("set")) == ["keys.html", "sheets.html"]
    sheets, keys = ([(page, *puzzle) for puzzle in dealt] for page in ("sheet", "key"))
    if example:
        sheets.insert(1, keys.pop(0))
    surroundings.add(check_file("sheets.html", sheets) + check_file("keys.html", keys))
    reasons.update(passed_over)
    print(*levels, f"for {students}: passed over {len(passed_over)}", *options)

assert reasons == {"same", "mirrored", "shape", "mirrored shape"}

# What's around the pages is the same for every set, so it can't hold an answer.
[around] = surroundings
assert not re.search(r"script|src=|href=|url\(|@import", around), "a file doesn't stand alone"
