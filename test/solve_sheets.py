#!/usr/bin/env python3
"""Solves 100 sheets of each level as a student would, from the picture alone.

It checks that each is a fair puzzle of its level, with the traps of medium and hard, that the letters to
circle are the choices, and that the key names the one safe box. It shares nothing with the program.
"""
import sys

sys.dont_write_bytecode = True
from program import check_each_puzzle
from reader import read_sheet
from svg import find, number

CHOICES_AND_PLANKS = {"easy": (3, 1), "medium": (4, 2), "hard": (5, 3)}


def check_choices(sheet, pieces, choices):
    from_left = sorted(choices, key=lambda letter: choices[letter].left)
    assert from_left == list("ABCDE"[: len(choices)])
    for box in choices.values():
        assert not any(
            p.bottom > box.bottom and p.left <= box.right and box.left <= p.right for p in pieces
        ), "something hangs over a choice"

    # Each letter has a ring of its own under the picture, for the student to mark.
    offered = []
    for ring in sorted(sheet.findall("{*}circle"), key=lambda ring: number(ring, "cx")):
        x, y, radius = (number(ring, name) for name in ("cx", "cy", "r"))
        [letter] = [
            text.text
            for text in sheet.findall("{*}text")
            if abs(number(text, "x") - x) < radius and abs(number(text, "y") - y) < radius
        ]
        offered.append(letter)
    assert offered == from_left, "the letters to circle aren't the choices"


def check_puzzle(level, _puzzle, sheet, key):
    pieces, choices = read_sheet(sheet)
    assert (len(choices), sum(p.kind == "plank" for p in pieces)) == CHOICES_AND_PLANKS[level]
    check_choices(sheet, pieces, choices)

    def tipping(taken):
        return [p for p in pieces if p is not taken and p.tips(taken)]

    assert not tipping(None), "the stack doesn't stand"
    [answer] = [letter for letter, box in choices.items() if not tipping(box)]
    assert [element.text for element in find(key, "answer")] == [answer]

    if level != "easy":
        wrong = [box for letter, box in choices.items() if letter != answer]
        assert any(box.weight <= choices[answer].weight for box in wrong)
        assert any(
            all(any(p.kind == "plank" for p in piece.load(None)[1:] if box in p.load(None)) for piece in tipping(box))
            for box in wrong
        ), "no wrong box tips only what's below its own plank"
    return answer


answers = check_each_puzzle(check_puzzle)
for level, letters in answers.items():
    print(level, {letter: letters.count(letter) for letter in sorted(set(letters))})
