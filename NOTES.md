# Notes

## Open questions about the spec
None.

## Rules that must always hold
1. Every piece rests on just one support, and touches nothing else but what rests on it.
2. The stack on the sheet stands. Exactly one uncovered box can be taken safely, and it's the one that the
   key names.
3. No answer is a toss-up. Every balance point is at least a tenth of a step from each edge, at the start
   and after any one uncovered box is taken, right or wrong. That goes for every level of the stack, even
   beneath one that has already tipped.
4. The key's balance points are right, and each wrong choice tips where the key says it does. A line of the
   marking list names exactly the pieces that each wrong choice puts off balance, each with its true side.
5. The sheet shows all that a student needs to work out the answer, and doesn't give it away. Nor does
   anything else in sheets.html, seen or unseen. The only key in that file is the worked example's.
6. The same level and number always make the same puzzle, whether alone, in a set or as the worked example,
   so a key and a line match their sheet.
7. No two puzzles in a class set are the same or mirror images, and no student's has the worked example's
   shape. No number is passed over for any other reason.
8. After any worked example, a set's nth sheet, key and line are of the same student and puzzle.
9. `class` never leaves one set's keys beside another's sheets, even if two runs save to one folder at once.
10. No page or set is saved through a link at its file's name.
11. In DejaVu Sans, as in Helvetica, all text stays on its page, and clear of other text, the answer's
    circles and the bear.

## Other rules that a user would notice

The puzzles:
- Every piece is uniform and an even number of steps wide, so its weight acts on a grid line.
- The lowest box can tip too. The ground supports its whole width.
- A guess may beat chance. The lightest box is the answer in 57% of easy puzzles, and the lowest in 45% of
  medium and 41% of hard ones. In easy, when just one choice stands on another box, it's the answer 71% of
  the time.
- Two numbers can give the same puzzle by chance. About 1 in 200 of the first 1,500 easy ones is a repeat.

The sheet:
- The names p, q, r and so on are small italics, clear of the weights and positions.
- The blank table's rows print at least 6 mm high.
- In a set, "Student 3" or "Worked example" stands to the right of the heading, here and on the key.

The key:
- When several loads are off balance, it tilts and captions the highest, and marks the others too. They may
  go opposite ways, as with D in hard 2. A student who names any of them is right.
- It marks a balance point and a stretch only for the pieces that carry others. An uncovered box sits wholly
  on its support, and balances at its own center.
- A plank's letter stays inside its outline.
- A plank's triangle points up and a box's points down, each with its tip at the balance point.
- The marks higher up in a tipping load tilt with it, so they can be up to about half a step from their
  places on the ruler. The table has the true figures. The tipping piece's own stretch stays on its support.
- The panels are no taller than their pictures need. The table has the largest type that fits in the rest of
  the page, with each division on two lines if that allows larger type.
- In a font that's wider than Helvetica, the table's text is narrowed to the same widths. A viewer that
  ignores SVG's `textLength` won't do that.

Saving:
- `save` writes each key before its sheet, and stops at the first page that it can't save.
- `class` needs room for the new files beside the old ones. A run that's stopped may leave hidden part
  files in the folder, which the next run removes.
- If either of a set's files is read-only, `class` exits with 1 and replaces neither.
- Two runs of `class` that save to one folder take turns.
