# Notes

## Open questions about the spec
None.

## Rules that must always hold
1. Every piece rests on just one support, and touches nothing else but what rests on it.
2. The stack on the sheet stands.
3. Exactly one uncovered box can be taken safely, and it's the one that the key names.
4. No answer is a toss-up: no balance point lands right on an edge, before or after a removal.
5. The key's balance points are right, and each wrong choice tips where the key says it does.
6. The sheet shows all that a student needs to work out the answer, and doesn't give it away.
7. The same level and number always make the same puzzle, in a set or alone, so a key matches its sheet.
8. No two puzzles in a class set are the same or mirror images, and no student's has the worked example's
   shape. No number is passed over for any other reason.
9. After any worked example, a set's nth sheet, key and line are of the same student and puzzle. A line
   names exactly the pieces that each wrong choice puts off balance, each with its true side.
10. Nothing in sheets.html, seen or unseen, tells the answer to a student's puzzle. The only key in it is
    the worked example's.
11. The worked example's sheet, key and line are all of the puzzle that its level and number give alone.
12. `class` never leaves one set's keys beside another's sheets, and never saves through a link at either
    file's name.
13. In DejaVu Sans, as in Helvetica, all text stays on its page, and clear of other text, the answer's
    circles and the bear.

## Other rules that a user would notice
The owner has settled these five:
- Planks have weight, and the sheet shows it.
- The edge rule covers each removal of one uncovered box from the starting stack, right or wrong, and
  every level, even beneath one that has already tipped.
- When several loads are off balance, the key tilts and captions the highest, and marks the others too.
  They may go opposite ways, as with D in hard 2. A student who names any of them is right.
- A guess may beat chance. The lightest box is the answer in 57% of easy puzzles, and the lowest in 45% of
  medium and 41% of hard ones. In those two levels, a strictly lightest box is never the answer.
  In easy, when just one choice stands on another box, it's the answer 71% of the time.
- A number that clashes with the worked example is passed over, and the command isn't refused. With
  `--example 1`, student 1 gets puzzle 2.

The rest:
- Every piece is uniform and an even number of steps wide, so its weight acts on a grid line.
- Boxes weigh 1 to 9 kg and are 2 steps wide. Planks weigh 1 to 4 kg.
- The lowest box can tip too. The ground supports its whole width.
- Nothing hangs over an uncovered box, and those boxes are lettered from left to right.
- Each letter is as likely as any other to be the answer.
- Every balance point is at least a tenth of a step from an edge, so rounding to two places on the key
  never puts one on an edge or across it. A half rounds up.
- To fit the page, a stack ends by 25 on the ruler, is no taller than six boxes, and has at most nine
  pieces that carry others.
- The sheet and the key call those pieces p, q, r and so on. The key marks only their balance points, and
  the stretches where they touch their supports. An uncovered box sits wholly on its support, and
  balances at its own center.
- On the sheet, those names are small italics, clear of the weights and positions. On the key, a plank's
  letter stays inside its outline.
- The sheet's blank table has the key's rows and columns, and its rows print at least 6 mm high.
- A key's panels are no taller than their pictures need. Its table has the largest type that fits in the
  rest of the page, with each division on two lines if that allows larger type. In a font that's wider than
  Helvetica, the table's text is narrowed to the same widths. A viewer that ignores SVG's `textLength` won't
  do that.
- A plank's triangle points up and a box's points down, each with its tip at the balance point.
- The marks higher up in a tipping load tilt with it, so they can be up to about half a step from their
  places on the ruler. The table has the true figures. The tipping piece's own stretch stays on its support.
- Two numbers can give the same puzzle by chance. About 1 in 200 of the first 1,500 easy ones is a repeat.
  Only `class` passes over repeats, and only within one set.
- `save` writes each key before its sheet, prints nothing, and stops at the first page that it can't save.
  It won't save a page over a link.
- The worked example's number doesn't move where the students' numbers start, and takes none of the 200
  places. "Worked example" stands where "Student 3" would, clear of all other text.
- `class` needs room for the new files beside the old ones. A run that's stopped may leave hidden part
  files in the folder, which the next run removes.
- If either file is read-only, `class` exits with 1 and replaces neither.
- Two runs of `class` that save to one folder take turns, so the two files are from the same run.
