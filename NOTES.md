# Notes

## Open questions about the spec
- **Do planks weigh anything?** The spec doesn't say. Here they do, and the sheet shows their weights.
- **Which removals does the edge rule cover?** Here, each removal of one uncovered box from the starting
  stack, right or wrong, and at every level, even beneath one that has already tipped.
- **Where does a stack tip when several levels are off balance?** The key draws the highest of them
  tipping, and marks the others too. In 7% of medium puzzles and 30% of hard ones, some choice puts two
  levels off balance in opposite directions, as D does in hard 2. A student who names the lower is right too.
- **May a guess beat chance?** Here some do. The lightest box is the answer in 57% of easy puzzles, and
  the lowest in 45% of medium and 41% of hard ones. In those two levels, a box that's lighter than all
  the other choices is never the answer. Evening that out would change the numbered puzzles.

## Rules that must always hold
1. Every piece rests on just one support, and touches nothing else but what rests on it.
2. The stack on the sheet stands.
3. Exactly one uncovered box can be taken safely, and it's the one that the key names.
4. No answer is a toss-up: no balance point lands right on an edge, before or after a removal.
5. The key's balance points are right, and each wrong choice tips where the key says it does.
6. The sheet shows all that a student needs to work out the answer, and doesn't give it away.
7. The same level and number always make the same puzzle, so a key matches its sheet.

## Other rules that a user would notice
- Every piece is uniform and an even number of steps wide, so its weight acts on a grid line.
- Boxes weigh 1 to 9 kg and are 2 steps wide. Planks weigh 1 to 4 kg.
- The lowest box can tip too. The ground supports its whole width.
- Nothing hangs over an uncovered box, and those boxes are lettered from left to right.
- Each letter is as likely as any other to be the answer.
- Every balance point is at least a tenth of a step from an edge, so rounding to two places on the key
  never puts one on an edge or across it. A half rounds up.
- To fit the page, a stack ends by 25 on the ruler, is no taller than six boxes, and has at most nine
  pieces that carry others.
- The key calls those pieces p, q, r and so on, and marks only their balance points. An uncovered box
  sits wholly on its support, and balances at its own center.
- A plank's triangle points up and a box's points down, each with its tip at the balance point.
- The marks higher up in a tipping load tilt with it, so they can be up to about half a step from their
  places on the ruler. The table has the true figures.
- Two numbers can give the same puzzle by chance. About 1 in 200 of the first 1,500 easy ones is a repeat.
- `save` writes each key before its sheet, prints nothing, and stops at the first page that it can't save.
  It won't save a page over a link.
