# Notes

## Open questions about the spec
- **Do planks weigh anything?** The spec doesn't say. Here they do, and the sheet shows their weights.
- **Which removals does the edge rule cover?** Here, each removal of one uncovered box from the starting
  stack, right or wrong, and at every level, even beneath one that has already tipped.
- **Where does a stack tip when several levels are off balance?** The key draws the highest of them
  tipping, and marks the others too.

## Rules that must always hold
1. Every piece rests on just one support, and touches nothing else but what rests on it.
2. The stack on the sheet stands.
3. Exactly one uncovered box can be taken safely, and it's the one that the key names.
4. No answer is a toss-up: no balance point lands right on an edge, before or after a removal.
5. The key's balance points are right, and each wrong choice tips where the key says it does.
6. The sheet shows all that a student needs to work out the answer, and doesn't give it away.
7. The same level and number always make the same puzzle, so a key matches its sheet.
