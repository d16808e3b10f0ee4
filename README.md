# Which Box Can Go

Makes picture questions about the center of mass. Each shows a precarious stack of hive boxes and
planks, and asks which box a bear can take without toppling the rest. Exactly one can go.

A puzzle is two SVG pages, which fit A4 or US Letter and can be printed from a browser:
- **The sheet** shows the stack on a ruler, with every weight and position, and room to work.
- **The key** draws the starting stack and each choice with its balance points, shows where each wrong
  choice tips, and has the arithmetic for every level.

## Running it

    stet build                  # writes the program to tmp/main

    tmp/main sheet easy 1 > sheet.svg
    tmp/main key easy 1 > key.svg
    tmp/main save hard --out tmp/class --first 11 --count 30

The last saves hard-11-sheet.svg, hard-11-key.svg and so on to 40, replacing files of those names. A
level and a number always give the same puzzle. The exit code is 2 for a wrong command line, and 1 if
a page can't be written.

| Level | Boxes to choose from | Planks |
|-|-|-|
| easy | 3 | 1 |
| medium | 4 | 2 |
| hard | 5 | 3 |

In medium and hard, some wrong box is no heavier than the answer, and some wrong box leaves its own
plank level but tips something further down.

## What's proved and what's tested

Stacks are built at random, and each is checked at run time before it's used. **The check is proved**,
against the torques about each edge, in exact whole numbers. It accepts a stack if and only if:
- every piece rests on just one support, and touches nothing else but what rests on it
- the stack stands
- exactly one uncovered box can be taken with the rest still standing, and that box is the answer
- no balance point is right on an edge, at any level, before or after any uncovered box is taken.

It's also proved that the sums behind each balance point are right, and that the load that's found to
tip does tip, on the side that's given.

**The rest is only tested:** that the search finds a puzzle, that it suits its level, that its number
always gives the same one, and all that's drawn and written on the pages. For 100 puzzles of each
level, test/solve_sheets.py solves the sheet from its picture alone, and compares the key's answer,
marks and arithmetic with its own.

## The code

| In src/ | |
|-|-|
| stack, balance, puzzle | the proved rules: a stack's shape, its physics, and what makes it a puzzle |
| builder, levels | random stacks, and the search for one that suits a level |
| picture, sheet, key | the drawing |
| main | the command line |
