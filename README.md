# Which Box Can Go

Makes picture questions about the center of mass. Each shows a precarious stack of hive boxes and
planks, and asks which box a bear can take without toppling the rest. Exactly one can go.

A puzzle is two SVG pages, which fit A4 or US Letter and can be printed from a browser:
- **The sheet** shows the stack on a ruler, with every weight and position. It names the supporting
  pieces p, q, r and so on, and has a blank table to work in.
- **The key** draws the starting stack and each choice, with the balance points and the stretches that
  support them. It shows where each wrong choice tips, and has the same table, filled in.

The pages ask for Helvetica or Arial, and otherwise use the computer's own sans-serif font. DejaVu Sans is
the widest font that's catered for.

## Running it

    stet build                  # writes the program to tmp/main

    tmp/main sheet easy 1 > sheet.svg
    tmp/main key easy 1 > key.svg
    tmp/main save hard --out tmp/class --first 11 --count 30
    tmp/main class easy medium hard --students 30 --out tmp/set > marking.txt
    tmp/main class easy hard --students 30 --out tmp/set --example 900 > marking.txt

`save` here saves hard-11-sheet.svg, hard-11-key.svg and so on to 40, replacing files of those names. A
level and a number always give the same puzzle. The exit code is 2 for a wrong command line, and 1 if
a page can't be written.

`class` gives each of 1 to 200 students a puzzle for each of 1 to 6 levels, which may repeat. Each level
counts up from `--first`, or 1, passing over any stack that's already in the set or mirrors one that is.
It saves keys.html and sheets.html, which a browser prints one puzzle to a page. Then it prints the
marking list, with every piece that each wrong choice puts off balance, highest first:

    student 1, easy 1: take C; A tips q right, p right; B tips q left, p left

`--example NUMBER` adds a worked example, which is the puzzle with that number at the first level given.
NUMBER is from 1 to 9223372036854775807, and doesn't count from `--first`. sheets.html then begins with
the example's sheet and its key, each on its own page and labeled "Worked example". keys.html has no page
for it, and the marking list begins with its line:

    example, easy 900: take A; B tips r left, q left; C tips r left

A student's number is also passed over if its stack has the example's shape, since that key could give the
answer away. Two stacks have the same shape if their pieces have the same kinds, sizes and places, directly
or as mirror images, whatever they weigh. Students may share a shape, so long as some weight differs.

If keys.html or sheets.html has no room, or its name is a folder's or a symbolic link's, `class` exits with
1, names the file, prints no list and changes no file. The folder itself may be a link. Any other failure,
or being stopped, may leave sheets.html missing, but never two files from different sets.

A set that needs a number above 9223372036854775807 exits with 2, and saves nothing. The largest set,
1,200 hard puzzles, takes 5 to 9 seconds and 290 MB of memory, and its keys.html is 98 MB.

| Level | Boxes to choose from | Planks |
|-|-|-|
| easy | 3 | 1 |
| medium | 4 | 2 |
| hard | 5 | 3 |

In medium and hard, some wrong box is no heavier than the answer, and some wrong box leaves its own
plank level but tips something further down.

## What's proved and what's tested

Stacks are built at random, and each is checked at run time before it's used. **The check is proved**,
against the torques about each edge, in exact whole numbers. It accepts a stack if and only if:
- every piece rests on just one support, and touches nothing else but what rests on it
- the stack stands
- exactly one uncovered box can be taken with the rest still standing, and that box is the answer
- no balance point is right on an edge, at any level, before or after any uncovered box is taken.

The search also makes **these checks at run time**, and it's proved to return only puzzles that pass:
- every balance point is at least a tenth of a step from each edge, before and after any uncovered box
  is taken
- nothing hangs over an uncovered box, so no two choices share a column
- it has its level's number of choices and planks (that those numbers are the ones above is tested)
- it ends by 25 on the ruler, is no taller than six boxes, and has at most nine pieces besides the choices.

**These are proved outright:**
- Boxes weigh 1 to 9 kg and are 2 steps wide, planks weigh 1 to 4 kg, and no piece reaches left of
  1 on the ruler.
- The list of choices has every uncovered box just once, from left to right, and nothing else.
- The sums behind each balance point are right.
- For a wrong choice, the piece that's found for the key is the highest that goes off balance. Those found
  for the marking list are all that do and no others, highest first. Each tips to the side that's given.
- A balance point's text is the nearest hundredth, with a half rounded up. Rounding never moves a point
  that's a tenth of a step from an edge onto it or across it.
- A class is dealt in order, a puzzle for each student and level, and each is the puzzle that its level
  and number give alone. A worked example comes before them, and is the puzzle that the first level and
  its own number give alone.
- No two puzzles in a set are the same or mirror images, no student's has the example's shape, and no
  number is passed over for another reason. "The same" means that every piece has the same kind, size,
  weight and place. So two students' puzzles may differ in just one weight.
- The only key that's drawn among a set's sheets is the example's.

The compiler also checks that the search and the dealing can't read a clock, a file or the system's random
numbers, that drawing a sheet never calls the code that weighs a load, and that making sheets.html only
calls it to draw a key.

The proofs don't show that the search ends, that nothing panics, or that a set is refused only when its
numbers run out. They also stop short of what's printed and saved. It's only tested that the pages and the
marking list show the right letters, figures and marks, including the answer's letter, and that the sheets
and the keys each go to the right file.

**The rest is only tested:**
- That the search finds a puzzle, and that a number keeps its puzzle from one version to the next.
  test/pinned_puzzles.stet pins the first 1,000 of each level, and 40 of each with large numbers.
- All that's drawn and written on the pages, and the traps in medium and hard. For 100 puzzles of each
  level, test/solve_sheets.py solves the sheet from its picture alone. It checks the letters to circle,
  and compares the key's answer, panels, marks and table with its own work. It also checks that no mark
  is on a letter, and that nothing is painted over a balance point. The sheet's names and table have to
  match the key's, with rows 6 mm high, letters inside their pieces and no figure crowded. It reads
  coordinates and doesn't render.
- That all text is on its page, and clear of other text, the circles and the bear. test/measure_text.py has
  Chromium measure 100 sheets and keys of each level, and two examples. It does that in DejaVu Sans, and in
  Liberation Sans, which has Helvetica's widths. It's skipped where any of the three isn't installed.
- That the example's two pages and line come first, and that after those a set's nth sheet, key and line
  go together. test/mark_class.py deals and marks seven sets from the sheets alone, including the largest,
  and four have an example. It checks that the files hold the single pages, with just the label added,
  and that nothing around those changes from one set to another.
- That a set prints one sheet or key to a page on A4 and US Letter, and that "Worked example" is clear of
  other text. test/print_pages.py has Chromium print the pages and measure the label, and is skipped where
  that isn't installed. No other browser has been tried.
- That nothing on a sheet changes with the weights but their own numbers, so that the drawing adds no
  hint. Some guesses still beat chance, as NOTES.md says.
- That each letter is about as often the answer, which is counted for easy alone.
- The command line and saving. A simulation tries a kill, a power cut, a disk error and a full disk while
  a set is saved, and checks that the two files are never from different sets.

## The code

| In src/ | |
|-|-|
| stack, balance, puzzle | the proved rules: a stack's shape, its physics, and what makes it a puzzle |
| builder, levels | random stacks, and the search for one that suits a level |
| likeness, dealing | which stacks are alike, and who gets which puzzle |
| names, picture, sheet, key | the drawing |
| class_set | a class's two files and its marking list |
| main | the command line |
