# Which Box Can Go

This program makes picture questions about the center of mass, for a physics teacher. Each puzzle shows a
precarious stack of hive boxes and planks, and asks which box a bear can take without toppling the rest.
Exactly one can go.

The student's **sheet** shows the stack on a ruler, with every weight and position, and has a blank table to
work in. The teacher's **key** marks the balance points, shows where each wrong choice tips, and has the same
table, filled in.

## Making and printing a class set

Run these two commands in this folder. The first builds the program, and the second gives each of two
students an easy puzzle and a medium one, after a worked example.

    stet build
    tmp/main class easy medium --students 2 --example 900 --out tmp/set

The second command prints the marking list:

    example, easy 900: take A; B tips r left, q left; C tips r left
    student 1, easy 1: take C; A tips q right, p right; B tips q left, p left
    student 1, medium 1: take B; A tips t right, s right, r right, q right; C tips q left; D tips r left, q left, p left
    student 2, easy 2: take A; B tips r left; C tips r left
    student 2, medium 2: take C; A tips q right, p right; B tips s left, r left; D tips q left

Each line gives the answer, and then every piece that each wrong choice puts off balance, highest first. The
choices are lettered A, B, C and so on from the left, and the pieces that carry others are p, q, r and so on.

It also saves two files. Open **tmp/set/sheets.html** in a browser and print it for the class, and print
**tmp/set/keys.html** for yourself. Each sheet or key takes one page of A4 or US Letter. The pages ask for
Helvetica or Arial, and otherwise use the computer's own sans-serif font, which may be as wide as DejaVu Sans.

You can name 1 to 6 levels, which may repeat, and each student gets a puzzle for each one. `class` has these
options, and needs the first two:
- `--students N` is the size of the class, from 1 to 200.
- `--out FOLDER`, or `-o FOLDER`, is where the two files go. They replace any old ones.
- `--first N` is the number that each level counts up from, which is otherwise 1.
- `--example NUMBER` adds the puzzle with that number, at the first level given, as a worked example. Its
  sheet and its key begin sheets.html, labeled "Worked example", and keys.html has no page for it. It's an
  extra puzzle, and has no effect on where the students' numbers start.

A number is passed over if its stack is already in the set, or mirrors one that is. It's also passed over if
it has the example's shape, since that key could give the answer away, so with `--example 1`, student 1 gets
puzzle 2. Two stacks have the same shape if their pieces have the same kinds, sizes and places, directly or
as mirror images, whatever they weigh. Students may share a shape, so long as some weight differs.

The largest set, 1,200 hard puzzles, takes 5 to 9 seconds and 290 MB of memory, and its keys.html is 98 MB.

## Making single puzzles

A level and a number always give the same puzzle. The numbers run from 1 to 9223372036854775807.

    tmp/main sheet easy 1 > tmp/sheet.svg
    tmp/main key easy 1 > tmp/key.svg
    tmp/main save hard --out tmp/week --first 11 --count 3

`sheet` and `key` each print one SVG page. `save` prints nothing, and saves both pages of several puzzles,
here from hard-11-sheet.svg to hard-13-key.svg. Unlike `class`, it doesn't pass over repeats.
- `--out FOLDER`, or `-o FOLDER`, is where the pages go, and is needed. They replace files of the same names.
- `--first N` is the first puzzle's number, which is otherwise 1.
- `--count N` is how many puzzles to make, which is otherwise 1.

## When something goes wrong

The program exits with 2, and saves nothing, if the command line is wrong or would need too large a number.
It exits with 1 if something can't be saved or printed.

`class` and `save` make their folder if it's missing, and the folder may be a symbolic link. If keys.html or
sheets.html has no room, or its name is a folder's or a link's, `class` names the file, prints no list and
changes no file. Any other failure, or being stopped, may leave sheets.html missing, but never leaves two
files from different sets.

## The puzzles

| Level | Boxes to choose from | Planks |
|-|-|-|
| easy | 3 | 1 |
| medium | 4 | 2 |
| hard | 5 | 3 |

Each letter is as likely as any other to be the answer. Medium and hard have two traps: some wrong box is no
heavier than the answer, and some wrong box leaves its own plank level but tips something further down.

Every stack keeps within these limits:
- Boxes weigh 1 to 9 kg and are 2 steps wide, and planks weigh 1 to 4 kg.
- It lies between 1 and 25 on the ruler, is no taller than six boxes, and has at most nine pieces besides
  the choices.
- Nothing hangs over a box that the bear may take.

## What's proved and what's tested

`stet prove` checks the proofs, and `stet test --scripts` runs the tests. Each script in test/ says in its
heading how it works.

Stacks are built at random, and **each is checked at run time by code that's proved** in exact whole numbers.
The search returns only stacks that pass, so in every puzzle:
- Each piece rests on just one support, and touches nothing else but what rests on it.
- The stack stands, and exactly one uncovered box, the answer, can be taken with the rest still standing.
- Every balance point is at least a tenth of a step from each edge, before and after any one choice is taken.
- The stack has its level's number of choices and planks, and keeps within the limits above.

**These are proved too:**
- The choices are all the uncovered boxes, each just once, from left to right.
- The sums behind each balance point are right. It's shown to the nearest hundredth, with a half rounded up,
  which never moves it onto an edge or across one.
- For a wrong choice, the piece that's found for the key is the highest that goes off balance. Those found
  for the marking list are all that do and no others, highest first. Each tips to the side that's given.
- A class is dealt in order, after any example, and each puzzle is the one that its level and number give.
- No two puzzles in a set are the same or mirror images, no student's has the example's shape, and no number
  is passed over for another reason.
- The only key that's drawn among a set's sheets is the example's. Nothing else there, and no single sheet,
  calls the code that weighs a load.
- The search and the dealing can't read a clock, a file or the system's random numbers.

The proofs don't show that the search ends, that nothing panics, or that a set is refused only when its
numbers run out. They also stop short of what's printed and saved. **These are only tested:**
- The search finds a puzzle, and a number keeps its puzzle from one version to the next.
- The levels have the table's numbers and the traps. In easy, each letter is about as often the answer.
- The pages and the marking list show the right letters, figures and marks, including the answer's letter.
- Nothing on a sheet changes with the weights but their own numbers. Some guesses still beat chance, as
  NOTES.md says.
- A set's sheets, keys and lines go together, and each page goes to the right file.
- The pages are legible in Helvetica's widths and in DejaVu Sans, and a set prints one sheet or key to a
  page. Only Chromium is tried, and the scripts that need it or a font are skipped where that's missing.
- The command line and saving work as described. A set's two files never mismatch after a simulated kill,
  power cut, disk error or full disk.

## The code

A module's tests are beside it, in the .tests file of the same name. NOTES.md lists the rules that must
always hold.

| In src/ | What it's for |
|-|-|
| stack, balance, puzzle | the proved rules: a stack's shape, its physics, and what makes it a puzzle |
| builder, levels | random stacks, and the search for one that suits a level |
| likeness, dealing | which stacks are alike, and who gets which puzzle |
| names, page, picture | what the sheet and the key have in common |
| sheet | the student's page |
| key, key_panel, key_table, rounding | the teacher's page |
| class_set | a class's two files and its marking list |
| saving | saving a batch or a set safely |
| main | the command line |
