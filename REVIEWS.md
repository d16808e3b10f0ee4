# Reviews

## 2027-01-09, at 37969de

**No bug found.**

### What I tried
- Solved 24 full sets with examples (28,824 sheets, with numbers from 1 to near the largest) from the
  sheets alone, in exact fractions, with a solver of my own. Every label, answer, panel verdict, table
  figure and marking line agreed. So did the edge rule and the traps, and no set had a repeat or a mirror
  image. Each letter was about as often the answer, in all three levels. The slowest set took 6 s.
- Had Chromium measure the sheets and keys of about 1,200 puzzles. No text overlapped or left its page,
  and no piece or mark left its panel. A set of 90 with an example printed as 92 sheet pages and 90 keys.
- The edges of the numbers, students and levels, odd spellings of a number, and an example that's a
  student's number or uses up the last one.
- Odd folder names, a linked folder, and a link, folder or pipe in place of a file. A limit on file size,
  a closed output, a run that's stopped while saving, and four runs at once in one folder, 30 times.

### For the owner to decide
None of these counts as a bug, since NOTES.md or README.md allows each one. The worst is first.

1. **The worked example can all but solve a student's puzzle.** With
   `class easy --students 30 --out set --example 860`, student 20 gets easy 20. It's the example's stack,
   except that the box on the ground weighs 6 kg and not 8, which doesn't affect the answer. The two keys
   have the same answer, the same captions and the same row for the plank, and both lines say
   "take C; A tips q right; B tips q right". Rule 8 requires this, since the stacks aren't the same, but
   it goes against the aim of rule 10. For that class, it also happens with examples 820 and, as mirror
   images, 64 and 582, which makes 4 of the numbers from 31 to 1,000. Two students can get such a pair
   too, as easy 10 and 64 are. I saw none in medium or hard. Should these count as repeats?
2. **A run that stops between its two saves leaves keys that don't match the sheets.** I saved
   `class easy --students 3 --first 5000` and then ran the largest easy set into the same folder, with
   Ctrl-C just after keys.html was replaced. The new keys were left beside the old sheets, and both begin
   with "Student 1". Only the small puzzle numbers show that they differ. NOTES.md allows this for a save
   that fails, but README.md doesn't warn of it. Should the old sheets.html be left there?
3. **In a wider font, the example's answer is hard to read.** With DejaVu Sans put in as the font of
   `class hard --students 1 --first 2 --out set --example 267`, "Worked example" runs over the "D" of
   "The bear can take box D". Two columns of the key's table also run together, and the students' sheets
   have text over the circle for A. README.md says which fonts are needed. Is that enough?
4. **`class` saves through a link that `save` refuses.** If keys.html is a link to another file in the
   same folder, that file is replaced, and the exit code is 0. A link that leads out of the folder is
   refused. NOTES.md promises to refuse links only for `save`. Should `class` refuse them too?

## 2027-01-09, at 6f3025d

**No bug found.** This review looked where the one above didn't.

### What I tried
- The key's marks, for the first 4,000 puzzles of each level. They pass test/solve_sheets.py's checks of the
  picture, which the gate runs on 100. By my own checks, no tilted load runs into another piece, no two
  triangles overlap, and no piece is painted over a mark or a letter. In 2,000 each of medium and hard, the
  tilt moved a mark by at most 0.51 of a step, as NOTES.md says.
- 180 sets of 1,200, with numbers from 1, across 2^31, 2^32, 2^53 and 2^62, and at random. None panicked,
  and the slowest took 7 s. An answer's letter says nothing about the next three numbers', or about
  another level's.
- The tickets' "as before" rules, against builds of older commits. Without `--example`, three sets and 900
  saved puzzles are byte for byte those of 645d205. Those 900 have the pieces and answers of 3641b38.
- Printing in Chromium. A single SVG prints at full size on one US Letter page. The largest set, with an
  example, prints as 1,202 pages of sheets in 40 s, and 1,200 of keys in 2 minutes.
- Options that are repeated, joined, shortened or among the levels, and an `--out` that's empty, `-` or not
  UTF-8. A private keys.html stays private when it's replaced. A signal during its save leaves the old
  files whole, and a hidden part file that the next run removes. A locked folder is waited for, and a slow
  pipe gets the whole page. `save --count 10000` takes 6 s and 13 MB.

### For the owner to decide
Neither counts as a bug, since NOTES.md allows each one. The four questions above still stand.

1. **In medium, a stack's shape nearly settles its answer, whatever the weights.** This widens question 1
   above. Among the first 3,000, 234 pairs have the same pieces in the same places, and 225 of those have the
   same answer. With `class medium --students 30 --out set --example 499`, student 1's stack is the example's
   with other weights, and both answers are B. So it is with example 42 and student 21, where both are D.
   It's rare: for that class, only those two of the numbers from 31 to 1,000 do this, mirror images aside.
   Rule 8 requires it. Should a student's number be passed over if it has the example's shape?
2. **One guess does better than those that NOTES.md lists, and needs no weights.** In 980 of the first 3,000
   easy puzzles, just one choice stands on another box, and in 71% of those it's the answer, as A is in easy
   900. It's settled that a guess may beat chance, but was that meant to go this far?
