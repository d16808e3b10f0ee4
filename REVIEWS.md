# Reviews

## 2027-01-09, at 37969de

**No bug found.**

### What I tried
- Solved 24 full sets with examples (28,824 sheets, with numbers from 1 to near the largest) from the
  sheets alone, in exact fractions, with a solver of my own. Every label, answer, panel verdict, table
  figure and marking line agreed. So did the edge rule and the traps, and no set had a repeat or a mirror
  image. Each letter was about as often the answer, in all three levels. The slowest set took 6 s.
- Had Chromium measure the sheets and keys of about 1,200 puzzles. No text overlapped or left its page,
  and no piece or mark left its panel. A set of 90 with an example printed as 92 sheet pages and 90 keys.
- The edges of the numbers, students and levels, odd spellings of a number, and an example that's a
  student's number or uses up the last one.
- Odd folder names, a linked folder, and a link, folder or pipe in place of a file. A limit on file size,
  a closed output, a run that's stopped while saving, and four runs at once in one folder, 30 times.

### For the owner to decide
None of these counts as a bug, since NOTES.md or README.md allows each one. The worst is first.

1. **The worked example can all but solve a student's puzzle.** With
   `class easy --students 30 --out set --example 860`, student 20 gets easy 20. It's the example's stack,
   except that the box on the ground weighs 6 kg and not 8, which doesn't affect the answer. The two keys
   have the same answer, the same captions and the same row for the plank, and both lines say
   "take C; A tips q right; B tips q right". Rule 8 requires this, since the stacks aren't the same, but
   it goes against the aim of rule 10. For that class, it also happens with examples 820 and, as mirror
   images, 64 and 582, which makes 4 of the numbers from 31 to 1,000. Two students can get such a pair
   too, as easy 10 and 64 are. I saw none in medium or hard. Should these count as repeats?
2. **A run that stops between its two saves leaves keys that don't match the sheets.** I saved
   `class easy --students 3 --first 5000` and then ran the largest easy set into the same folder, with
   Ctrl-C just after keys.html was replaced. The new keys were left beside the old sheets, and both begin
   with "Student 1". Only the small puzzle numbers show that they differ. NOTES.md allows this for a save
   that fails, but README.md doesn't warn of it. Should the old sheets.html be left there?
3. **In a wider font, the example's answer is hard to read.** With DejaVu Sans put in as the font of
   `class hard --students 1 --first 2 --out set --example 267`, "Worked example" runs over the "D" of
   "The bear can take box D". Two columns of the key's table also run together, and the students' sheets
   have text over the circle for A. README.md says which fonts are needed. Is that enough?
4. **`class` saves through a link that `save` refuses.** If keys.html is a link to another file in the
   same folder, that file is replaced, and the exit code is 0. A link that leads out of the folder is
   refused. NOTES.md promises to refuse links only for `save`. Should `class` refuse them too?
