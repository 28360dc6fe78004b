# Reviews

## 2027-01-07, at f3648bb

No wrong list, sheet or key was found, and no wrong mark for an answer in the sheet's own words.
There's one cosmetic bug.

### What was tried
- 400 random sets of timers at up to five moves, against a separate model in Python: each list,
  11,568 keys, 1,525 `--extra` times (picks, key, place and refusal) and 18,657 scored answers.
- About 60 oddly worded answers, bad and repeated options, and each gap that the documents name.
- Class files that were joined or cut short, or had odd names, spaces and line endings. A sheet and
  a key piped back in are refused.
- The longest timers, and huge move limits and counts. Each search that gave up at its usual size did
  so within 6 s and 1.3 GB. Nothing panicked.

### Bugs
1. **A tab inside a name is garbled in the class table** (cosmetic). A teacher could get one by pasting
   a first name and a surname from a spreadsheet.

       printf 'Name: Ada\tLee\nPuzzle 1: turn A, wait\n' | sandtimer score 4 7 --moves 4 --puzzles 3

   - Right: `Ada\tLee` or some such escape, since NOTES.md says that `score` prints control characters
     in a name as escapes.
   - Seen: the row says `Ada�Lee`, with U+FFFD. The note below the table, and the page from `--pupil`,
     have a raw tab. The points are right.

### For the owner to decide
None of these breaks a written rule, but each could hurt. All but the last use `4 7 --moves 4`.

1. **A name that isn't seen as a heading gives that pupil's answers to the pupil above,** if the two
   answered different puzzles. Joining files does this when one has no final newline. With
   `score --puzzles 3`, this gives Ada 2 points for Ben's answer, no row for Ben, and exit code 0:

       Name: Ada
       Puzzle 2: turn A, wait # guessName: Ben
       Puzzle 1: turn A B, wait, start, wait

   So does `# Name: Ben` on a line of its own. Without a `#`, or with `Pupil: Ben`, Ada still gets the
   points, but a `?` warns of trouble. Should "Name:" anywhere else in a line be refused?
2. **A second `--extra` silently replaces the first.** `worksheet --puzzles 2 --max-turns 3 --extra 9
   --extra 2` has 2:00 but no 9:00. Should it be refused, or add both?
3. **`score` can't tell that it was given other options than the sheet was.** An easy extra puzzle
   renumbers those after it. For a sheet from `--puzzles 3 --extra 2`, leaving out `--extra` marks
   puzzle 3 as 9:00, though the sheet said 2:00. Only the "Measure" row, or a refused puzzle number,
   shows it. Should the sheet or the key print the `score` command to use?
4. **More wording is marked wrong, where it might be refused.** It's of the kind that you've settled
   ("a few set words, not English"), and README.md's own examples of that are read as it says.
   - `turn A, wait, B, wait` is read with `wait for B`, so it measures 4:00 and not 11:00. It's the same
     with each step on its own line. Yet `wait, then B` is refused.
   - `Turn A and B. Wait. B runs. Start. Wait for B.` waits for B before the start, so it measures 0:00
     and not 3:00.
   - `turn A B, wait for A, timing, wait for B` drops "timing", so it measures 7:00 and not 3:00.
5. **A line that looks blank can turn a right answer above it into `?`.** That's a line with just a
   no-break space, or a joined file that begins with a byte order mark and a comment. Both are allowed
   outside an answer. The note gives the line, but ends `but found ""` with an unseen character.
6. **"To go further, raise --max-turns" may do nothing.**
   `worksheet 3:07 5:13 11:29 --moves 30 --extra 999` gives up after 17 turns, and does just the same
   with `--max-turns 12`. It has to be raised past the number in the message. Should the message say so?
