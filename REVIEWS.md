# Reviews

## 2027-01-07, at f3648bb

No wrong list, sheet or key was found, and no wrong mark for an answer in the sheet's own words.
There's one cosmetic bug.

### What was tried
- 400 random sets of timers at up to five moves, against a separate model in Python: each list,
  11,568 keys, 1,525 `--extra` times (picks, key, place and refusal) and 18,657 scored answers.
- About 60 oddly worded answers, bad and repeated options, and each gap that the documents name.
- Class files that were joined or cut short, or had odd names, spaces and line endings. A sheet and
  a key piped back in are refused.
- The longest timers, and huge move limits and counts. Each search that gave up at its usual size did
  so within 6 s and 1.3 GB. Nothing panicked.

### Bugs
1. **A tab inside a name is garbled in the class table** (cosmetic). A teacher could get one by pasting
   a first name and a surname from a spreadsheet.

       printf 'Name: Ada\tLee\nPuzzle 1: turn A, wait\n' | sandtimer score 4 7 --moves 4 --puzzles 3

   - Right: `Ada\tLee` or some such escape, since NOTES.md says that `score` prints control characters
     in a name as escapes.
   - Seen: the row says `Ada�Lee`, with U+FFFD. The note below the table, and the page from `--pupil`,
     have a raw tab. The points are right.

### For the owner to decide
None of these breaks a written rule, but each could hurt. All but the last use `4 7 --moves 4`.

1. **A name that isn't seen as a heading gives that pupil's answers to the pupil above,** if the two
   answered different puzzles. Joining files does this when one has no final newline. With
   `score --puzzles 3`, this gives Ada 2 points for Ben's answer, no row for Ben, and exit code 0:

       Name: Ada
       Puzzle 2: turn A, wait # guessName: Ben
       Puzzle 1: turn A B, wait, start, wait

   So does `# Name: Ben` on a line of its own. Without a `#`, or with `Pupil: Ben`, Ada still gets the
   points, but a `?` warns of trouble. Should "Name:" anywhere else in a line be refused?
2. **A second `--extra` silently replaces the first.** `worksheet --puzzles 2 --max-turns 3 --extra 9
   --extra 2` has 2:00 but no 9:00. Should it be refused, or add both?
3. **`score` can't tell that it was given other options than the sheet was.** An easy extra puzzle
   renumbers those after it. For a sheet from `--puzzles 3 --extra 2`, leaving out `--extra` marks
   puzzle 3 as 9:00, though the sheet said 2:00. Only the "Measure" row, or a refused puzzle number,
   shows it. Should the sheet or the key print the `score` command to use?
4. **More wording is marked wrong, where it might be refused.** It's of the kind that you've settled
   ("a few set words, not English"), and README.md's own examples of that are read as it says.
   - `turn A, wait, B, wait` is read with `wait for B`, so it measures 4:00 and not 11:00. It's the same
     with each step on its own line. Yet `wait, then B` is refused.
   - `Turn A and B. Wait. B runs. Start. Wait for B.` waits for B before the start, so it measures 0:00
     and not 3:00.
   - `turn A B, wait for A, timing, wait for B` drops "timing", so it measures 7:00 and not 3:00.
5. **A line that looks blank can turn a right answer above it into `?`.** That's a line with just a
   no-break space, or a joined file that begins with a byte order mark and a comment. Both are allowed
   outside an answer. The note gives the line, but ends `but found ""` with an unseen character.
6. **"To go further, raise --max-turns" may do nothing.**
   `worksheet 3:07 5:13 11:29 --moves 30 --extra 999` gives up after 17 turns, and does just the same
   with `--max-turns 12`. It has to be raised past the number in the message. Should the message say so?

## 2027-01-07, second review, at afb12aa

This looked where the review above didn't. It found one small bug, which breaks a rule in NOTES.md but
always shows a `?` or a refusal. The code is as it was, so the bug and the gaps above are still open.

### What was tried
- Which puzzles are picked: 2,828 sheets for 400 random sets of timers, some of equal length, at up to
  seven moves and ten turns. All kept NOTES.md's rules on count, spread, preference, order and grades.
- 2,685 keys, reworded as numbered sentences and handed in. All got full points, and the times and
  sand in each row of their `--pupil` pages matched a separate model.
- 6,000 jumbles of words, headings, control characters and broken UTF-8. Nothing panicked, and where
  there was no heading, `score` gave the same replay or refusal as `mark`.
- A class file that was linked, cut short, replaced during a run, sent in slow pieces, or in an older
  encoding. Closed input and output. The output of `score` and `mark` piped back in is never marked.
- Names in other scripts, stray arguments, and answers that note the time on the clock.
- 30 deep or wide searches, including timers of very different lengths. The worst took 7 s and 0.5 GB.
- README.md's build command works on a fresh clone.

### Bugs
1. **An unseen control character before `Name:` gives that pupil's answers to the pupil above.**
   Windows' `copy a.txt+b.txt` ends the joined file with one, Ctrl-Z, so it would come before the name
   of a late pupil who's added at the end.

       printf 'Name: Ada\nPuzzle 2: turn A, wait\n\032Name: Ben\nPuzzle 1: turn A B, wait, start, wait\n' |
         sandtimer score 4 7 --moves 4 --puzzles 3

   - Right: Ada has `- 0 -` and Ben has `2 - -`. NOTES.md says that "characters that can't be seen" may
     come before a heading, so that answers don't go to the pupil above (rule 14).
   - Seen: Ada has `2 ? -`, with Ben's 2 points, and there's no row for Ben. The exit code is 5, and the
     note says only `line 3: expected turn, wait, start or stop, but found "ben"`. If both answered
     puzzle 1, the file is refused with `"Ada" has already answered puzzle 1`.
   - NUL and DEL do the same, and so does a no-break space in a Windows-1252 file (byte A0).

### For the owner to decide
None of these breaks a written rule. The first three give no warning. All use `4 7 --moves 4`.

1. **An answer that's numbered as on the sheet is joined to the answer above.** The sheet prints `2.`,
   and never `Puzzle 2:`, but `score` takes `2.` for a step number. Both of these are right, yet Ada gets
   `0 -`, "it measures 11:00, not 3:00", and exit code 0:

       Name: Ada
       Puzzle 1: turn A B, wait, start, wait
       2. turn A, wait, turn A, wait

   A Markdown heading, `## Puzzle 2:`, is a comment, so the steps below it are joined in the same way,
   and any on its own line are left out. Should the sheet say `Puzzle 2:`, and `# Puzzle 2:` be refused?
2. **A time that's only noted after a plain `wait` becomes that wait's length.** README.md's limit of
   "a few set words, not English" covers this, but pupils often end by writing down their result.
   - `turn A, wait, turn A, wait. 8:00` is marked wrong for 8:00, as `wait 8:00`.
   - `turn A B, wait` measures 4:00, but with `7:00` on the next line it's marked correct for 7:00.

   Should a time be refused if a full stop or a new line parts it from its `wait`?
3. **A second `--class` silently replaces the first,** as a second `--extra` does.
   `score --class ada.txt --class ben.txt` prints a table with just Ben. And a second time after one
   `--extra` becomes a timer: `worksheet --extra 9 2` sets a sheet with C = 2:00. Should both be refused?
4. **`--pupil` can refuse a name that looks exactly right.** README.md says that it has to be exact, but
   a teacher can't see or type the difference.
   - In a Windows-1252 file, José shows as `Jos�`. Both `--pupil José` and the file's own bytes are
     refused. In Windows-1251, Иван and Олег count as the same name, so the whole file is refused.
   - A direction mark pasted in with a Hebrew name is printed as `\xe2\x80\x8f`, and has to be typed.
   - "Zoë" with its accent stored in two ways makes two rows that look the same.

   Should a file that isn't UTF-8 get a message that says so, and names be compared as they look?
