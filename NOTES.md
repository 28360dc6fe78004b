# Notes

## Rules that must always hold
1. Every puzzle on a worksheet can be solved within the move limit, and its key is such a solution.
2. Nobody can solve a puzzle within the move limit in fewer turns than the worksheet says.
3. A worksheet never sets the same duration twice.
4. The program picks the same puzzles with `--extra` as without it.
5. If a duration of up to 999999:59 can be measured, the list has it, and it has nothing else. A list
   that stops short of those says so.
6. A valid answer is marked correct, even if it differs from the key or takes more turns.
7. An answer is never marked correct if it measures the wrong time, takes too many moves, or acts at
   any moment but the start or when a timer runs out.
8. The replay shows the sand as it would really be: a turn swaps the bulbs, it falls at a steady
   rate, and none is lost. It never shows a turn, or a wait, that the pupil didn't ask for.
9. An answer that could be misread is refused, and is marked neither right nor wrong. This covers all
   the wording that README.md and these notes list as refused, such as "timer" or "timers" in a
   `start` step, or a digit straight after a line's first `#`.
10. An answer written in just the words that the sheet teaches is read, and so is every key.
11. Swapping an answer's spaces for other spaces or unseen characters never changes its mark, or
    whether it's refused.
12. `score` numbers the puzzles just as the sheet printed with the same options does, and finds each
    answer right, wrong or refused just as `mark` would find it alone. One that's read but has no
    steps shows `-`. A class file that's refused has none of its answers marked.
13. An answer gets 2 points exactly when it's correct and no correct answer has fewer turns.
14. Every `Name:` and `Puzzle N:` is obeyed, or the class file is refused. No step is dropped, or
    credited to another pupil or puzzle than its headings give.
15. No option that's given is silently replaced by another.

## Other rules
- Turning takes no time, and a timer can't be paused on its side.
- No timer or duration is longer than 999999:59, so that sums can't overflow.
- Waiting for a timer that's already empty takes no time. A plain `wait` with nothing running is wrong.
- Every turn that's written counts, even one that's undone at once or comes after the last wait.
- Besides the wording that README.md lists, rule 9 covers `wait for 4`, `wait until 7:00`, a second
  `start` and any step after `stop`.
- A line, and so a comment, ends at any of Unicode's line endings, such as a carriage return alone.
- A comma, a full stop or a new line doesn't end a step or part "a" from "timer", so
  `turn A, timer B` is refused. Only the next turn, flip, wait, start or stop ends a step.
- Four wordings are reported ahead of any other mistake in an answer, even one on an earlier line:
  "until", "run", "runs" or "out" outside a wait, "a timer", a `start` step with "timer" or "timers",
  and a digit straight after a line's first `#`. The message is about whichever comes first in the
  answer. A `start` step counts from its beginning, so `start a timer` gets the message about `start`.
- The grades are Warm-up (1 or 2 turns), Steady (3 or 4), Tricky (5 or 6) and Fiendish (7 or more).
  A sheet's puzzles are in order of turns, and then of duration.
- A worksheet spreads its puzzles evenly over the numbers of turns, and always has one of the
  hardest. It prefers those whose key turns a running timer, and then the quickest. A timer's own
  length is only set when nothing else is left.
- If there are fewer puzzles than were asked for, the sheet has them all, a note on standard error
  says so, and the exit code is 0. `score` gives the same note, and scores out of that shorter sheet.
  The note counts only the puzzles that the program picks, and not the one from `--extra`.
- The search for the extra puzzle ends as soon as it's found. What was searched to pick the other
  puzzles counts towards the size at which it gives up.
- The characters that count as a space are Unicode's spaces, its control characters and those that
  it calls default ignorable, and also U+2800 (blank braille), U+FFF9 to U+FFFB and U+13430 to U+1343F.
  That goes for headings too, so a tab may part "Puzzle" from its number.
- A heading has no space before its colon, and just one between "Puzzle" and its digits.
  `Puzzle 01:` is puzzle 1. Only that form is refused later in a line, so `# Puzzle2:` and `# Name :`
  are comments. In looking for one, an unseen character counts as a space even inside a name.
- In deciding whether an answer's first step number comes before its steps, any word but those such
  as "and" and "then" counts as a step, even one that can't be read. So `Puzzle 1: my answer`, with
  `1. turn A` below it, has the file refused.
- A name is all the rest of its line, even a `#` and what follows it. Only Unicode's spaces are
  trimmed from it, so any other unseen character, even at either end, is part of the name.
- A line such as `#1 turn B` isn't a comment outside an answer either, so the class file is refused.
- In a class file, bytes that aren't UTF-8 become the replacement character before names are compared.
- `score` prints control characters in a name as escapes, as `mark` does in its messages.
- `--help` prints the help as soon as it's reached, so it isn't refused for being given twice.
- A closed pipe exits with 141, and `--help` to a full disk with 101, though other lost output gives 3.
