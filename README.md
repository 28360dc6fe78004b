# Sand Timer Puzzle Maker

`sandtimer` is a command for a teacher who runs a logic club. It sets puzzles such as "measure nine
minutes with a four-minute and a seven-minute glass", prints them as a worksheet with a key, and
scores the answers that the class hands in. Any valid answer is accepted, even if it isn't the key's.

It's proved that each puzzle can be solved within the move limit, in the turns that the sheet states
and no fewer, and that an answer that's read is marked by the rules. Whether a pupil's words are read
as they were meant is only tested, and so are the printed pages.
[What's proved, and what's tested](#whats-proved-and-whats-tested) has the details.

## A week of the club

Build the program once, in this folder, and put it on your PATH.

```sh
stet release -o out/sandtimer
export PATH="$PWD/out:$PATH"
```

**Print a sheet.** This one has three puzzles for timers of four and seven minutes, which the sheet
calls A and B. An answer may take at most four moves, and the sheet explains what a move is.

```sh
sandtimer worksheet 4 7 --moves 4 --puzzles 3 > sheet.txt
cat sheet.txt
```

```text
SAND TIMER PUZZLES          Name: ______________________________

Timers: A = 4:00, B = 7:00. At most 4 moves.

Measure each time exactly, in as few turns as you can.

- Every timer begins with its sand in the bottom bulb.
- You may turn timers only at the start, or just as one runs out.
  You may turn a timer that is still running.
- Each timer that you turn over is one turn.
  All the turns at one moment make one move. Waiting is free.
- You may start timing at once, or later, as a timer runs out.

Write your steps in order, with these words:
  turn A       turn timer A over (you may name several timers)
  wait for A   wait until timer A runs out
  start, stop  start and stop timing

Warm-up
-------

 1. Measure 3:00. It can be done in 2 turns.

    ____________________________________________________________________

Steady
------

 2. Measure 1:00. It can be done in 3 turns.

    ____________________________________________________________________

Tricky
------

 3. Measure 9:00. It can be done in 5 turns.

    ____________________________________________________________________

    ____________________________________________________________________
```

**Print its key.** The same options always give the same sheet, so you only have to add `--key`.

```sh
sandtimer worksheet 4 7 --moves 4 --puzzles 3 --key > key.txt
cat key.txt
```

```text
SAND TIMER PUZZLES: KEY

Timers: A = 4:00, B = 7:00. At most 4 moves.
Each answer has the fewest turns. Other answers may be correct too.

Warm-up
-------

 1. Measure 3:00. It can be done in 2 turns.
    turn A B, wait for A, start, wait for B, stop

Steady
------

 2. Measure 1:00. It can be done in 3 turns.
    turn A B, wait for A, turn A, wait for B, start, wait for A, stop

Tricky
------

 3. Measure 9:00. It can be done in 5 turns.
    start, turn A B, wait for A, turn A, wait for B, turn B, wait for A,
    turn B, wait for B, stop
```

**Type the answers into a class file.** Begin each pupil with `Name:`, and each answer with
`Puzzle N:`. You can use any text editor, or this command.

```sh
cat > week1.txt <<'END'
Name: Ada
Puzzle 1: turn A B, wait, start, wait
Puzzle 2: turn A B, wait, turn A, wait, start, turn B, wait for A
Puzzle 3: turn A, wait, turn A, wait
Name: Ben
Puzzle 2: turn C
Puzzle 1: turn both, wait for A,
start, wait for B
END
```

**Score the class.** Give `score` the same timers and options that set the sheet.

```sh
sandtimer score 4 7 --moves 4 --puzzles 3 --class week1.txt
```

```text
Timers: A = 4:00, B = 7:00. At most 4 moves.

Puzzle      1     2     3
Measure  3:00  1:00  9:00  Out of 6
Ada         2     1     0         3
Ben         2     ?     -        2?
Solved      2     1     0

Ada, puzzle 2: Correct: 1:00 in 4 turns and 3 moves. It can be done in 3 turns.
Ada, puzzle 3: Not correct: it measures 8:00, not 9:00.
Ben, puzzle 2: Not marked: line 6: expected a timer (A, B), but found "c"
```

| Score | The answer |
|-|-|
| `2` | is correct, in the sheet's number of turns. |
| `1` | is correct, in more turns. |
| `0` | is wrong. |
| `-` | is missing, or has no steps. |
| `?` | would be refused by `mark`. The total has a `?` too, since it may yet rise. |

"Solved" counts the correct answers. Ben has a `?` because he named a timer that isn't there. You
can correct that line and score the class again, and add `--pupil Ben` for a page to hand back to him.

That's the whole job. The rest of this page gives the finer rules, and two more commands: `mark`
replays one answer, and `explore` lists what some timers can measure.

## Timers, turns and moves

Each command takes one to three timers, such as `4` or `2:30`, and a limit on moves. The timers are
called A, B and C, in that order. An option that's given twice, in its long or short form, is refused.

A **turn** is one timer turned over, and a **move** is all the turns at one moment. Waiting is free.
Every timer begins with all its sand in the bottom bulb, so setting it going costs a turn. Timers may
be turned only at the start or when one runs out, and the timing may begin at any of those moments.

## Worksheets

By default, a sheet has ten puzzles of up to seven turns, graded from Warm-up to Fiendish.
`--puzzles N` and `--max-turns N` change those numbers. The search goes as far as `--max-turns`,
whatever memory that takes.

`--extra TIME` adds a puzzle of your own choice, in its usual place in the order. This sheet has
3:00 and 1:00, as it would without the option, and then the classic 9:00:

    sandtimer worksheet 4 7 --moves 4 --puzzles 2 --max-turns 3 --extra 9

`--puzzles` and `--max-turns` govern only the puzzles that the program picks, so yours may be harder.
It has the key that it would have if it had been picked.
- If the program has picked that time already, the sheet has it once, and a note on standard error
  says so.
- If the time can't be measured within the move limit, it's refused, and no sheet is printed.
- If the search beyond `--max-turns` grows large, it gives up as `explore` does, and no sheet is
  printed. That leaves it open whether the time can be measured. To search further, `--max-turns` has
  to exceed the turns in the message, which may change the other puzzles.

## Class files and scores

`score` needs the same timers, `--moves`, `--puzzles`, `--max-turns` and `--extra` as you gave
`worksheet`. It can't tell which options the sheet had, so check its "Measure" row against the sheet.
It reads the class file from `--class FILE`, or else from standard input.

`--pupil NAME` prints a page to hand back in place of the table, with that pupil's points, all that
`mark` prints for each answer, and the total. The name has to be exactly as it is in the file, except
that in both places each tab inside a name is read as one space.

A line that begins with "name" or "puzzle", in capitals or not and after any spaces, is a heading.
`Name:` begins a pupil, whose name is the rest of that line, trimmed. `Puzzle N:` begins an answer,
which runs to the next heading. Answers may come in any order. Outside a name, spaces and unseen
characters are read as `mark` reads them.

The whole file is refused if it has no pupils, or else, with the line of the first mistake, if it has:
- a heading in any other form, or an empty name
- `Name:` or `Puzzle N:`, in capitals or not, anywhere but as its line's heading, even inside a
  comment, a name or a longer word. `# puzzle 2 was hard` is fine
- exactly the same name twice, or the same puzzle twice for one pupil
- a puzzle that isn't on the sheet, or that comes before any name
- anything but blank lines and comments outside an answer
- an answer whose first step number isn't 1, or comes after one of its steps. The sheet prints `2.`,
  but an answer has to be headed `Puzzle 2:`

Only an answer's first step number is checked. So if its steps begin with `1.`, a later answer that's
headed just `2.` is still joined to it, with no warning.

A line that doesn't begin with "name" or "puzzle" is no heading. That goes for `Pupil: Ben`, and for
`Na me: Ben` with an unseen character in the gap. Below an answer, a would-be heading like that is
read as part of the answer, which shows as `?`, and the later answers go to the pupil above.

A class file should be UTF-8, or its names may be garbled. Names that only look alike are different,
such as "Zoë" with its accent stored in two ways, or a name with and without an unseen character.

## Marking one answer

`mark` replays an answer, shows the sand in each bulb after every step, and says whether it's correct.

    $ echo 'turn A and B, wait for A, start, wait for B' | sandtimer mark 4 7 --moves 4 --target 3
    Measure 3:00.
    Timers: A = 4:00, B = 7:00. At most 4 moves.

    Step  Action      Clock  Timed  A top  A bottom  B top  B bottom
                       0:00      -   0:00      4:00   0:00      7:00
       1  turn A B     0:00      -   4:00      0:00   7:00      0:00
       2  wait for A   4:00      -   0:00      4:00   3:00      4:00
       3  start        4:00   0:00   0:00      4:00   3:00      4:00
       4  wait for B   7:00   3:00   0:00      4:00   0:00      7:00

    Correct: 3:00 in 2 turns and 1 move.

`--answer FILE` reads the answer from a file.

## How an answer is read

`mark` and `score` read an answer in the same way. Its steps may be on one line or many.

| Step | Meaning |
|-|-|
| `turn A B`, `flip A`, `turn both`, `turn all` | Turn those timers over. |
| `wait for A` | Wait until A runs out. |
| `wait` | Wait until the next timer runs out. |
| `wait 3:00` | Wait that long. A timer has to run out just then. |
| `start`, `stop` | Start and stop timing. Left out, they're the answer's beginning and end. |

Capitals, commas, numbered lines, `# comments` and words such as "and", "then" and "the" are fine.
Every kind of space, and every character that can't be seen, counts as one ordinary space, even in
the middle of a word. That includes control characters, but line endings still end lines.

Wording that could be misread is refused, with the line, and the answer isn't marked:
- "until", "run", "runs" and "out" can only be part of a wait. `wait until A runs out` is fine, but
  `turn A until B runs out` and `Turn B. A runs out.` are refused. Write `wait for A`.
- "a timer", in capitals or not, is refused unless "the" or "timer" comes just before it. So
  `turn the A timer` and `turn timer A, timer B` are fine, but `wait for a timer to run out` isn't.
  Write `wait for A`, or `wait` for whichever runs out next.
- A `start` step can't have the word "timer" or "timers", as in `start the timers`. Write `turn A`
  or `start timing`. `stop the timer` is fine.
- A line's first `#` can't have a digit straight after it, as in `#1 turn B`, `wait #2` or `#3 Ada`.
  Write `1. turn B`, `wait for B` or `# 3 Ada`. Once a comment has begun it may say anything, as in
  `# Ada, puzzle #3`.
- "both" or "all" can't share a step with letters, as in `turn both A and B`. Write `turn A B`.
- A wait can't speak of a timer without giving its letter, as in `wait for the timers to run out`, or
  `wait for` with nothing after it. `wait for the timer` is only read if the puzzle has just one.
- A timer has to be plainly part of its step, so `turn A for B`, `wait, run B` and `wait, then B` are
  refused. Write `turn B` or `wait for B`.

The program reads a few set words, not English, so other wording may not be read as it was meant:
- `wait for a run out` and `wait for a stop` wait for A.
- `turn A and the timer` turns only A.
- `wait`, with a lone `7.` on the line below, is a plain `wait`, since that's taken for a step number.
- A time after a plain `wait` is that wait's length, even after a full stop or on a new line. So an
  answer that ends by noting its result, as in `wait. 8:00`, is read as `wait 8:00`.

The replay's Action column shows how an answer was read, so look there if a mark surprises you.

## Finding what can be measured

`explore` lists each duration under the fewest turns that it takes.

    $ sandtimer explore 4 7 --moves 4
    Timers: A = 4:00, B = 7:00. At most 4 moves.

     1 turn:  4:00   7:00
    2 turns:  3:00   8:00  11:00  14:00
    3 turns:  1:00  10:00  12:00  15:00  18:00  21:00
    4 turns:  5:00   6:00  16:00  17:00  19:00  22:00  25:00  28:00
    5 turns:  2:00   9:00  13:00  24:00

    In all, 24 durations can be measured.

The list covers durations up to 999999:59, and leaves out longer ones without saying so.

Three awkward timers, such as 3:07, 5:13 and 11:29, take a few seconds at ten moves, and each further
move nearly triples that. So a search stops once it's large (about a gigabyte), and says how many
turns it covered. `--max-turns N` makes it go that far instead, whatever memory it takes. To search
further, N has to exceed the turns that it covered.

## Exit codes

| Code | Meaning |
|-|-|
| 0 | Success. For `score`, even if answers are wrong. |
| 1 | `mark` found the answer wrong. |
| 2 | The options are bad, the `--extra` time can't be measured, `mark` can't read the answer, or `score` refused the file or the name. |
| 3 | Output was lost. |
| 4 | `explore`, or the search for an `--extra` puzzle, stopped because it grew large. |
| 5 | `score` printed some answer as not marked. |

## What's proved, and what's tested

What's proved holds for every input, while a test tries only some.

The proofs compare the program with two short definitions: src/rules.stet says what each step of an
answer does and when an answer is valid, and src/wording.stet says what each word means. They hold
for any timers, move limit and answer, but say nothing of a run that crashes or runs out of memory.
They cover what the program works out. Reading the options, printing the results and messages, and
giving each result its exit code are only tested.

**Proved of marking:**
- The text that's judged is just what was read from the answer's file or standard input, except that
  bytes that aren't UTF-8 become the replacement character.
- If an answer is read, its steps are just what its words say, in order. No step, timer or time is
  added or dropped, and only comments, step numbers, punctuation and words such as "the" are left
  out. It names only timers that are there, starts the timing once at most, and ends at any `stop`.
- Swapping an answer's spaces for other spaces or unseen characters changes neither its steps nor
  whether it's refused.
- A step only turns a timer more than once if its letter was written that often.
- Four kinds of unclear wording are always refused: "until", "run", "runs" or "out" outside a wait,
  "a timer" without "the" or "timer" just before it, "timer" or "timers" in a `start` step, and a
  digit straight after a line's first `#`.
- After each step, the replay has the sand, clock, timing, turns and moves that the rules give, up
  to the first step that they don't allow. No sand is lost, a timer turns only when a step says so,
  and time passes only up to a moment when a timer runs out.
- An answer that's read is marked correct if it's valid, and otherwise wrong. One that's refused is
  marked neither.

**Proved of the search and the worksheets:**
- Each duration that the search finds can be measured within the move limit, in the turns that it
  gives. No correct answer has fewer.
- A search that finishes misses no duration up to 999999:59. One that stops early misses none that
  can be measured in the turns that it covered.
- No correct answer to a puzzle has fewer turns than the sheet states.
- The steps of each key solve its puzzle within the move limit, in just the stated turns.
- A sheet's puzzles all have different durations, and are for the timers and limit that were given.
- With `--extra`, a sheet has that time, every puzzle that the program picked, and no other. The
  program picks before it searches for the extra time, and never looks past `--max-turns` to do so.
- An `--extra` time that can be measured is never called impossible, though the search may give up.

**Proved of scoring,** provided that each line of the class file is understood, which is only tested:
- The class has just the pupils in the `Name:` headings, in order. Each answer is all the text from
  its heading to the next, and goes to that puzzle and to the pupil last named. No answer is dropped
  or made up. A file with writing outside an answer is refused, unless that's a comment.
- If a file is read, each `Name:` and `Puzzle N:` in it begins its line and is taken for a heading.
- If a file is read, and an answer has step numbers, the first is 1 and comes before all its steps.
- Each answer is read and judged as `mark` would do it. It's left unmarked exactly when `mark` would
  refuse it, and counts as no answer exactly when it's missing or has no steps.
- An answer gets 2 points exactly when it's correct and no correct answer has fewer turns. Any other
  correct answer gets 1, and a wrong one gets 0.
- The table is made from every pupil's own scores, and a `--pupil` page from that pupil's.

**The wording of each key is checked on every run.** Before it's printed, it's read back and marked
like a pupil's answer, and the program stops unless it's correct, in the stated turns.

**These things are only tested:**
- That a well-written answer, such as one in the sheet's own words, is read and not refused, on
  generated answers in several layouts.
- That the words mean what the pupil meant, and that the other unclear wording above is refused.
  Pairs of sample sentences are read as meant or refused.
- That an option is refused if it's given twice. Each one in `--help` is tried, in each form.
- How many puzzles a sheet has, and which are picked.
- That the extra puzzle has the key and the place that it would have if it had been picked, and that
  its search only gives up when it's large. Generated sheets are compared with and without `--extra`,
  and have to have the same picked puzzles.
- The printed pages, including the line that says a list stops short. For generated timers, the
  list, the sheet and the key are read back and compared with a model that tries every solution, and
  the replay's table with the replay. Each rule on the sheet is tried on an answer that depends on it.
- Understanding each line of a class file: telling headings, blank lines and comments from other
  lines, reading a heading's name or number, and keeping the steps on the same line as `Puzzle N:`.
- That swapping the spaces of a class file, outside its names, doesn't change how it's divided up or
  whether it's refused.
- That a refusal gives the line of the first mistake.
- That a tab in a name is a space, that a repeated name is refused, and that a well-written class
  file isn't.
- That `score` numbers its puzzles as the printed sheet does. The two commands share the code that
  sets them, and a printed key, with or without `--extra`, is handed in and has to get full points.
- What `score` prints, including its totals and line numbers. For generated classes, each row and
  page is compared with what `mark` prints for each answer alone.

The replay is also compared with a grain-by-grain model, as a second opinion on src/rules.stet.

## Working on the program

`stet prove --thorough` proves the claims, and `stet test --thorough --scripts` runs the tests.
NOTES.md has the rules that must always hold, and the smaller ones that this page leaves out.

| To change | Look in src/ at |
|-|-|
| The options, messages and exit codes | main.stet |
| What's printed | pages.stet |
| How an answer is read | characters.stet, words.stet, clarity.stet and answers.stet, in that order |
| How an answer is replayed and marked | sand.stet and marking.stet |
| Class files and points | classes.stet and scoring.stet |
| Which puzzles a sheet has | worksheets.stet |
| The search | plans.stet, visits.stet and search.stet, with a proof in coverage.stet |

Most modules have their tests beside them. The tests in src/commands/ run whole commands, and the
scripts in test/ run the built program. The definitions in src/rules.stet and src/wording.stet, and
the slow model in src/model.tests, repeat the rules on purpose, so keep them apart from the code.
