# Sand Timer Puzzle Maker

`sandtimer` sets and marks puzzles such as "measure nine minutes with a four-minute and a
seven-minute glass". Build it with `stet release -o out/sandtimer`, and put out/ on your PATH.

Each command takes one to three timers, such as `4` or `2:30`, and a limit on moves. The timers are
called A, B and C, in that order. A **turn** is one timer turned over, and a **move** is all the
turns at one moment. Timers may be turned only at the start or when one runs out, and the timing may
begin at any of those moments.

## Find what can be measured

    $ sandtimer explore 4 7 --moves 4
    Timers: A = 4:00, B = 7:00. At most 4 moves.

     1 turn:  4:00   7:00
    2 turns:  3:00   8:00  11:00  14:00
    3 turns:  1:00  10:00  12:00  15:00  18:00  21:00
    4 turns:  5:00   6:00  16:00  17:00  19:00  22:00  25:00  28:00
    5 turns:  2:00   9:00  13:00  24:00

    In all, 24 durations can be measured.

Three awkward timers, such as 3:07, 5:13 and 11:29, take a few seconds at ten moves, and each further
move nearly triples that. So a search stops once it's large (about a gigabyte), and says how many
turns it covered. `--max-turns N` makes it go that far instead, whatever memory it takes.

## Print a worksheet and its key

    sandtimer worksheet 4 7 --moves 4 > sheet.txt
    sandtimer worksheet 4 7 --moves 4 --key > key.txt

A sheet has ten puzzles of up to seven turns, graded from Warm-up to Fiendish. `--puzzles N` and
`--max-turns N` change those numbers. The same options always give the same sheet.

## Mark an answer

    $ echo 'turn A and B, wait for A, start, wait for B' | sandtimer mark 4 7 --moves 4 --target 3
    Measure 3:00.
    Timers: A = 4:00, B = 7:00. At most 4 moves.

    Step  Action      Clock  Timed  A top  A bottom  B top  B bottom
                       0:00      -   0:00      4:00   0:00      7:00
       1  turn A B     0:00      -   4:00      0:00   7:00      0:00
       2  wait for A   4:00      -   0:00      4:00   3:00      4:00
       3  start        4:00   0:00   0:00      4:00   3:00      4:00
       4  wait for B   7:00   3:00   0:00      4:00   0:00      7:00

    Correct: 3:00 in 2 turns and 1 move.

`--answer FILE` reads the answer from a file. Its steps may be on one line or many.

| Step | Meaning |
|-|-|
| `turn A B`, `flip A`, `turn both`, `turn all` | Turn those timers over. |
| `wait for A` | Wait until A runs out. |
| `wait` | Wait until the next timer runs out. |
| `wait 3:00` | Wait that long. A timer has to run out just then. |
| `start`, `stop` | Start and stop timing. Left out, they're the answer's beginning and end. |

Capitals, commas, numbered lines, `# comments` and words such as "and", "then" and "the" are fine.
Two kinds of wording could be misread, so the answer is refused, with the line, and isn't marked:
- "until", "run", "runs" and "out" can only be part of a wait. `wait until A runs out` is fine, but
  `turn A until B runs out` and `Turn B. A runs out.` are refused. Write `wait for A`.
- "a timer", in capitals or not, is refused unless "the" or "timer" comes just before it. So
  `turn the A timer` and `turn timer A, timer B` are fine, but `wait for a timer to run out` isn't.
  Write `wait for A`, or `wait` for whichever runs out next.

The exit code is 0 for success, 1 for a wrong answer, 2 for bad options or an answer that can't be
read, 3 if output was lost, and 4 if `explore` stopped because its search grew large.

## What's proved, and what's tested

**Proved,** for any timers and move limit, where a solution is a list of "turn some timers or none,
and wait for the next to run out":
- A turn swaps a timer's bulbs. A wait drains the running timers equally until the first runs out,
  and loses no sand.
- Each duration that the search finds can be measured within the move limit, in the turns that it
  gives, and in no fewer.
- The search misses no duration: none at all if it finished, and otherwise none within the turns
  that it covered.
- No puzzle that's chosen for a worksheet has a solution within the move limit in fewer turns than
  it's graded at.
- An answer is correct exactly if its replay gets to the end, with the target timed and the moves
  within the limit. The replay's clock and its counts are only tested.

**Checked on every run:** each key's text is read back and marked like a pupil's answer before it's
printed. The program stops unless it's correct, in the stated turns.

**Only tested:** reading times and answers, which puzzles are picked, and the printed pages. The
replay is compared with a grain-by-grain model on random answers, and the search and the worksheets
with a model that tries every solution. Pairs of sample sentences are checked to be read as they were
meant, or else refused.
