# Notes

## Open questions about the spec
- **Is a move the same as a turn?** SPEC.md limits *moves* and counts *turns*. Here a turn is one
  timer turned over, and a move is one moment at which any number of timers are turned. Waiting is
  free. Of the readings that we could see, this one rejects the fewest answers.
- **Does the timing have to begin with the first turn?** Here it may also begin later, when a timer
  runs out, so 4:00 and 7:00 can measure 3:00. A teacher who wants it to begin at once will find some
  puzzles graded easier than they expect.

## Rules that must always hold
1. Every puzzle on my worksheet can be solved within the move limit, and its key is such a solution.
2. Nobody can solve a puzzle within the move limit in fewer turns than the worksheet says.
3. If a duration can be measured, the list has it, and it has nothing else. A list that stops short
   says so.
4. A valid answer is marked correct, even if it differs from the key or takes more turns.
5. An answer is never marked correct if it measures the wrong time, takes too many moves, or acts at
   any moment but the start or when a timer runs out.
6. The replay shows the sand as it would really be: a turn swaps the bulbs, it falls at a steady
   rate, and none is lost.

## Other rules
- Every timer begins with all its sand in the bottom bulb, so setting it going costs a turn.
- Turning takes no time, and a timer can't be paused on its side.
