#!/bin/sh
# Runs the built program, $PROGRAM, on the largest inputs. It runs in an empty folder.
set -e
. "$(dirname "$0")/expect.sh"

"$PROGRAM" explore 3:07 5:13 11:29 --moves 8 > out
grep -qF 'In all, 1,170 durations' out

# No machine could finish this search, so it has to stop and say so.
expect_exit 4 "$PROGRAM" explore 3:07 5:13 11:29 --moves 9223372036854775807
grep -qF 'there may be more' out
grep -qF -- --max-turns err

# A worksheet only searches as far as its hardest puzzle, whatever the move limit.
"$PROGRAM" worksheet 3:07 5:13 11:29 --moves 9223372036854775807 --key > out
test "$(grep -c 'It can be done' out)" = 10

# The search for an extra puzzle stops where explore's does, and then nothing is printed.
echo 'Name: Ada' > class
for command in worksheet score; do
  expect_exit 4 "$PROGRAM" $command 3:07 5:13 11:29 --moves 1000 --extra 999999:59 < class
  test ! -s out
  grep -qF 'the search grew large' err
done

# The last turn takes this search past that size, but it has found the puzzle by then.
"$PROGRAM" worksheet 3:07 5:13 11:29 --moves 1000 --extra 195:13 --key > out
grep -qF '11. Measure 195:13. It can be done in 17 turns.' out

# With one timer, the search is millions of turns deep before it's large.
expect_exit 4 "$PROGRAM" worksheet 0:02 --moves 9223372036854775807 --extra 0:01
"$PROGRAM" worksheet 0:01 --moves 100000 --extra 1666:40 --key > out 2> err
grep -qF 'Measure 1666:40. It can be done in 100,000 turns.' out

# This checks a key for every duration.
"$PROGRAM" worksheet 3:07 5:13 11:29 --moves 8 --max-turns 24 --puzzles 9223372036854775807 --key \
  > out 2> err
test "$(grep -c 'It can be done' out)" = 1170

awk 'BEGIN { for (i = 0; i < 100000; i++) print "turn A, wait" }' > answer
"$PROGRAM" mark 0:01 --moves 100000 --target 1666:40 < answer > out
grep -qF 'Correct: 1666:40 in 100,000 turns' out

{ printf 'Name: Ada\nPuzzle 1:\n'; cat answer; } > class
"$PROGRAM" score 0:01 --moves 1 --pupil Ada < class > out 2> err
grep -qF 'Not correct: it measures 1666:40, not 0:01.' out

awk 'BEGIN {
  for (i = 0; i < 50000; i++) {
    print "Name: Pupil " i
    print "Puzzle 1: turn A B, wait, start, wait\nPuzzle 2: turn A, wait\nPuzzle 3: stop"
  }
}' > class
"$PROGRAM" score 4 7 --moves 4 --puzzles 3 < class > out
grep -qE '^Solved +50000 +0 +0$' out
test "$(grep -c 'Not correct' out)" = 100000

# A first step number is found below 100,000 other lines.
{ printf 'Name: Ada\nPuzzle 1:\n'; cat answer; echo '2. wait'; } > class
expect_exit 2 "$PROGRAM" score 4 7 --moves 4 < class
grep -qF 'line 100003 of the class file' err

# One line has 500,000 unseen characters, and as many beginnings of a heading.
awk 'BEGIN {
  printf "Name: Ada\nPuzzle 1: turn A B, wait, start, wait #"
  for (i = 0; i < 500000; i++) printf "puzzle\302\2401"
}' > class
"$PROGRAM" score 4 7 --moves 4 --puzzles 1 --max-turns 2 < class > out
grep -qE '^Ada +2 +2$' out
