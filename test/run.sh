#!/bin/sh
# Tests the output and exit codes of the built program, $PROGRAM. It runs in an empty folder.
set -e
set -u
. "$(dirname "$0")/expect.sh"

echo 'turn A B, wait, turn A, wait, turn B, wait, turn B, wait' > answer
expect_exit 0 "$PROGRAM" mark 4 7 --moves 4 --target 9 --answer answer
expect_text out 'Correct: 9:00 in 5 turns and 4 moves.'
expect_exit 1 "$PROGRAM" mark 4 7 --moves 4 --target 10 < answer
expect_text out 'it measures 9:00, not 10:00'

# A comment needn't be UTF-8.
printf '# Ren\351e\nturn A, wait\n' > answer
expect_exit 0 "$PROGRAM" mark 4 --moves 1 --target 4 < answer

printf '# Ren\351e\nName: Ada\nPuzzle 1: spin A\n' > class
expect_exit 5 "$PROGRAM" score 4 --moves 1 --puzzles 1 --class class
expect_text out 'Ada, puzzle 1: Not marked: line 3: '

# Lost output counts for more than an answer that isn't marked.
expect_exit 3 sh -c '"$PROGRAM" score 4 --moves 1 < class > /dev/full'
expect_exit 3 sh -c '"$PROGRAM" score 4 --moves 1 --pupil Ada < class > /dev/full'

expect_exit 0 "$PROGRAM" --help
expect_text out usage
