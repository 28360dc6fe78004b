#!/bin/sh
# Tests the output and exit codes of the built program, $PROGRAM. It runs in an empty folder.
set -e
set -u

# Runs a command, saves what it prints in the files out and err, and checks its exit code.
expect_exit() {
  expected_code=$1
  shift
  code=0
  "$@" > out 2> err || code=$?
  if [ "$code" != "$expected_code" ]; then
    echo "$*: expected exit code $expected_code, but got $code: $(cat err)"
    exit 1
  fi
}

expect_text() {
  grep -qF -- "$2" "$1" || { echo "expected '$2' in $1, but got: $(cat "$1")"; exit 1; }
}

echo 'turn A B, wait, turn A, wait, turn B, wait, turn B, wait' > answer
expect_exit 0 "$PROGRAM" mark 4 7 --moves 4 --target 9 --answer answer
expect_text out 'Correct: 9:00 in 5 turns and 4 moves.'
expect_exit 1 "$PROGRAM" mark 4 7 --moves 4 --target 10 < answer
expect_text out 'it measures 9:00, not 10:00'

# A comment needn't be UTF-8.
printf '# Ren\351e\nturn A, wait\n' > answer
expect_exit 0 "$PROGRAM" mark 4 --moves 1 --target 4 < answer

printf '# Ren\351e\nName: Ada\nPuzzle 1: spin A\n' > class
expect_exit 5 "$PROGRAM" score 4 --moves 1 --puzzles 1 --class class
expect_text out 'Ada, puzzle 1: Not marked: line 3: '

# Lost output counts for more than an answer that isn't marked.
expect_exit 3 sh -c '"$PROGRAM" score 4 --moves 1 < class > /dev/full'
expect_exit 3 sh -c '"$PROGRAM" score 4 --moves 1 --pupil Ada < class > /dev/full'

expect_exit 0 "$PROGRAM" --help
expect_text out usage
