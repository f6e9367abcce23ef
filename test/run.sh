#!/bin/sh
# Tests the output and exit codes of the built program, $PROGRAM.
set -eu

sample=$(cd "$(dirname "$0")/../sample" && pwd)
cd "$DATA"  # An empty folder.

# Runs a command, saves what it prints in the files out and err, and checks its exit code.
expect_exit() {
  expected_code=$1
  shift
  code=0
  "$@" > out 2> err || code=$?
  if [ "$code" != "$expected_code" ]; then
    echo "$*: expected exit code $expected_code, but got $code: $(cat err)"
    exit 1
  fi
}

expect_text() {
  grep -qF -- "$2" "$1" || { echo "expected '$2' in $1, but got: $(cat "$1")"; exit 1; }
}

expect_exit 0 "$PROGRAM" "$sample/menu.json" "$sample/order.json"
diff "$sample/receipt.txt" out

expect_exit 0 "$PROGRAM" "$sample/menu.json" - < "$sample/order.json"
diff "$sample/receipt.txt" out

expect_exit 2 "$PROGRAM" "$sample/menu.json" missing
expect_text err 'no such file or folder'

expect_exit 0 "$PROGRAM" --help
expect_text out usage

expect_exit 2 "$PROGRAM" "$sample/menu.json"
expect_text err 'too few arguments'

# Runs a command whose output goes to a pipe that nobody will ever read.
into_closed_pipe() {
  python3 -c '
import os, subprocess, sys
reader, writer = os.pipe()
os.close(reader)
sys.exit(subprocess.run(sys.argv[1:], stdout=writer).returncode)' "$@"
}

with_output_closed() { "$@" >&-; }

for lose_output in into_closed_pipe with_output_closed; do
  expect_exit 3 $lose_output "$PROGRAM" "$sample/menu.json" "$sample/order.json"
  expect_text err 'the output is incomplete'

  expect_exit 3 $lose_output "$PROGRAM" --help
  expect_text err 'the output is incomplete'
done
