#!/bin/sh
# Tests the output and exit codes of the built program, $PROGRAM. It runs in an empty folder.
set -eu

# Runs a command, saves what it prints in the files out and err, and checks its exit code.
expect_exit() {
  expected_code=$1
  shift
  code=0
  "$@" > out 2> err || code=$?
  if [ "$code" != "$expected_code" ]; then
    echo "$*: expected exit code $expected_code, but got $code: $(cat err)"
    exit 1
  fi
}

expect_text() {
  grep -qF -- "$2" "$1" || { echo "expected '$2' in $1, but got: $(cat "$1")"; exit 1; }
}

printf 'joint A 0 1\njoint B 0 0\nsupport A pin\nmember A B 50 10\nload B\n' > hook
expect_exit 0 "$PROGRAM" hook
expect_text out 'falls at 50 N'

expect_exit 2 "$PROGRAM" missing
expect_text err 'no such file or folder'

# However the description arrives, and whatever it's called, the picture never takes its place.
by_name() { "$PROGRAM" "$1" -o "$2"; }
by_redirect() { "$PROGRAM" -o "$2" < "$1"; }
by_pipe() { cat "$1" | "$PROGRAM" -o "$2"; }

cp hook kept
ln -s hook soft
ln hook hard
ln -s loop loop
for way in by_name by_redirect by_pipe; do
  for input in hook soft hard; do
    for output in hook ./hook soft hard; do
      expect_exit 2 $way $input $output
      expect_text err 'would overwrite'
      cmp $output kept
    done
  done

  for output in loop . hook/picture missing/picture "$(printf %0300d 0)"; do
    expect_exit 3 $way hook "$output"
  done
done

expect_exit 0 "$PROGRAM" --help
expect_text out usage
expect_text out '--max-layers N'
