#!/bin/sh
# Tests the output and exit codes of the built program, $PROGRAM. It runs in an empty folder.
set -eu
example=$(dirname "$0")/../example

# Runs a command, saves what it prints in the files out and err, and checks its exit code.
expect_exit() {
  expected_code=$1
  shift
  code=0
  "$@" > out 2> err || code=$?
  if [ "$code" != "$expected_code" ]; then
    echo "$*: expected exit code $expected_code, but got $code: $(cat err)"
    exit 1
  fi
}

expect_text() {
  grep -qF -- "$2" "$1" || { echo "expected '$2' in $1, but got: $(cat "$1")"; exit 1; }
}

cp -R "$example" archive
expect_exit 0 "$PROGRAM" archive
expect_text out 'Redundant: 1 file'
expect_text out 'gap: 2 frames, counter 4 to 5'
expect_text out 'disagreement: different bytes for 1 frame'
diff -r "$example" archive

expect_exit 0 "$PROGRAM" archive --move-to extras
expect_text out 'Moved 1 file.'
test -z "$(ls archive/svalbard)"
diff -r "$example/svalbard" extras/svalbard
diff -r -x svalbard "$example" archive

# A link can't disguise a destination that's inside the archive.
ln -s archive/troll link
expect_exit 2 "$PROGRAM" archive --move-to link

# A named pipe would block whoever read it.
mkfifo archive/pipe
cp archive/troll/1.raw.index.csv archive/pipe.index.csv
expect_exit 1 "$PROGRAM" archive
expect_text out "pipe: it or its index isn't a regular file"

expect_exit 2 "$PROGRAM" missing
expect_text err 'no such file or folder'

expect_exit 0 "$PROGRAM" --help
expect_text out usage
