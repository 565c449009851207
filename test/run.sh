#!/bin/sh
# Tests the output and exit codes of the built program, $PROGRAM. It runs in an empty folder.
set -eu

# Runs a command, saves what it prints in the files out and err, and checks its exit code.
expect_exit() {
  expected_code=$1
  shift
  code=0
  "$@" > out 2> err || code=$?
  if [ "$code" != "$expected_code" ]; then
    echo "$*: expected exit code $expected_code, but got $code: $(cat err)"
    exit 1
  fi
}

expect_text() {
  grep -qF -- "$2" "$1" || { echo "expected '$2' in $1, but got: $(cat "$1")"; exit 1; }
}

printf 'source: A\ntown: B\nA -> B: 5\n' > in
echo 'Scale: 1 pixel = 0.02' > expected
expect_exit 0 "$PROGRAM" in picture.png
test -s picture.png
diff expected out

expect_exit 2 "$PROGRAM" missing picture.png
expect_text err 'no such file or folder'

# A link is followed, whether it leads to a budget, a picture or nothing yet.
cp in other
ln -s other link.png
expect_exit 2 "$PROGRAM" in link.png
expect_text err "\"link.png\" isn't a PNG"
test ! -s out
cmp in other

head -c 8 picture.png > other
expect_exit 0 "$PROGRAM" in link.png
cmp picture.png other

rm other
expect_exit 0 "$PROGRAM" in link.png
cmp picture.png other

# Nothing is read from a device, or from a pipe, which would wait for a writer.
expect_exit 0 "$PROGRAM" in /dev/null
mkfifo pipe
expect_exit 2 "$PROGRAM" in pipe
expect_text err "it's a pipe"

expect_exit 0 "$PROGRAM" --help
expect_text out usage
