#!/bin/sh
# Tests the output and exit codes of the built program, $PROGRAM. It runs in an empty folder.
set -eu

# Runs a command, saves what it prints in the files out and err, and checks its exit code.
expect_exit() {
  expected_code=$1
  shift
  code=0
  "$@" > out 2> err || code=$?
  if [ "$code" != "$expected_code" ]; then
    echo "$*: expected exit code $expected_code, but got $code: $(cat err)"
    exit 1
  fi
}

expect_text() {
  grep -qF -- "$2" "$1" || { echo "expected '$2' in $1, but got: $(cat "$1")"; exit 1; }
}

# The cap is two straight sides on a base of 240, which measure 300 at a height of 90.
cat > tent.json <<END
{
  "armhole": [[[0, 0], [0, 0], [280, 0], [280, 0]]],
  "cap": [[0, 0], [0, 0], [120, 10], [120, 10], [120, 10], [240, 0], [240, 0]],
  "ease": 20,
  "tolerance": 0.01,
  "cap_height": {"min": 80, "max": 100},
  "notches": {"front": 50, "back": 75}
}
END
expect_exit 0 "$PROGRAM" tent.json
expect_text out '[120, 90]'

sed 's/"ease": 20/"ease": 90/' tent.json | expect_exit 1 "$PROGRAM"
expect_text err 'no allowed height fits'
test ! -s out

sed 's/"ease"/"sheet": {"unit": "mm", "allowance": 10}, &/' tent.json > sheet.json
expect_exit 0 "$PROGRAM" --svg cap.svg sheet.json
expect_text out '[120, 90]'
expect_text cap.svg 'id="cut"'

cp sheet.json kept.json
ln -s sheet.json link.svg
for name in sheet.json link.svg; do
  expect_exit 2 "$PROGRAM" --svg "$name" < sheet.json
  expect_text err pattern
  cmp sheet.json kept.json
done

# Reading the pipe, to look for a pattern, would hang.
mkdir folder
mkfifo pipe
for unwritable in missing/cap.svg folder tent.json/cap.svg pipe; do
  expect_exit 3 "$PROGRAM" --svg "$unwritable" sheet.json
  test ! -s out
done

# A pipe that the pattern came through is the pattern's own file too.
timeout 60 cp sheet.json pipe &
expect_exit 2 "$PROGRAM" --svg pipe pipe
expect_text err "--svg names the pattern's own file"
wait

expect_exit 2 "$PROGRAM" missing
expect_text err 'no such file or folder'

expect_exit 0 "$PROGRAM" --help
expect_text out usage
