#!/bin/sh
# Tests the output and exit codes of the built program, $PROGRAM. It runs in an empty folder.
set -eu

# Runs a command, saves what it prints in the files out and err, and checks its exit code.
expect_exit() {
  expected_code=$1
  shift
  code=0
  "$@" > out 2> err || code=$?
  if [ "$code" != "$expected_code" ]; then
    echo "$*: expected exit code $expected_code, but got $code: $(cat err)"
    exit 1
  fi
}

expect_text() {
  grep -qF -- "$2" "$1" || { echo "expected '$2' in $1, but got: $(cat "$1")"; exit 1; }
}

printf 'block,rate,yield\nA,0,100\nA,100,175\nA,200,200\n' > trial.csv
expect_exit 0 "$PROGRAM" trial.csv --grain 5 --fertilizer 0.5
expect_text err 'Smooth hump: best 180 lb/ac'
expect_text out '</svg>'

expect_exit 0 "$PROGRAM" - --grain 5 --fertilizer 0.5 -o chart.svg < trial.csv
expect_text chart.svg '</svg>'
test ! -s out

# The chart doesn't replace a trial that comes by way of standard input.
cp trial.csv before.csv
expect_exit 2 "$PROGRAM" - --grain 5 --fertilizer 0.5 -o trial.csv < trial.csv
expect_text err '--out would replace a file'
cat trial.csv | expect_exit 2 "$PROGRAM" - --grain 5 --fertilizer 0.5 -o trial.csv
ln -s trial.csv link.svg
expect_exit 2 "$PROGRAM" trial.csv --grain 5 --fertilizer 0.5 -o link.svg
cmp trial.csv before.csv

# It does replace an older chart, and reads a pipe as it does a file.
cat trial.csv | "$PROGRAM" - --grain 5 --fertilizer 0.5 -o piped.svg 2> err
echo '<svg/>' > chart.svg
expect_exit 0 "$PROGRAM" - --grain 5 --fertilizer 0.5 -o chart.svg < trial.csv
cmp chart.svg piped.svg

# A stream isn't a file that could be lost.
"$PROGRAM" trial.csv --grain 5 --fertilizer 0.5 -o /dev/stdout 2> err | cmp - piped.svg
expect_exit 0 "$PROGRAM" trial.csv --grain 5 --fertilizer 0.5 -o /dev/stdout
cmp out piped.svg

expect_exit 2 "$PROGRAM" missing --grain 5 --fertilizer 0.5
expect_text err 'no such file or folder'

expect_exit 0 "$PROGRAM" --help
expect_text out usage
