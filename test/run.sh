#!/bin/sh
# Tests the output and exit codes of the built program, $PROGRAM. It runs in an empty folder.
set -eu

# Runs a command, saves what it prints in the files out and err, and checks its exit code.
expect_exit() {
  expected_code=$1
  shift
  code=0
  "$@" > out 2> err || code=$?
  if [ "$code" != "$expected_code" ]; then
    echo "$*: expected exit code $expected_code, but got $code: $(cat err)"
    exit 1
  fi
}

expect_text() {
  grep -qF -- "$2" "$1" || { echo "expected '$2' in $1, but got: $(cat "$1")"; exit 1; }
}

to_full_disk() { "$@" > /dev/full; }

cat > releases.csv <<END
released,series,period,value,base
2024-01-25,GDP,2023-Q4,3.30,
2024-02-28,GDP,2023-Q4,3.2,
END
expect_exit 0 "$PROGRAM" import bank releases.csv
expect_exit 0 "$PROGRAM" list bank --csv
expect_text out GDP,quarterly,2023-Q4,2023-Q4,2,2024-01-25,2024-02-28

expect_exit 1 "$PROGRAM" list missing
expect_text err 'no such file or folder'

expect_exit 2 "$PROGRAM" import bank
expect_exit 0 "$PROGRAM" --help
expect_text out usage

# A command that has saved its file says so, even if it can't print its summary.
expect_exit 1 to_full_disk "$PROGRAM" import second releases.csv
expect_text err "imported 2 rows of 1 series, but couldn't print that"
expect_text err 'vintage: note: started a new databank, second'
cmp bank second
expect_exit 1 to_full_disk "$PROGRAM" extract bank --as-of 2024-02-01 -o february
expect_text err "extracted 1 series as of 2024-02-01, but couldn't print that"
expect_exit 0 "$PROGRAM" list february

expect_exit 1 to_full_disk "$PROGRAM" list bank
expect_text err 'standard output: the disk is full'

# Of several imports at once, one says that it started the databank, and each other names its series.
for name in A B C D E F; do
  sed "s/GDP/$name/" releases.csv > "$name.csv"
  "$PROGRAM" import shared "$name.csv" > /dev/null 2> "$name.err" &
done
wait
test "$(cat ./*.err | grep -c 'started a new databank')" = 1
test "$(cat ./*.err | grep -c 'is a new series')" = 5
