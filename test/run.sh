#!/bin/sh
# Tests the output and exit codes of the built program, $PROGRAM. It runs in an empty folder.
set -eu

# Runs a command, saves what it prints in the files out and err, and checks its exit code.
expect_exit() {
  expected_code=$1
  shift
  code=0
  "$@" > out 2> err || code=$?
  if [ "$code" != "$expected_code" ]; then
    echo "$*: expected exit code $expected_code, but got $code: $(cat err)"
    exit 1
  fi
}

expect_text() {
  grep -qF -- "$2" "$1" || { echo "expected '$2' in $1, but got: $(cat "$1")"; exit 1; }
}

cat > users.csv <<END
group,visits_before,purchases_before,spend_cents_before,visits,purchases,spend_cents
control,1,0,0,2,1,500
treatment,3,1,250,1,0,0
END
expect_exit 0 "$PROGRAM" users.csv
expect_text out 'spend_cents             500          0'

echo 'other,1,0,0,2,1,500' >> users.csv
expect_exit 1 "$PROGRAM" users.csv
expect_text err 'line 4: the group has to be control or treatment'

# A bad line is found by its number, however many pieces come before it.
{ head -n 1 users.csv; yes 'control,1,0,0,2,1,500' | head -n 300000; echo 'control,1'; } > long.csv
expect_exit 1 "$PROGRAM" long.csv
expect_text err 'line 300002: expected 7 cells, but found 2'
[ ! -s out ]

# So it is in a pipe, a named pipe, or a file on standard input.
mkfifo named
for way in 'cat long.csv | "$PROGRAM"' 'cat long.csv > named & "$PROGRAM" named' '"$PROGRAM" < long.csv'; do
  expect_exit 1 sh -c "$way"
  expect_text err 'line 300002: expected 7 cells, but found 2'
done

expect_exit 2 "$PROGRAM" missing
expect_text err 'no such file or folder'

expect_exit 0 "$PROGRAM" --help
expect_text out usage
