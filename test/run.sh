#!/bin/sh
# Tests the output and exit codes of the built program, $PROGRAM. It runs in an empty folder.
set -eu

# Runs a command, saves what it prints in the files out and err, and checks its exit code.
expect_exit() {
  expected_code=$1
  shift
  code=0
  "$@" > out 2> err || code=$?
  if [ "$code" != "$expected_code" ]; then
    echo "$*: expected exit code $expected_code, but got $code: $(cat err)"
    exit 1
  fi
}

expect_text() {
  grep -qF -- "$2" "$1" || { echo "expected '$2' in $1, but got: $(cat "$1")"; exit 1; }
}

echo '월세 65' > in
printf '월세 650,000원\n  조건: 보증금 미상, 월세 650,000원\n  관리비: 미상\n  환산 월비용: 미상\n\n' > expected
expect_exit 0 "$PROGRAM" --rate 5 in
diff expected out

expect_exit 2 "$PROGRAM" --rate 5 missing
expect_text err 'no such file or folder'

expect_exit 0 "$PROGRAM" --help
expect_text out usage

if [ -w /dev/full ]; then
  expect_exit 101 sh -c '"$0" --rate 5 in > /dev/full' "$PROGRAM"
  expect_text err "couldn't write"
fi

awk 'BEGIN { for (i = 0; i < 50000; i++) print "월세 65" }' > many
{ "$PROGRAM" --rate 5 many || echo $? > code; } | head -n 1 > out
expect_text code 141
