#!/bin/sh
# Tests the output and exit codes of the built program, $PROGRAM. It runs in an empty folder.
set -eu

# Runs a command, saves what it prints in the files out and err, and checks its exit code.
expect_exit() {
  expected_code=$1
  shift
  code=0
  "$@" > out 2> err || code=$?
  if [ "$code" != "$expected_code" ]; then
    echo "$*: expected exit code $expected_code, but got $code: $(cat err)"
    exit 1
  fi
}

expect_text() {
  grep -qF -- "$2" "$1" || { echo "expected '$2' in $1, but got: $(cat "$1")"; exit 1; }
}

cat > scenario <<END
machine nas stops in 1m
machine web stops in 30s needs nas
reader nas
cut at 0s battery 10m
END
expect_exit 0 "$PROGRAM" scenario
expect_text out 'nas  0:08:29 to 0:09:29  deadline 0:10:00  dependents confirmed'

echo 'lose to web' >> scenario
expect_exit 1 "$PROGRAM" scenario
expect_text out 'Stopped uncleanly: web'

# A warning changes neither the report nor the exit code, even if it can't be written.
printf 'machine nas stops in 1m\nmachine tv stops in 5s\nreader nas\n' > unlinked
expect_exit 0 "$PROGRAM" unlinked
expect_text err 'before-dark: warning: no link to the reader: tv'
"$PROGRAM" unlinked > closed 2>&-
cmp out closed

# Nobody reads this pipe by the time that the warning is written.
mkfifo pipe
: < pipe &
exec 3> pipe
wait
"$PROGRAM" unlinked > broken 2>&3
cmp out broken

expect_exit 2 "$PROGRAM" missing
expect_text err 'no such file or folder'

expect_exit 0 "$PROGRAM" --help
expect_text out usage
