#!/bin/sh
# Runs the built program, $PROGRAM, on far more than a basement holds.
set -eu

# A thousand machines in a tree, on a network that starts losing messages once all have heard.
awk 'BEGIN {
  print "machine m1 stops in 10s"
  for (i = 2; i <= 1000; i++) print "machine m" i " stops in 30s needs m" int(i / 2)
  print "reader m1000"
  print "cut at 0s battery 1h"
  print "restore at 2h"
  print "lose 20% at 1m until 3h"
}' > tree
"$PROGRAM" tree > out
test "$(grep -c ' deadline ' out)" = 1000
test "$(grep -cE '^ +m[0-9]+ +2:[0-9:]+$' out)" = 1000
test "$(tail -n 1 out)" = 'No unclean stops.'

# The latest time that a scenario can name.
cat > late <<END
machine nas stops in 1m
reader nas
cut at 10000h battery 10m
END
"$PROGRAM" late > out
grep -qF 'nas  10000:08:30 to 10000:09:30' out

# The longest delay, for as long as a scenario can name. The web server asks all that time.
cat > slow <<END
machine nas stops in 1m
machine web stops in 5s needs nas
reader nas
cut at 0s battery 100h
restore at 101h
delay 100h to web at 101h until 10000h
END
"$PROGRAM" slow > out
grep -qE '^ +web +10000:00:0[0-9]$' out

# Five hours of readings arrive after a better estimate, and the NAS never answers.
cat > backlog <<END
machine nas stops in 1m
machine web stops in 5s needs nas
machine pi stops in 5s needs web
reader pi
cut at 0s battery 20h
estimate at 5h battery 40h
lose from nas
delay 6h from pi until 5h
END
"$PROGRAM" backlog > out
grep -qF 'web  19:58:22 to 19:58:27' out
