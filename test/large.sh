#!/bin/sh
# Runs the built program, $PROGRAM, on far more than a basement holds.
set -eu

# A thousand machines in a tree, on a network that starts losing messages once all have heard.
awk 'BEGIN {
  print "machine m1 stops in 10s"
  for (i = 2; i <= 1000; i++) print "machine m" i " stops in 30s needs m" int(i / 2)
  print "reader m1000"
  print "cut at 0s battery 1h"
  print "restore at 2h"
  print "lose 20% at 1m until 3h"
}' > tree
"$PROGRAM" tree > out
test "$(grep -c ' deadline ' out)" = 1000
test "$(grep -cE '^ +m[0-9]+ +2:[0-9:]+$' out)" = 1000
test "$(tail -n 1 out)" = 'No unclean stops.'

# The latest time that a scenario can name.
cat > late <<END
machine nas stops in 1m
reader nas
cut at 10000h battery 10m
END
"$PROGRAM" late > out
grep -qF 'nas  10000:08:30 to 10000:09:30' out

# The longest delay, for as long as a scenario can name. The web server asks all that time.
cat > slow <<END
machine nas stops in 1m
machine web stops in 5s needs nas
reader nas
cut at 0s battery 100h
restore at 101h
delay 100h to web at 101h until 10000h
END
"$PROGRAM" slow > out
grep -qE '^ +web +10000:00:0[0-9]$' out

# Five hours of readings arrive after a better estimate, and the NAS never answers.
cat > backlog <<END
machine nas stops in 1m
machine web stops in 5s needs nas
machine pi stops in 5s needs web
reader pi
cut at 0s battery 20h
estimate at 5h battery 40h
lose from nas
delay 6h from pi until 5h
END
"$PROGRAM" backlog > out
grep -qF 'web  19:58:22 to 19:58:27' out

# The slowest battery and the slowest start, and then a quiet year on a full battery.
cat > recharge <<END
machine nas stops in 1m starts in 100h
machine web stops in 5s starts in 100h needs nas
reader web
battery 100h recharges in 100h
cut at 0s
restore at 101h
cut at 10000h
END
"$PROGRAM" recharge > out
grep -qF 'nas  201:00:01 to 301:00:01  charge 100:00:00' out
grep -qF 'web  301:00:02 to 401:00:02  charge 100:00:00' out
grep -qF 'cut at 10000:00:00, charge 100:00:00' out

# The thousand machines again, each with a start time and waiting for charge.
sed 's/stops in 30s/& starts in 1m/; s/ battery 1h//' tree > stormy
echo 'battery 1h recharges in 4h' >> stormy
"$PROGRAM" stormy > out
test "$(grep -cE '^ +m[0-9]+ +2:[0-9:]+ to 2:[0-9:]+ +charge ' out)" = 999
test "$(tail -n 1 out)" = 'No unclean stops.'

# The longest ride, in a cut that a new estimate makes last that long.
cat > ride <<END
machine nas stops in 1m
machine web stops in 5s rides out 100h needs nas
reader nas
cut at 9900h battery 100h
estimate at 9999h battery 100h
END
"$PROGRAM" ride > out
grep -qE '^ +web +10000:00:00 to 10000:00:05 .* cut lasted too long$' out

# The thousand machines with no losses. All stop early but the reader and the nine that it needs.
sed '/^lose/d; /^machine m1000 /!s/stops in [0-9]*s/& rides out 2m/' tree > early
"$PROGRAM" early > out
test "$(grep -c 'cut lasted too long' out)" = 990
test "$(grep -cE '^ +m[0-9]+ +2:[0-9:]+$' out)" = 1000
test "$(tail -n 1 out)" = 'No unclean stops.'

# The web server's news takes over an hour to go down this chain and be agreed.
awk 'BEGIN {
  print "machine m1 stops in 0s"
  for (i = 2; i <= 2000; i++) print "machine m" i " stops in 0s needs m" i - 1
  print "machine web stops in 1m rides out 0s needs m2000"
  print "reader m2000"
  print "cut at 0s battery 10h"
  print "restore at 10s"
  print "lose from web at 30s until 20h"
}' > deep
"$PROGRAM" deep > out
grep -qE '^ +web +21:06:4[0-9]$' out

# Ten thousand machines with `rides out`, of which all but the reader's neighbor may be cut off.
awk 'BEGIN {
  print "machine pi stops in 1s"
  print "machine m1 stops in 1s rides out 2m needs pi m2"
  print "machine m2 stops in 1s rides out 2m"
  for (i = 3; i <= 10000; i++)
    print "machine m" i " stops in 1s rides out 2m needs m" (int(i / 2) + 1)
  print "reader pi"
}' > cut_off
"$PROGRAM" cut_off > out 2> err
test "$(wc -l < err)" -eq 1
test "$(tr ',' '\n' < err | wc -l)" -eq 9999
