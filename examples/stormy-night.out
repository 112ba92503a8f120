Outage 1: cut at 0:00:00, charge 0:10:00, battery empty at 0:10:00, power back at 0:30:00
  Shutdown order:
    web     0:08:01 to 0:08:16  deadline 0:08:46  nothing depends on it
    nas     0:08:17 to 0:09:17  deadline 0:09:48  dependents confirmed
    pi      0:08:58 to 0:09:18  deadline 0:09:48  nothing depends on it
    switch  0:09:19 to 0:09:29  deadline 0:10:00  dependents confirmed
  Restart order: none
  Unclean stops: none

Outage 2: cut at 0:31:00, charge 0:00:06, battery empty at 0:31:06, power back at 0:32:00
  Shutdown order: none
  Restart order:
    switch  0:38:41             charge 0:00:40
    pi      0:42:20             charge 0:01:02
    nas     1:09:02 to 1:11:02  charge 0:03:42
  Unclean stops: none

Outage 3: cut at 1:09:10, charge 0:03:43, battery empty at 1:12:53, power back at 2:00:00
  Shutdown order:
    nas     1:11:02 to 1:12:02  deadline 1:12:41  dependents confirmed
    pi      1:11:51 to 1:12:11  deadline 1:12:41  nothing depends on it
    switch  1:12:12 to 1:12:22  deadline 1:12:53  dependents confirmed
  Restart order:
    switch  2:06:41             charge 0:00:40
    pi      2:10:20             charge 0:01:02
    nas     2:37:02 to 2:39:02  charge 0:03:42
    web     2:39:03             charge 0:03:54
  Unclean stops: none

No unclean stops.
