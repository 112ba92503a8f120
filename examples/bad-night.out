Outage 1: cut at 0:00:00, power back at 0:00:20
  Shutdown order: none
  Restart order: none
  Unclean stops: none

Outage 2: cut at 0:10:00, power back at 0:13:00
  Shutdown order:
    web  0:11:46 to 0:13:16  deadline 0:13:46  nothing depends on it
  Restart order:
    web  0:13:21
  Unclean stops: none

Outage 3: cut at 0:15:00, battery empty at 0:16:40, power back at 1:00:00
  Shutdown order:
    web     0:15:03 to 0:16:33  deadline 0:15:26  nothing depends on it
    nas     0:15:28 to 0:16:28  deadline 0:16:28  last safe moment
    pi      0:15:38 to 0:15:58  deadline 0:16:28  nothing depends on it
    switch  0:16:29 to 0:16:39  deadline 0:16:40  dependents confirmed
  Restart order:
    switch  1:00:00
    nas     1:00:01
    pi      1:00:01
    web     1:00:02
  Unclean stops:
    web  0:15:28  lost nas while still stopping

Stopped uncleanly: web
