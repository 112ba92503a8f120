Outage 1: cut at 0:01:00, battery empty at 0:10:00, power back at 0:30:00
  Shutdown order:
    media   0:06:28 to 0:06:58  deadline 0:08:46  nothing depends on it, no fresh reading
    web     0:07:14 to 0:07:29  deadline 0:07:59  nothing depends on it
    db      0:07:30 to 0:08:15  deadline 0:08:46  dependents confirmed
    nas     0:08:48 to 0:09:48  deadline 0:09:48  last safe moment
    pi      0:08:58 to 0:09:18  deadline 0:09:48  nothing depends on it
    switch  0:09:49 to 0:09:59  deadline 0:10:00  dependents confirmed
  Restart order:
    switch  0:30:00
    nas     0:30:01
    pi      0:30:01
    db      0:30:02
    media   0:30:02
    web     0:30:03
  Unclean stops: none

No unclean stops.
