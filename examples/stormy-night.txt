machine switch stops in 10s
machine nas    stops in 1m  starts in 2m needs switch
machine web    stops in 15s              needs nas
machine pi     stops in 20s              needs switch
reader pi
battery 10m recharges in 1h40m

cut     at 0s        # This drains the battery.
restore at 30m
cut     at 31m       # Nothing has restarted yet, so nothing is harmed.
restore at 32m
cut     at 1h9m10s   # The NAS has just begun to start.
restore at 2h
