machine switch stops in 10s
machine nas    stops in 1m    needs switch
machine web    stops in 1m30s needs nas
machine pi     stops in 20s   needs switch
reader pi

# A flicker, which everything rides out.
cut at 0s battery 10m
restore at 20s

# The power returns halfway through the shutdown.
cut at 10m battery 5m
restore at 13m

# The battery has had no time to charge.
cut at 15m battery 100s
restore at 1h
