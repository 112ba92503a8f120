machine switch stops in 10s
machine nas    stops in 1m    needs switch
machine db     stops in 45s   needs nas
machine web    stops in 15s   needs db switch
machine media  stops in 30s   needs nas
machine pi     stops in 20s   needs switch
reader pi

cut      at 1m  battery 20m
estimate at 4m  battery 6m   # It's an old battery.
restore  at 30m

lose from db to nas at 7m until 10m           # The NAS never hears that db is off.
delay 25m from nas to media at 6m until 7m    # These arrive after the restart.
