# Holding Above the Storm

A management game for the terminal, about the arrivals at a stormbound airport.

    stet build      # writes tmp/main
