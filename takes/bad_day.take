# Each kind of trouble, on both sensors.
length 30s
fps 25
position drift 40
position jitter 500us
lens drift -120
lens jitter 1ms
lens loss 1

position dropout at 2s for 150ms  # the boom hides the markers
lens dropout at 5s for 1.2s       # a loose cable
position stall at 9s for 200ms    # the network is busy
lens stall at 12s for 800ms
position reset at 16s
lens reset at 19s by 120ms        # its clock is jammed to new timecode
position reset at 23s by -80ms
lens dropout at 26s for 400ms     # its battery is swapped
lens reset at 26.3s
