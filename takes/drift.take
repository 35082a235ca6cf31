# Nothing breaks, but the clocks drift apart and the cables add jitter.
length 5m
fps 23.976
position drift 80
position jitter 1ms
lens drift -250
lens jitter 3ms
