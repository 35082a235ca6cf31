length 440ms
fps 25
delay 100ms
