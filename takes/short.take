# A second and a half, in which the lens encoder's clock is reset.
length 1.5s
fps 25
lens rate 200
lens reset at 500ms
