# The resistors on one board's parts list, one on each line.
4k3
510
100k
