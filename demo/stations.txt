# name  x      y      z
NORTH   30000  57000  0
SOUTH   28000  3000   0
EAST    57000  31000  0
WEST    2000   27000  0
BASIN   25000  30000  0
RIDGE   48000  50000  0
MINE    10000  9000   1200
