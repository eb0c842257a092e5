w = white
y = yellow
g = green
b = blue

1.......2
.gggbggg.
.ggwwwgg.
.bwwywwb.
.ggwwwgg.
.gggbggg.
3........
