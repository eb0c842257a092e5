...........
..1.......2
...........
...........
......#....
