1.......2
....#....
.........
.#.....#.
.........
....#....
