# The cloth's color + the dye = what comes out
white + yellow = yellow
white + indigo = blue
yellow + indigo = green
