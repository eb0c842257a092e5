cloth white
wax petals.txt
dye yellow
wax heart.txt
remove tips.txt
dye indigo
