# Two flights and a half landing, measured from the hall's bare floor.
rise 150 to 190
going 230 to 300
stride 580 to 650
marks 0.5

level Hall: height 0, finish 20
flight Lower: length 2250, finish 25
level Half landing: height 1385, pack 15, finish 22
flight Upper: length 1950, finish 25
level First floor: height 2630, pack 5, finish 12
