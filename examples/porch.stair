# Measured in inches from a laser line, which is 40 inches above the path.
units in
rise 6 to 7 3/4
going 10 to 12

level Path: height -40
flight Front: length 36, finish 1
level Turn: height -13 1/8, pack 1, finish 1
flight Side: length 21 1/2, finish 1
level Porch: height 9 1/4, finish 3/4
