# This stair has no layout. The middle flight could go along with either of the others.
rise 160 to 190
going 230 to 300

level Ground: height 0, finish 20
flight Bottom: length 1500, finish 20
level First landing: height 1020, pack 20, finish 20
flight Middle: length 800, finish 20
level Second landing: height 1545, pack 20, finish 20
flight Top: length 2000, finish 20
level Loft: height 3000, finish 20
