1 workable layout, in inches (~ means rounded)

Layout  Steps    Rise   Going  Thickest packing  Range of rise
1       4 + 3  ~7.143  10 3/4            ~0.696  only ~7.143

Layout 1: 7 steps of exactly 7 1/7 in, going 10 3/4, stride ~25.036

Level   Height  Packing  Finish  Finished
Path       -40        0       0       -40
Turn   -13 1/8   ~0.696       1  ~-11.429
Porch    9 1/4        0     3/4        10

Flight  Steps  Length  Available
Front       4  32 1/4         36
Side        3  21 1/2     21 1/2

Marks, to the nearest 1/16 in. Heights are from the baseline.

Flight  Step  Structure   Finished   Along
Front      1    -33 7/8    -32 7/8       0
           2  -26 11/16  -25 11/16  10 3/4
           3   -19 9/16   -18 9/16  21 1/2
           4   -12 7/16   -11 7/16  32 1/4  Turn
Side       5    -5 5/16    -4 5/16       0
           6      1 7/8      2 7/8  10 3/4
           7      9 1/4         10  21 1/2  Porch
