2 workable layouts, in millimetres (~ means rounded)

Layout  Steps      Rise  Going  Thickest packing  Range of rise
1       8 + 7     174.8    265              11.4  174.8 to ~175.133
2       9 + 8  ~154.235  278.5            ~1.118  ~154.235 to ~154.529

Layout 1: 15 steps of exactly 174 4/5 mm, going 265, stride 614.6

Level         Height  Packing  Finish  Finished
Hall               0        0      20        20
Half landing    1385     11.4      22    1418.4
First floor     2630        0      12      2642

Flight  Steps  Length  Available
Lower       8    1855       2250
Upper       7    1590       1950

Marks, to the nearest 0.5 mm. Heights are from the baseline.

Flight  Step  Structure  Finished  Along
Lower      1        170       195      0
           2      344.5     369.5    265
           3      519.5     544.5    530
           4        694       719    795
           5        869       894   1060
           6       1044      1069   1325
           7     1218.5    1243.5   1590
           8     1396.5    1418.5   1855  Half landing
Upper      9       1568      1593      0
          10       1743      1768    265
          11       1918      1943    530
          12     2092.5    2117.5    795
          13     2267.5    2292.5   1060
          14       2442      2467   1325
          15       2630      2642   1590  First floor
