# Equal steps between landings

`equal-steps` finds one step height for a stair of several flights whose landings are already fixed. It allows for packing, floor finishes, the space that each flight has and your own comfort limits. It prints the workable layouts, and a marking table measured from a single baseline.

    stet release -o out/equal-steps
    out/equal-steps examples/house.stair
    out/equal-steps examples/house.stair --layout 2    # mark out another layout
    out/equal-steps --list 50 < examples/porch.stair   # in inches, listing up to 50 and not 10

## Describing a stair
Give your limits, and then the levels and flights in turn, from the bottom up. This is examples/house.stair:

```
# Two flights and a half landing, measured from the hall's bare floor.
rise 150 to 190
going 230 to 300
stride 580 to 650
marks 0.5

level Hall: height 0, finish 20
flight Lower: length 2250, finish 25
level Half landing: height 1385, pack 15, finish 22
flight Upper: length 1950, finish 25
level First floor: height 2630, pack 5, finish 12
```

| Line | Meaning | If left out |
|-|-|-|
| `rise A to B` | the height of a step | required |
| `going A to B` | the level distance from one riser to the next | required |
| `stride A to B` | two rises plus a going | no limit |
| `steps A to B` | the steps in each flight, counting the one onto the landing | no limit |
| `units mm` or `units in` | the unit of every length | mm |
| `marks N` | the graduation that marks are rounded to | 1 mm or 1/16 in |
| `level NAME: height N, pack N, finish N` | a floor or a landing: its bare height above the baseline, the most that it can be packed up, and the thickness of its finish | pack and finish are 0 |
| `flight NAME: length N, finish N` | the space from its first riser to its last, and the thickness of its treads' finish | finish is 0 |

Write numbers as `180`, `12.5` or `7 1/4`. The baseline can be any level line, and a height below it is negative. `#` starts a comment.

## What it prints
```
2 workable layouts, in millimetres (~ means rounded)

Layout  Steps      Rise  Going  Thickest packing  Range of rise
1       8 + 7     174.8    265              11.4  174.8 to ~175.133
2       9 + 8  ~154.235  278.5            ~1.118  ~154.235 to ~154.529

Layout 1: 15 steps of exactly 174 4/5 mm, going 265, stride 614.6

Level         Height  Packing  Finish  Finished
Hall               0        0      20        20
Half landing    1385     11.4      22    1418.4
First floor     2630        0      12      2642

Flight  Steps  Length  Available
Lower       8    1855       2250
Upper       7    1590       1950

Marks, to the nearest 0.5 mm. Heights are from the baseline.

Flight  Step  Structure  Finished  Along
Lower      1        170       195      0
           2      344.5     369.5    265
           3      519.5     544.5    530
           4        694       719    795
           5        869       894   1060
           6       1044      1069   1325
           7     1218.5    1243.5   1590
           8     1396.5    1418.5   1855  Half landing
Upper      9       1568      1593      0
          10       1743      1768    265
          11       1918      1943    530
          12     2092.5    2117.5    795
          13     2267.5    2292.5   1060
          14       2442      2467   1325
          15       2630      2642   1590  First floor
```

*Structure* is the height to build to, under the tread's finish, or the top of a level's packing. *Finished* is the height that's walked on. *Along* is the distance from that flight's first riser. *Range of rise* is every step height at which those counts of steps would work.

If nothing works, it says why. A flight that fails on its own is told which limit it breaks, and otherwise you get the flights that disagree, as for examples/tower.stair:

```
equal-steps: no layout works: flights 'Bottom' and 'Top' disagree.

On its own, each could have:

Flight  Steps  Range of rise
Bottom      6  170 to ~173.333
Top         8  179.375 to 181.875
            9  160 to ~161.667

They have no rise in common.
```

It exits with 0 if there's a layout, 1 if there's none, 2 for a mistake in the input or the options, and 3 if it couldn't finish. Pitch and headroom aren't checked, and it knows no building code.

## What's proved, and what's tested
These are proved of the solver's answer, for every stair. src/rules.stet says what a workable layout is.
- In every layout, the equal steps, the packing and the finishes add up exactly to each finished floor height.
- Every layout is within your limits, fits each flight's length, and neither cuts a level down nor packs it more than you allowed.
- No workable counts of steps are missed, and each range of rise holds just the step heights that work.
- Every step has a mark, which is the graduation nearest to its true position.

These are only tested:
- Reading the file, and printing the solver's numbers in the tables.
- The order of the layouts, and which workable rise, going and packing each one gets.
- The reason for a failure: that the named flights can't share a step height, and could if any one of them were left out. This is compared with a slow solver on over a thousand small stairs.
- That the largest numbers don't overflow. That's also checked as the program runs, so an overflow would stop it, and not give a wrong answer.
