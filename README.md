# Equal steps between landings

`equal-steps` finds one step height for a stair of several flights whose landings are already fixed. It allows for packing, floor finishes, the space that each flight has and your own comfort limits. It prints the workable layouts, and a marking table measured from a single baseline.

    stet release -o out/equal-steps
    out/equal-steps examples/house.stair
    out/equal-steps examples/house.stair --layout 2    # mark out another layout
    out/equal-steps --list 50 < examples/porch.stair   # in inches, listing up to 50 and not 10
    out/equal-steps examples/tower.stair --remedies    # say what would mend a stair with no layout
    out/equal-steps examples/porch.stair --tape        # show lengths as your tape reads them

## Describing a stair
Give your limits, and then the levels and flights in turn, from the bottom up. This is examples/house.stair:

```
# Two flights and a half landing, measured from the hall's bare floor.
rise 150 to 190
going 230 to 300
stride 580 to 650
marks 0.5

level Hall: height 0, finish 20
flight Lower: length 2250, finish 25
level Half landing: height 1385, pack 15, finish 22
flight Upper: length 1950, finish 25
level First floor: height 2630, pack 5, finish 12
```

| Line | Meaning | If left out |
|-|-|-|
| `rise A to B` | the height of a step | required |
| `going A to B` | the level distance from one riser to the next | required |
| `stride A to B` | two rises plus a going | no limit |
| `steps A to B` | the steps in each flight, counting the one onto the landing | no limit |
| `units mm` or `units in` | the unit of every length | mm |
| `marks N` | the graduation that marks are rounded to | 1 mm or 1/16 in |
| `level NAME: height N, pack N, finish N` | a floor or a landing: its bare height above the baseline, the most that it can be packed up, and the thickness of its finish | pack and finish are 0 |
| `flight NAME: length N, finish N` | the space from its first riser to its last, and the thickness of its treads' finish | finish is 0 |

Write numbers as `180`, `12.5` or `7 1/4`. The baseline can be any level line, and a height below it is negative. `#` starts a comment.

A flight's finish can't be thicker than the lowest rise, which is the first number on the `rise` line, or its first tread could need building below the floor. It can be equal, so for solid stone treads, raise your lowest rise to their thickness. A level's finish has no such limit.

The graduation can be a tenth of the highest rise at most, which is the second number on the `rise` line. That holds whether you give `marks` or leave it out, so a forgotten `units in` is usually refused too. For sixteenths, write `marks 1/16`.

## What it prints
```
2 workable layouts, in millimetres (~ means rounded)

Layout  Steps      Rise  Going  Thickest packing  Range of rise
1       8 + 7     174.8    265              11.4  174.8 to ~175.133
2       9 + 8  ~154.235  278.5            ~1.118  ~154.235 to ~154.529

Layout 1: 15 steps of exactly 174 4/5 mm, going 265, stride 614.6

Level         Height  Packing  Finish  Finished
Hall               0        0      20        20
Half landing    1385     11.4      22    1418.4
First floor     2630        0      12      2642

Flight  Steps  Length  Available
Lower       8    1855       2250
Upper       7    1590       1950

Marks, to the nearest 0.5 mm. Heights are from the baseline.

Flight  Step  Structure  Finished  Along
Lower      1        170       195      0
           2      344.5     369.5    265
           3      519.5     544.5    530
           4        694       719    795
           5        869       894   1060
           6       1044      1069   1325
           7     1218.5    1243.5   1590
           8     1396.5    1418.5   1855  Half landing
Upper      9       1568      1593      0
          10       1743      1768    265
          11       1918      1943    530
          12     2092.5    2117.5    795
          13     2267.5    2292.5   1060
          14       2442      2467   1325
          15       2630      2642   1590  First floor
```

*Structure* is the height to build to, under the tread's finish, or the top of a level's packing. *Finished* is the height that's walked on. *Along* is the distance from that flight's first riser. *Range of rise* is every step height at which those counts of steps would work.

If nothing works, it says why. A flight that fails on its own is told which limit it breaks, and otherwise you get the flights that disagree, as for examples/tower.stair:

```
equal-steps: no layout works: flights 'Bottom' and 'Top' disagree.

On its own, each could have:

Flight  Steps  Range of rise
Bottom      6  170 to ~173.333
Top         8  179.375 to 181.875
            9  160 to ~161.667

They have no rise in common.
Try --remedies.
```

A flight that falls between two counts of steps is shown both. If your stride and going leave less than the rise that you typed, each count is told which limits none of its rises meets:

```
Flight 'Main' has no whole count of steps with a rise of 6 1/2 to 7 1/2, which is all that your stride and going leave.
  3 steps: only ~7.667, too high for the stride
  4 steps: only 5 3/4, too low for the rise and the stride
```

A `~` marks a rise that's rounded. If two rises in the message would round to the same three places, all the rounded ones get as many more as it takes to tell them apart, as in ~7.0568 and ~7.0573.

It exits with 0 if there's a layout, 1 if there's none, 2 for a mistake in the input or the options, and 3 if it couldn't finish. Pitch and headroom aren't checked, and it knows no building code.

## Lengths as your tape reads them
With `--tape`, each length that the program works out is shown to the nearest graduation, written as the marks are. That's every rise and range of rise, going, stride, packing, finished height and flight's length, in a failure too. For examples/porch.stair, the landing's packing of `~0.696` becomes `~11/16`:

```
Level   Height  Packing  Finish   Finished
Path       -40        0       0        -40
Turn   -13 1/8   ~11/16       1  ~-11 7/16
Porch    9 1/4        0     3/4         10
```

Each is rounded from its own true value, so a row may not seem to add up. It has a `~` unless it's exactly on a graduation, and one that's midway goes to the higher. `only` still means that a range holds just one rise, so a layout with a narrow range can show `~175 to ~175`.

The Height, Finish and Available columns stay as they are. So do the rise in `7 steps of exactly 7 1/7 in`, the marking table, the two lengths for a flight that's too short, your own limits in `a rise of 7 to 7.72`, refusals, and the lines of a remedy, which have to work as they're printed. An end of that range of rise that's worked out from the stride is rounded. `--tape` goes with any other option, and changes no layout, mark or exit code.

If two different rises in a failure would round to the same graduation, counting the ends of that range, you couldn't see why it fails. All the rises in that message are then given in decimals, as they are without `--tape`, but to four places at least if your marks are finer than 0.001.

## Mending a stair that has no layout
With `--remedies`, the reason is followed by what to change, on standard output. The exit code is still 1. This is for examples/tower.stair:

```
Any one of these would give a layout:

1. pack 'First landing' 19 more, pack 'Second landing' 24 more; steps 6 + 3 + 8
  level First landing: height 1020, pack 39, finish 20
  level Second landing: height 1545, pack 44, finish 20
```

Choose one remedy, and put the lines under it in place of yours. The steps are those of the layout 1 that you'll then get. Remedies are listed in this order, each kind from the bottom up. A landing is a level between two flights. If any other level has its name, the flight that climbs to it is added, as in `cut 'Landing' above 'B' by 160`.

1. Each landing alone, packed more.
2. Each landing alone, cut. Its `height` goes down and its `pack` goes up by as much, so it can still end as high as before.
3. The landings together, packed more.
4. The landings together, each cut or packed.
5. Each flight alone, lengthened.
6. One end of one limit, widened: the rise, the going and then the stride, the low end first.

Each amount is the least whole number of graduations that gives a layout, counted from the number that you typed. A remedy is left out if it repeats an earlier one, or can't work within these bounds:
- No cut or extra packing is more than the highest rise.
- A cut landing stays above the height that you typed for the level beneath it.
- A limit moves by a tenth of its value at most.
- The changed file is one that's accepted, so the lowest rise never goes under a flight's finish.

The top and bottom floors, the finishes and the `steps` limits are never changed. With nothing to offer, it prints `No remedy found.` If the search can't finish, it prints no remedies and exits with 3, but still says why the stair fails. The option does nothing for a stair that has a layout, and `--list` and `--layout` don't affect remedies.

## What's proved, and what's tested
The proofs start from the stair once it's been read, and stop at the numbers that are handed to the printing. They hold for every stair, unless the search runs out of memory and exits with 3. Then you get no layouts or remedies, even if there are some.

These are proved of the layouts. src/rules.stet says what a workable layout is.
- In every layout, the equal steps, the packing and the finishes add up exactly to each finished floor height.
- Every layout is within your limits, fits each flight's length, and neither cuts a level down nor packs it more than you allowed. That's said of its true positions, which a mark can miss by half a graduation.
- No workable counts of steps are missed, none are offered twice, and each range of rise holds just the step heights that work.
- The layouts are in order of how near their rise is to the middle of its limits. In a tie, fewer steps lower down come first.
- Every step has a mark, which is the graduation nearest to its true position. That the graduation is no more than a tenth of the highest rise is checked whenever a stair is made.
- No tread's structure is below the finished floor or landing that its flight starts from, before the marks are rounded. That rests on the limit on a flight's finish, which is checked whenever a stair is made.

These are proved of a failure. src/agreement.stet says what it means for flights to agree, and src/conflict_terms.stet what each reason means.
- A reason is only looked for if the stair can't be built, and your limits alone are blamed just when no rise and going meet them.
- Otherwise, if any flights fail on their own, just those are named, each with a true reason. The counts of steps that it's said to need are exactly those that climb it comfortably. The length that it's said to need is the least that would do, before that's rounded up to a graduation.
- For a flight that falls between two counts, the rise or the stride is blamed just when none of a count's rises meets it, and they're too high or too low for it as said. That the blame is printed just when the stride narrows your rise is only tested.
- Otherwise two or more flights are named. They can't be built with one step height, and could be if any one of them were left out.
- The named flights are found to have "no rise in common" just when they couldn't share one even with landings of their own.
- The greater of two rises always gets the greater number, with or without `--tape`, even if one of them is printed exactly. Decimals have the fewest places that tell the rises apart: three at least, or four for `--tape` with marks finer than 0.001. That every rise in the message is among those compared is only tested.

These are proved of `--tape`.
- A length that's rounded to a graduation gets the nearest, or the higher if it's midway, and has a `~` just when it isn't exactly on one.
- A failure's rises are given in decimals only if two different ones would share a graduation, and those decimals are within half a graduation too.

These are proved of the remedies. src/remedy_rules.stet says what a remedy is, and gives its bounds.
- The stair has a layout once a remedy's changes are made, and each of those changes is within its bounds. That the changed file is accepted is only tested.
- No amount in a remedy could be a whole graduation less, even if its other amounts were reduced too. Part of a graduation less may still work. Where several landings change, it's only tested that the largest change is as small as it can be.
- If one kind of change could give a layout, by whole graduations within the bounds, you're offered a remedy of that kind. That holds for each landing, flight and end of a limit alone, and for the landings together. For "each cut or packed", a remedy that only packs would count, so it's only tested that you're also offered a smaller one that cuts.

These are only tested:
- **Reading the file.** Drawn stairs, typed in many ways, are read back exactly. After a slip of the keys, a file is either refused or matches a second, simple reader. With unusual line endings, it's either refused or read as it looks. With finishes drawn around the lowest rise, it's refused just when a flight's is thicker, and likewise with graduations around a tenth of the highest rise. Numbers are also compared with that reader, on every text of up to six characters made from `018./-` and a space.
- **The printed tables.** The command is run on hundreds of drawn stairs, of up to 8 flights of up to 18 steps, and its tables are read back. They have to add up, keep to the limits, and match the layout that was asked for, as a separate slow solver finds it.
- **The printed failures.** Every name, count, range, blamed limit and verdict is read back in the same way, from drawn stairs of that size, some with rises a hair apart. The rises have to read in their true order, and match long division to the fewest places.
- **The choices among what's workable:** which rise, going and packing a layout gets, and which group is named if several disagree. These are compared with the slow solver.
- **The printed remedies.** Drawn stairs' remedies are typed back into their files, in which levels often share a name. The words have to leave just one line to replace with each new one. Each file has to be accepted and give the printed steps, its lines have to change just what the words say, and it has to fail with a graduation less of any amount.
- **The choices among remedies:** their order, leaving out repeats, and how the landings share a change between them. These are compared with a slow search that tries every amount, on stairs of up to 4 flights.
- **What `--tape` rounds, and that it changes nothing else.** Drawn stairs are run with and without it. Each length that's worked out has to be the slow solver's, to the nearest graduation, and the rest of the tables, the remedies and the exit code have to be the same. Failures are read back as above, and have to quote your own limits exactly, with graduations from 1/8000 of the unit to 5 mm, or in inches to the coarsest that's allowed.
- **That a tower with few layouts doesn't run out of memory.** Drawn towers of twenty flights, whose loose landings give millions of ways to start up them, have to get their layouts or their reason in 16 MB. So do the remedies for one such tower.
- The exit codes, and stopping when there are too many counts of steps to try. A flight that fails on its own is named even then.

Overflow is checked as the program runs, so it would stop the program, and not give a wrong answer. That it doesn't happen is only tested, on a few stairs with the largest numbers. Nothing limits the time taken. Drawn stairs with thousands of steps in a flight are tested to be quick, but finding the disagreement among thousands of flights can take minutes. Remedies for twenty flights usually take well under a second, or a few seconds if the range of rise is wide and every level, with both floors, may be packed. For a hundred flights or more they can take minutes. A stair with millions of layouts can run out of memory, and so can the search for remedies if any one of them leads to such a stair.
