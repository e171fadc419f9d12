# Equal steps between landings

`equal-steps` is a command for a builder who wants every step of a stair to be the same height, though its landings are already fixed. It allows for packing, floor finishes, the space that each flight has and your own comfort limits. It prints the layouts that work, and a marking table measured from a single baseline. It doesn't check pitch or headroom, and it knows no building code.

## An example
Describe your stair in a file. This is examples/house.stair:

```
# Two flights and a half landing, measured from the hall's bare floor.
rise 150 to 190
going 230 to 300
stride 580 to 650
marks 0.5

level Hall: height 0, finish 20
flight Lower: length 2250, finish 25
level Half landing: height 1385, pack 15, finish 22
flight Upper: length 1950, finish 25
level First floor: height 2630, pack 5, finish 12
```

Then build the command, and run it on that file. If you name no file, it reads standard input.

    stet release -o out/equal-steps
    out/equal-steps examples/house.stair

```
2 workable layouts, in millimetres (~ means rounded)

Layout  Steps      Rise  Going  Thickest packing  Range of rise
1       8 + 7     174.8    265              11.4  174.8 to ~175.133
2       9 + 8  ~154.235  278.5            ~1.118  ~154.235 to ~154.529

Layout 1: 15 steps of exactly 174 4/5 mm, going 265, stride 614.6

Level         Height  Packing  Finish  Finished
Hall               0        0      20        20
Half landing    1385     11.4      22    1418.4
First floor     2630        0      12      2642

Flight  Steps  Length  Available
Lower       8    1855       2250
Upper       7    1590       1950

Marks, to the nearest 0.5 mm. Heights are from the baseline.

Flight  Step  Structure  Finished  Along
Lower      1        170       195      0
           2      344.5     369.5    265
           3      519.5     544.5    530
           4        694       719    795
           5        869       894   1060
           6       1044      1069   1325
           7     1218.5    1243.5   1590
           8     1396.5    1418.5   1855  Half landing
Upper      9       1568      1593      0
          10       1743      1768    265
          11       1918      1943    530
          12     2092.5    2117.5    795
          13     2267.5    2292.5   1060
          14       2442      2467   1325
          15       2630      2642   1590  First floor
```

The layout whose rise is nearest the middle of your limits comes first. In a tie, it's the one with fewer steps lower down. *Range of rise* is every step height at which those counts of steps would work.

*Structure* is the height to build to, which is under a tread's finish or on top of a level's packing. *Finished* is the height that's walked on, and *Along* is the distance from that flight's first riser. Each mark is rounded to the nearest graduation, or to the higher one if it's midway.

| Option | What it does |
|-|-|
| `--layout N` | It marks out layout N, and not the first. |
| `--list N` | It lists up to N layouts, and not 10. |
| `--remedies` | It says what would mend a stair that has no layout, and otherwise does nothing. |
| `--tape` | It shows lengths as your tape reads them. |

The exit code is 0 if there's a layout, 1 if there's none, 2 for a mistake in the file or the options, and 3 if the command couldn't finish.

## The file
Give your comfort limits, and then the levels and flights in turn, from the bottom up. A `#` starts a comment.

| Line | Meaning | If left out |
|-|-|-|
| `rise A to B` | the height of a step | required |
| `going A to B` | the level distance from one riser to the next | required |
| `stride A to B` | two rises plus a going | no limit |
| `steps A to B` | the steps in each flight, counting the one onto the landing | no limit |
| `units mm` or `units in` | the unit of every length | mm |
| `marks N` | the graduation, such as `1/16` for sixteenths | 1 mm or 1/16 in |
| `level NAME: height N, pack N, finish N` | a floor or a landing: its bare height above the baseline, the most that it can be packed up, and the thickness of its finish | pack and finish are 0 |
| `flight NAME: length N, finish N` | the space from its first riser to its last, which is 7 goings for 8 steps, and the thickness of its treads' finish | finish is 0 |

The baseline can be any level line, and a height below it is negative. A value that's exactly on a limit is within it. Limits apply to true positions, so a rounded mark can pass one without a warning: a highest rise of 7.7 in can get marks 7 3/4 apart.

A file is refused unless it keeps to these rules:
- Numbers are written as `180`, `12.5` or `7 1/4`. A fraction is less than 1, so that `71/4` isn't taken for `7 1/4`.
- Every length is a whole count of 1/8000 of the unit, which covers thousandths and sixty-fourths, and is within 1,000,000 of 0.
- Only a height can be negative. The limits and the graduation are above 0, and the lowest rise is at least 1 mm or 1 in.
- No setting is given twice, and the smaller end of a limit comes first.
- No flight's finish is thicker than the lowest rise on the `rise` line, even in a flight of one step. For solid stone treads, raise that to their thickness. A level's finish has no such limit.
- The graduation, whether typed or left out, is no more than a tenth of the highest rise on that line. This usually catches a forgotten `units in`.
- Each level's bare height is above the one before it.
- No two flights share a name, though levels may.
- The text is UTF-8. Its lines end with LF or CR LF, and have no other line break inside them.

## When there's no layout
Every flight that fails on its own is told which limit it breaks. If it falls between two counts of steps, it's shown both. Where your stride and going leave less than the rise that you typed, each count is also told which limits none of its rises meets. If no flight fails on its own, you get a group that disagrees, as for examples/tower.stair:

```
equal-steps: no layout works: flights 'Bottom' and 'Top' disagree.

On its own, each could have:

Flight  Steps  Range of rise
Bottom      6  170 to ~173.333
Top         8  179.375 to 181.875
            9  160 to ~161.667

They have no rise in common.
Try --remedies.
```

With `--remedies`, that last line is left out, and what to change follows on standard output. The exit code is still 1.

```
Any one of these would give a layout:

1. pack 'First landing' 19 more, pack 'Second landing' 24 more; steps 6 + 3 + 8
  level First landing: height 1020, pack 39, finish 20
  level Second landing: height 1545, pack 44, finish 20
```

Choose one remedy, and put the lines under it in place of yours. The steps are those of the layout 1 that you'll then get. If another level has a landing's name, the flight that climbs to it is added, as in `cut 'Landing' above 'B' by 160`. With nothing to offer, the command prints `No remedy found.`

Six kinds of remedy are listed in this order, each from the bottom up. They never change the top or bottom floor, a finish or the `steps` limits.
1. One landing is packed more.
2. One landing is cut. Its `height` goes down and its `pack` goes up by as much, so it can still end as high as before.
3. The landings are packed more, together.
4. The landings are each cut or packed, together.
5. One flight is lengthened.
6. One end of the rise, the going or the stride is widened, in that order and the low end first.

Each amount is the least whole number of graduations that works, counted from the number that you typed, within these bounds:
- No cut or extra packing is more than the highest rise.
- A cut landing stays above the height that you typed for the level beneath it.
- An end of a limit moves by a tenth of its own value at most.
- The changed file still keeps to the rules above.

## Lengths as your tape reads them
With `--tape`, each rise, going, stride, packing, finished height and flight's length that the command works out is rounded as the marks are. In examples/porch.stair, which is in inches, a packing of `~0.696` becomes `~11/16`. A length has a `~` unless it's exactly on a graduation. Each is rounded from its own true value, so a row may not seem to add up, and a narrow range can show `~175 to ~175`.

The numbers that are quoted from your file, the rise in `7 steps of exactly 7 1/7 in` and the lines of a remedy stay exact. If two different rises in a failure would round to the same graduation, that whole message keeps its decimals, so that you can see why it fails.

## Time and memory
Nothing limits the time that the command takes. A tower of twenty flights with up to a hundred layouts gets them within a few seconds, and so do remedies that each lead to such a tower. Remedies for twenty flights usually take well under a second, but longer if the range of rise is wide and every level may be packed. For a hundred flights or more they can take minutes, and so can finding the disagreement among thousands.

A search stops with exit code 3 if it needs more than 2 GiB. That takes millions of layouts, as from a dozen landings that can each be packed by three steps, or else levels that can be packed by thousands of steps. You then get no layouts or remedies, even if there are some, and flights that only disagree with each other aren't named. A flight that fails on its own still is. If even one remedy leads to such a stair, you're told why yours fails, but get no remedies.

## What's proved, and what's only tested
The proofs start from the stair once it's been read, and stop at the numbers that are handed to the printing. They hold for every stair whose search finishes. **Reading the file, printing the answer and the exit codes are only tested.** So are time, memory, and that the largest numbers don't overflow, which would stop the command and not give a wrong answer.

**Layouts.** These are proved, in the terms of src/rules.stet:
- The equal steps, the packing and the finishes add up exactly to each finished floor height.
- Every layout keeps to your limits, fits each flight's length, and neither cuts a level nor packs it more than you allowed.
- Every workable choice of counts is offered once, in the order given above, with just the rises that work.
- Every mark is the graduation nearest to its true position. Before rounding, no tread's structure is below the finished level that its flight starts from.

Which rise, going and packing a layout gets is only tested. The limits on a flight's finish and on the graduation are checked whenever a stair is made.

**Failures.** These are proved, in the terms of src/agreement.stet and src/conflict_terms.stet:
- A reason is only given if the stair can't be built, and your limits alone are blamed just when no rise and going meet them.
- Otherwise, just the flights that fail on their own are named, each with a true reason. For one that falls between two counts, the rise or the stride is blamed just when none of a count's rises meets it.
- If there are none, the flights that are named can't be built together, but could be without any one of them. They have "no rise in common" just when landings of their own wouldn't help.

Which group is named, if several disagree, is only tested.

**Rounding.** These are proved:
- With `--tape`, a rounded length gets the nearest graduation, and has a `~` just when it isn't on one.
- Of two rises in a failure, the greater always gets the greater number. Decimals get the fewest places that will do, from the minimum in NOTES.md up.
- With `--tape`, a failure keeps its decimals only if two rises would share a graduation, and those decimals are within half of one.

It's only tested that every rise in a message is among those compared, which lengths `--tape` rounds, and that it changes nothing else.

**Remedies.** These are proved, in the terms of src/remedy_rules.stet:
- The stair has a layout once a remedy's changes are made, and each change is within its bounds.
- No amount could be a whole graduation less, even if the others were reduced too.
- If a kind of change could give a layout, by whole graduations within the bounds, a remedy of that kind is offered. One that only packs counts as "cut or packed".

It's only tested that the changed file is accepted, that a smaller remedy which cuts is offered too, how the landings share a change, and that the remedies are in order with no repeats.

The tests run the command on hundreds of random stairs of up to 8 flights, read back what it prints, and compare that with slow solvers that share no code with it. They type each remedy back into its file, and compare the reading of mistyped files with a second, simple reader. `stet prove --thorough` checks the proofs, and `stet test --thorough --scripts` runs the tests.
