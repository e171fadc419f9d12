# Notes

## Open questions about the spec
None.

## Rules that must always hold
1. Every step of my stair is the same height, and the steps and finishes add up exactly to each finished floor height.
2. I'm never offered a layout that is outside my comfort limits, is too long for a flight's space, or needs a level cut down or packed more than I allowed.
3. If there's a way to build my stair, it's found, and it's listed once.
4. Every mark is the graduation nearest to its true position, however far up the stair it is.
5. When nothing works, I'm told which flights disagree, and no flight is named that isn't part of the trouble.
6. My measurements are used exactly as I typed them, or refused.
7. No tread's structure is ever below the finished floor or landing that its flight starts from, before the marks are rounded.
8. In a failure, two rises that differ never look the same, and the greater never looks the smaller.
9. Every remedy, typed into my file as printed, gives a layout.
10. No amount in a remedy could be one graduation less.
11. If a change of one of the six kinds would work, I'm offered a remedy of that kind.
12. With `--tape`, a length that has a `~` is within half a graduation of its true value.
13. `--tape` changes only how lengths are shown. I get the same layouts in the same order, the same marks and the same exit code.
14. I never get marks whose graduation is more than a tenth of my highest rise.
15. When a count of steps is refused, every limit that's blamed is one that it really breaks.
16. Each remedy says, beyond doubt, which line of my file to replace.

## Other rules
- The comfort limits are the rise, the going, the stride and the steps in a flight.
- A layout has one going for all its flights, so one short flight shortens every tread.
- A flight's length runs from its first riser to its last. The landing is the last step, so a flight of 8 steps has 7 goings.
- Limits apply to true positions. A rounded mark that passes one is neither refused nor warned of, so a limit of 7.7 in can get marks 7 3/4 apart.
- A value that's exactly on a limit is within it.
- Layouts are listed by how near their rise is to the middle of the rise's limits. In a tie, the one with fewer steps in the lower flights comes first.
- Within its range, a layout takes the rise nearest to the one that needs no packing on the top or the bottom floor. The stair then sits as low as it can.
- The going is the middle of those that suit the rise, or less if a flight is short of space. It's rounded down to a graduation, but never below the limits.
- A mark that's midway between two graduations goes to the higher one.
- A failure names every flight that fails on its own. If there's none, it names one group that disagrees, favouring the lower flights. There may be another group, which shows once that one is mended.
- Without `--tape`, a failure rounds its rises to the fewest places, three at least, at which no two different ones in the message round to the same number. Those that are printed exactly count too, and so do the limits where they're shown. A half rounds up, and zeros at the end are dropped. A stair that has a layout always gets three places.
- With `--tape`, a failure rounds its rises to graduations, except that an end of `a rise of A to B` is exact if it equals either number on the `rise` line. A `Range of rise` is rounded even where it ends on a limit. If two different rises would get the same graduation, even the two ends of one range, or a limit that's shown exactly and a rise beside it, the whole message is printed as it is without `--tape`. If the graduation is under 0.001, it then has four places at least, for rule 12.
- `--tape` doesn't round the lines of a remedy, for rule 9. Its amounts are whole graduations anyway.
- The length that a flight is said to need is rounded up to a graduation.
- A number has to be a whole count of 1/8000 of the unit, which covers thousandths and sixty-fourths, and no further from 0 than 1,000,000. A fraction has to be less than 1, so that 71/4 isn't taken when 7 1/4 was meant.
- A line ends with LF or CR LF. One with any other line break inside it, such as a lone CR, is refused.
- The lowest rise is at least 1 mm or 1 in. Each level's bare height is above the one before it, and no two flights share a name.
- A flight's finish is held to the first number on the `rise` line, whatever rise the layout would have had, and in a flight of one step too. The refusal names the lowest flight that's too thick, and gives both numbers. It comes after any other mistake in the file, except a graduation that's too coarse, which is the last to be reported.
- A flight's last step is a level and not a tread, so rule 7 doesn't cover it. Under a thick finish, a level's structure can be below the finished floor before it.
- Inches are printed as fractions when the graduation and the length are both whole sixty-fourths, and otherwise as decimals.
- A stair with very loose landings may stop with exit code 3, when the search needs more than 2 GiB. That takes millions of layouts, as from a dozen landings that can each be packed by three steps, or else levels that can be packed by thousands of steps. Rules 3 and 5 then give way: no layout is listed, and flights that only disagree with each other aren't named. A flight that fails on its own still is.
- A tower of twenty flights with one to a hundred layouts gets them in a few seconds, however many ways there are to start up it. So do remedies that each lead to such a tower.
- For landings that are packed together, the least amount is found that works when each is allowed it. Then each landing, from the bottom up, has its amount reduced to the least that still works. If they may be cut too, each has its cut reduced and then its extra packing, before the next landing's turn. No landing ends up with both.
- A landing that can't take the whole of that amount is allowed as many graduations as it can. That goes for the limit of 1,000,000 on `pack`, as well as for the level beneath.
- The tenth that a limit may move is a tenth of the end that moves. No remedy takes a number past 1,000,000, or the lowest rise under 1 or under a flight's finish.
- A remedy repeats an earlier one if it changes the same things by the same amounts. Rule 11 is then met by the earlier one.
- Levels may share a name. Two names are the same if they're printed the same, so spacing doesn't tell them apart, but capitals do.
- With `--remedies`, the reason for the failure is printed first, without `Try --remedies.` If the search for remedies needs more than 2 GiB, as it does when a mended stair has millions of layouts, a line that says so follows, and the exit code is 3. Rule 11 then gives way. The search has no limit on its time. If it's the search of the stair as typed that stops, no reason is known, and no remedies are looked for.
