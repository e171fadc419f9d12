# Notes

## Open questions about the spec
None.

## Rules that must always hold
1. Every step of my stair is the same height, and the steps and finishes add up exactly to each finished floor height.
2. I'm never offered a layout that is outside my comfort limits, is too long for a flight's space, or needs a level cut down or packed more than I allowed.
3. If there's a way to build my stair, it's found, and it's listed once.
4. Every mark is the graduation nearest to its true position, however far up the stair it is.
5. When nothing works, I'm told which flights disagree, and no flight is named that isn't part of the trouble.
6. My measurements are used exactly as I typed them, or refused.
7. No tread's structure is ever below the finished floor or landing that its flight starts from, before the marks are rounded.
8. In a failure, two rises that differ never look the same, and the greater never looks the smaller.
9. Every remedy, typed into my file as printed, gives a layout.
10. No amount in a remedy could be one graduation less.
11. If a change of one of the six kinds would work, I'm offered a remedy of that kind.
12. With `--tape`, a length that has a `~` is within half a graduation of its true value.
13. `--tape` changes only how lengths are shown. I get the same layouts in the same order, the same marks and the same exit code.
14. I never get marks whose graduation is more than a tenth of my highest rise.
15. When a count of steps is refused, every limit that's blamed is one that it really breaks.
16. Each remedy says, beyond doubt, which line of my file to replace.

Rules 3, 5 and 11 give way only where README.md says that a search runs out of memory. Rule 7 doesn't cover a flight's last step, which is a level and not a tread: under a thick finish, its structure can be below the finished floor before it.

## Other rules
### The file
- Two names are the same if they're printed the same, so spacing doesn't tell them apart, but capitals do.
- A flight's finish that's too thick is reported after every other mistake but one: a graduation that's too coarse comes last. The refusal names the lowest such flight, and gives its finish and the lowest rise.

### Layouts
- Within its range, a layout takes the rise nearest to the one that needs no packing on the top or the bottom floor. The stair then sits as low as it can.
- A layout has one going for all its flights. It's the middle of those that suit the rise, or less if any flight is short of space. It's rounded down to a graduation, but never below the limits.

### Failures
- If several groups of flights disagree, the one that's named favours the lower flights. Another shows once that one is mended.
- The length that a flight is said to need is rounded up to a graduation, and has no `~`, even with `--tape`.

### Printing lengths
- Inches are printed as fractions when the graduation and the length are both whole sixty-fourths, and otherwise as decimals.
- A length that's rounded to decimals gets three places. A half rounds up, and zeros at the end are dropped. For rule 8, all the rounded rises in a failure get as many more places as it takes for no two different ones to round to the same number. For rule 12, they get four at least if `--tape` falls back to decimals with a graduation under 0.001.
- Every rise in a failure counts when they're told apart, in decimals or in graduations. That includes those that are printed exactly, the limits where they're shown, and the two ends of one range.
- A range is printed as `only` just when it holds one rise.
- With `--tape`, an end of `a rise of A to B` is exact if it equals either number on the `rise` line, and is otherwise rounded. A `Range of rise` is rounded even where it ends on a limit.

### Remedies
- For landings that are packed together, the least amount is found that works when each is allowed it, or as many graduations of it as its bounds permit. Then each landing, from the bottom up, has its amount reduced to the least that still works. If they may be cut too, each has its cut reduced and then its extra packing, before the next landing's turn. No landing ends up with both.
- A remedy is left out if an earlier one changes the same things by the same amounts. Rule 11 is then met by the earlier one.
