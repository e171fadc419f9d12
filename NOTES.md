# Notes

## Open questions about the spec
- **Which comfort limits?** The spec doesn't name them. They are the step height, the going, the stride (two step heights plus a going) and the steps in a flight. Pitch and headroom aren't looked at.
- **Does "feel the same" cover the going?** Taken as yes: a layout has one going for all its flights. That rules out no step height, but one short flight shortens every tread.
- **What does a flight's length measure?** The level distance from its first riser to its last. The landing is the last step, so a flight of 8 steps has 7 goings.
- **Do the limits apply to the rounded marks?** They apply to the true positions. The gap between two marks can differ from the true step height by less than one graduation, so it can pass a limit that isn't a whole number of graduations.

## Rules that must always hold
1. Every step of my stair is the same height, and the steps and finishes add up exactly to each finished floor height.
2. I'm never offered a layout that is outside my comfort limits, is too long for a flight's space, or needs a level cut down or packed more than I allowed.
3. If there's a way to build my stair, it's found.
4. Every mark is the graduation nearest to its true position, however far up the stair it is.
5. When nothing works, I'm told which flights disagree, and no flight is named that isn't part of the trouble.
6. My measurements are used exactly as I typed them, or refused.
