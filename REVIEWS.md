# Reviews

## 2027-01-09, of commit 784a9f0
I found one bug, and no wrong number.

### What was tried
- About 16,500 drawn stairs of up to 5 flights, in both units, with and without `--tape`, against a separate solver in exact fractions. The layouts, marks, named flights, failures' rises and remedies all matched, and each of 17,000 remedies worked when it was typed back in.
- Odd numbers, names, line endings and options, an empty file, the same file twice, a linked file, a full disk, and the program piped into itself. Each was read as it looks, or stopped with a message.
- `--remedies` on about 2,700 towers of 15 to 100 flights.

### Bug: a tower of twenty flights gets no remedies, though a 10 mm cut would mend it
Its landings are each 10 mm too high, and may be packed by only 10.

    { printf 'rise 100 to 220\ngoing 250 to 300\nlevel L0: height 0\n'
      for i in $(seq 19); do
        printf 'flight F%d: length 5000\nlevel L%d: height %d, pack 10\n' $i $i $((i * 1688 + 10))
      done
      printf 'flight F20: length 1750\nlevel L20: height 33760\n'
    } | tmp/main --remedies

**The right answer** is exit code 1 and two remedies. The separate solver finds them, and the program prints them too if the first line is tightened to `rise 110 to 220`.
1. Pack each of L1 to L19 168 more; steps 10, then eighteen 9s, then 8.
2. Cut each of L1 to L19 by 10; steps 8 in every flight.

**The program** used 2 GiB in under 2 seconds, printed no remedy, and exited with 3, saying "the search for remedies couldn't finish". A stack trace that starts `task stopped: Memory` came before that line. The file with remedy 1 typed in also exits with 3. With remedy 2, it gets its layout.

**Why it counts.** The ticket for remedies asks that twenty ordinary flights take a few seconds at most, README.md promised well under a second, and rule 11 promises these two. NOTES.md does let rule 11 give way at 2 GiB, but its example is a mended stair with millions of layouts, and the owner accepted exit code 3 for very loose landings. Here the typed landings are tight, and each mended stair has just one layout.

It's rare, and was seen only with a wide range of rise: 1 in 2,100 drawn towers of twenty flights. A like tower of 30 flights does it with `rise 4 to 7` in inches. One of 100 flights took over two minutes to give up.

### For the owner to decide
These all do as README.md or NOTES.md says, but could hurt a builder.
- **Should `--tape` give up so often in a failure?** It fell back to decimals in 39% of the drawn failures that show rises. One narrow range is enough. In inches, with `rise 6 1/2 to 7 3/4`, `going 10 to 11`, flights of length 60, levels at 0, 34 and 71 1/4, and `pack 1/8` on the landing, it prints `6.8 to 6.825` and `7.425 to 7.45`. The two flights are ten sixteenths apart, so rounding would hide nothing about why they disagree. Nothing says why the option was ignored.
- **Should `--tape` round the limits that a failure quotes?** `rise 7 to 7.72`, in inches, comes back as "a rise of 7 to ~7 3/4", which is more than was allowed.
- **Should two landings be allowed one name?** With two called Landing, at 1020 and 2030, a remedy reads `cut 'Landing' by 160` and `level Landing: height 1870, pack 160, finish 0`. That height is in neither of the builder's lines, so he has to work out which one to replace.
- **Should a level's structure be allowed below the floor before it?** With `level Hall: height 0, finish 20`, one step, and `level Top: height 5, finish 200`, the structure mark is 5, under the hall's finished floor at 20. There's no warning.

## 2027-01-09, of commit 558c091
A second review, of what the first left alone. I found one small bug, in a failure's message, and no wrong number. The first review's bug is still there, in a release too, and so is its stack trace.

### What was tried
- 24,000 drawn stairs of 6 to 20 flights, on a release. The 8,700 marking tables were worked out again in exact fractions from their printed rise and steps, and all 31,000 remedies gave their printed steps when typed back in.
- 6,000 of those with the baseline moved, which changed no layout or failure. Their last layouts were checked too, and each of 427 lengths that a flight "needs" fitted it, and didn't with a graduation less.
- `--remedies` on 6,000 regular towers of 12 to 30 flights, with a lowest rise of 150. None ran out of memory or took over 3 seconds.
- 4,000 stairs with numbers at the ends of their ranges, with no overflow or panic. `--remedies` was slow on many of these, and was cut off.
- A byte order mark, UTF-16, tabs, names in other scripts, closed streams, a folder, Ctrl-C during a search, and the wrong units.

### Bug: a flight that fails on its stride is told that its rise is at fault
    printf 'units in\nrise 6 to 7 3/4\ngoing 10 to 11\nstride 24 to 25\nlevel Yard: height 0\nflight Main: length 60\nlevel Deck: height 23\n' | tmp/main

**The right answer** names the stride. README.md says that "a flight that fails on its own is told which limit it breaks". Three steps of 7 2/3 are within the rise that was typed, but with the shortest going their stride is 25 1/3. With `stride 24 to 25 3/8`, the stair has its layout.

**The program** exits with 1, rightly, and says:

    Flight 'Main' has no whole count of steps with a rise of 6 1/2 to 7 1/2.
      3 steps: only ~7.667
      4 steps: only 5 3/4

It mentions neither the stride nor the going, and 6 1/2 to 7 1/2 is nowhere in the file. The builder sees 7.667 refused though he allowed 7 3/4, so it looks as if his file was misread. If he widens the only limit that's named, even to `rise 5 to 9`, he gets the same message, word for word. `--remedies` does give the right changes.

It's common. Of 393 drawn stairs that had a `stride` line and got this message, 245 showed a refused rise that was within the typed limits.

### For the owner to decide
These all do as README.md or NOTES.md says, but could hurt a builder.
- **Should a graduation that's large beside the rise be refused?** Add `marks 16` to examples/porch.stair, meaning sixteenths, and steps 1 and 2 are both marked at -32. Leave out its `units in`, and the marks are whole numbers, so its steps of 7 1/7 are marked 7 or 8 apart. Both exit with 0, and only the headings, "to the nearest 16 in" and "1 mm", give the slip away.
- **Should two flights be lengthened together?** In inches, with `rise 6 to 7 3/4`, `going 10 to 11`, levels at 0, 28 and 56, and two flights of length 25, each is told that it needs 30, and then comes `No remedy found.` That line doesn't say that only some kinds of change were tried. It ended 8% of the drawn failures.
- **Is exit code 3 acceptable for less than NOTES.md describes?** Its example has landings that can be packed by three steps. Ten of the 24,000 stairs stopped with one to two steps' worth, such as 19 flights with `rise 120 to 180` and `pack 200`. And a builder with no lowest rise or limit on space has to make numbers up. With `rise 1 to 190`, lengths of 99999 and only the top flight too short, `--remedies` ran out of memory on six flights with `pack 20`. Twelve flights with `rise 1 to 220` and no packing took 47 seconds to do so.
- **Should a name be allowed a `#`?** `level Deck #2: height 1020` is refused with "expected a name and then a colon", though it seems to have both. The message doesn't say that the `#` began a comment.
