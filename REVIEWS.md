# Reviews

## 2027-01-09, of commit 784a9f0
I found one bug, and no wrong number.

### What was tried
- About 16,500 drawn stairs of up to 5 flights, in both units, with and without `--tape`, against a separate solver in exact fractions. The layouts, marks, named flights, failures' rises and remedies all matched, and each of 17,000 remedies worked when it was typed back in.
- Odd numbers, names, line endings and options, an empty file, the same file twice, a linked file, a full disk, and the program piped into itself. Each was read as it looks, or stopped with a message.
- `--remedies` on about 2,700 towers of 15 to 100 flights.

### Bug: a tower of twenty flights gets no remedies, though a 10 mm cut would mend it
Its landings are each 10 mm too high, and may be packed by only 10.

    { printf 'rise 100 to 220\ngoing 250 to 300\nlevel L0: height 0\n'
      for i in $(seq 19); do
        printf 'flight F%d: length 5000\nlevel L%d: height %d, pack 10\n' $i $i $((i * 1688 + 10))
      done
      printf 'flight F20: length 1750\nlevel L20: height 33760\n'
    } | tmp/main --remedies

**The right answer** is exit code 1 and two remedies. The separate solver finds them, and the program prints them too if the first line is tightened to `rise 110 to 220`.
1. Pack each of L1 to L19 168 more; steps 10, then eighteen 9s, then 8.
2. Cut each of L1 to L19 by 10; steps 8 in every flight.

**The program** used 2 GiB in under 2 seconds, printed no remedy, and exited with 3, saying "the search for remedies couldn't finish". A stack trace that starts `task stopped: Memory` came before that line. The file with remedy 1 typed in also exits with 3. With remedy 2, it gets its layout.

**Why it counts.** The ticket for remedies asks that twenty ordinary flights take a few seconds at most, README.md promised well under a second, and rule 11 promises these two. NOTES.md does let rule 11 give way at 2 GiB, but its example is a mended stair with millions of layouts, and the owner accepted exit code 3 for very loose landings. Here the typed landings are tight, and each mended stair has just one layout.

It's rare, and was seen only with a wide range of rise: 1 in 2,100 drawn towers of twenty flights. A like tower of 30 flights does it with `rise 4 to 7` in inches. One of 100 flights took over two minutes to give up.

### For the owner to decide
These all do as README.md or NOTES.md says, but could hurt a builder.
- **Should `--tape` give up so often in a failure?** It fell back to decimals in 39% of the drawn failures that show rises. One narrow range is enough. In inches, with `rise 6 1/2 to 7 3/4`, `going 10 to 11`, flights of length 60, levels at 0, 34 and 71 1/4, and `pack 1/8` on the landing, it prints `6.8 to 6.825` and `7.425 to 7.45`. The two flights are ten sixteenths apart, so rounding would hide nothing about why they disagree. Nothing says why the option was ignored.
- **Should `--tape` round the limits that a failure quotes?** `rise 7 to 7.72`, in inches, comes back as "a rise of 7 to ~7 3/4", which is more than was allowed.
- **Should two landings be allowed one name?** With two called Landing, at 1020 and 2030, a remedy reads `cut 'Landing' by 160` and `level Landing: height 1870, pack 160, finish 0`. That height is in neither of the builder's lines, so he has to work out which one to replace.
- **Should a level's structure be allowed below the floor before it?** With `level Hall: height 0, finish 20`, one step, and `level Top: height 5, finish 200`, the structure mark is 5, under the hall's finished floor at 20. There's no warning.
