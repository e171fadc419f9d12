#!/bin/sh
# Runs the built program, $PROGRAM, on stairs as large as its numbers allow.
set -eu
. "$(dirname "$0")/helpers.sh"

# Prints a stair a kilometre high, whose top floor is $1 above where steps of 170 would put it.
kilometre_stair() {
  printf 'rise 150 to 190\ngoing 230 to 300\nstride 550 to 700\nlevel L0: height 0\n'
  for i in $(seq 1 587); do
    printf 'flight F%d: length 3000\nlevel L%d: height %d, pack 10\n' "$i" "$i" $((i * 1700 - 5))
  done
  printf 'flight Last: length 3000\nlevel Top: height %d\n' $((588 * 1700 + $1))
}

kilometre_stair 1 | "$PROGRAM" > out
grep -q '5,880 steps of exactly 170 1/5880 mm' out
grep -Eq '^ +2939 +499630 ' out
grep -Eq '^ +2940 +499801 ' out
grep -Eq '^ +5880 +999601 +999601 +[0-9]+ +Top$' out

kilometre_stair 1 | "$PROGRAM" --tape > taped
grep -q ' only ~170$' taped
[ "$(sed -n '/^Marks/,$p' taped)" = "$(sed -n '/^Marks/,$p' out)" ]

kilometre_stair 12 | expect_exit 1 "$PROGRAM"
grep -q "and 'Last' disagree" err

kilometre_stair 12 | expect_exit 1 "$PROGRAM" --remedies
grep -q '^  level L587: height 997895, pack 17, finish 0$' out

# Prints two flights of up to 200,000 steps, with the top floor at $1.
long_flights() {
  printf 'rise 1 to 1000\ngoing 1 to 300\nlevel A: height 0\nflight F: length 1000000\n'
  printf 'level B: height 200000\nflight G: length 1000000\nlevel C: height %s\n' "$1"
}

long_flights 400000 | "$PROGRAM" > out
grep -q '^199,801 workable layouts' out

long_flights 400000 | "$PROGRAM" --tape --list 199801 > out
grep -Eq '^199801 +200000 \+ 200000 +1 ' out

long_flights 400000.001 | expect_exit 1 "$PROGRAM"
grep -q "flights 'F' and 'G' disagree" err

# No two of its 399,601 rises look the same.
[ "$(awk '/ only / { print $NF }' err | tr -d '~' | sort -u | wc -l)" -eq 399601 ]

# The build that's tested can add notes about its timing, so only the message is compared.
message() { sed -n '/^equal-steps: /,/^Try --remedies/p' err; }
message > expected
[ -s expected ]

# Many of the rises share a graduation, so --tape gives the same decimals.
long_flights 400000.001 | expect_exit 1 "$PROGRAM" --tape
message | cmp expected -

long_flights 400000.001 | expect_exit 1 "$PROGRAM" --remedies
grep -q "^1. pack 'B' 1 more; steps " out

# Prints a tower whose landings are each 10 too high, and may be packed by $1.
tower() {
  printf 'rise 100 to 220\ngoing 250 to 300\nlevel L0: height 0\n'
  for i in $(seq 1 19); do
    printf 'flight F%d: length 5000\nlevel L%d: height %d, pack %d\n' "$i" "$i" $((i * 1688 + 10)) "$1"
  done
  printf 'flight F20: length 1750\nlevel L20: height 33760\n'
}

tower 178 | "$PROGRAM" > out
grep -q '^1 workable layout,' out

for packing in 10 177; do
  tower "$packing" | expect_exit 1 "$PROGRAM" --remedies
  grep -q '^  level L19: height 32082, pack 178, finish 0$' out
done

# Once its top flight is lengthened, this stair has more layouts than memory holds.
loose_stair() {
  printf 'rise 150 to 190\ngoing 230 to 300\nlevel L0: height 0\n'
  for i in $(seq 1 20); do
    printf 'flight F%d: length 9000\nlevel L%d: height %d, pack 570\n' "$i" "$i" $((i * 1700))
  done
  printf 'flight Next: length 9000\nlevel Turn: height 36000\n'
  printf 'flight Last: length 0\nlevel Top: height 36340\n'
}

loose_stair | expect_exit 3 "$PROGRAM" --remedies
[ ! -s out ]
grep -q "Flight 'Last' needs a length of 230" err
grep -q "the search for remedies couldn't finish" err

# Every number is at an end of its range.
cat > extreme <<END
rise 1 to 1000000
going 0.000125 to 1000000
stride 0.000125 to 1000000
steps 3999990 to 9223372036854775807
marks 100000
level Bottom: height -1000000
flight Only: length 1000000, finish 1000000
level Top: height 1000000, pack 1000000, finish 1000000
END
expect_exit 2 "$PROGRAM" extreme
grep -q 'a finish of 1000000, which is thicker than the lowest rise, 1$' err

sed '/^flight/s/finish 1000000/finish 1/' extreme | "$PROGRAM" > out
grep -q '^11 workable layouts' out

sed '/^flight/s/finish 1000000/finish 1/' extreme | "$PROGRAM" --tape > out
grep -q '^11 workable layouts' out
grep -q ', going ~0, stride ~0$' out

# The longest that a flight can need to be.
cat > longest <<END
rise 1 to 1.000125
marks 0.1
going 1000000 to 1000000
steps 3999999 to 9223372036854775807
level Bottom: height -1000000
flight Only: length 0
level Top: height 1000000, pack 1000000, finish 1000000
END
expect_exit 1 "$PROGRAM" longest
grep -q 'needs a length of 3999998000000 for 3999999 steps' err

expect_exit 1 "$PROGRAM" --remedies longest
[ "$(cat out)" = 'No remedy found.' ]
