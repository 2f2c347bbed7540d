#!/bin/sh
# Runs the built program on a large stock, and on numbers far longer than a float holds.
set -eu

# Runs a job with forty different lenses, and any further options.
large_job() {
  "$PROGRAM" $(seq -f '%g.3:25.4' 20 7 293) --object 80.5 --magnification 2.5 --length 900 "$@"
}

large_job > out
found=$(sed -n 's/^Found \([0-9,]*\) .*/\1/p' out | tr -d ,)
[ "$found" -gt 10000 ]
[ "$found" = "$(grep -c '^Arrangement ' out)" ]

# Each of them gets a line on the iris, and nothing else changes.
large_job --iris 0.5 > iris
[ "$found" = "$(grep -c '^  Iris: ' iris)" ]
tac iris | sed '/^  Iris: /,+1d' | tac | cmp - out

# Every one of those is cut and judged, though only the best are shown.
large_job --step 0.5 --size-within 1 --top 1000 > best
[ "$(grep '^Found' out)" = "$(grep '^Found' best)" ]
grep -q '^Showing the first 1,000 of 23,812\.$' best
[ "$(grep -c "^  It's within tolerance" best)" = 1000 ]
clear=$(sed -n 's/^Within tolerance: \([0-9]*\) .*/\1/p' best)
[ "$clear" = "$(grep -c '^  As cut.*clear of every rim' best)" ]

# Here every triple is a telescope that's clipped everywhere, and each arrangement has a line on the
# whole object.
"$PROGRAM" $(seq -f '50:%g' 10 29) -o 100 -m 1 -l 400 --field 8 --beam 30 > out
[ "$(grep -c 'clipped wherever' out)" = $((20 * 19 * 18)) ]
[ "$(grep -cE "the whole object|the object's edge" out)" = "$(grep -c '^Arrangement ' out)" ]

# They're ranked by that line's beam.
sed -n "s/.*the whole object to \([0-9.]*\) .*/\1/p; s/.*the object's edge.*/0/p" out | sort -cnrs

# A change in the 500th decimal place decides whether the mounts fit.
zeros=$(printf '%0499d' 0)
"$PROGRAM" 50:25 "100:25:5.${zeros}2" -o 50 -m -2 -l "155.${zeros}1" > out
"$PROGRAM" 50:25 "100:25:5.${zeros}3" -o 50 -m -2 -l "155.${zeros}1" > out || [ $? = 1 ]
grep -q 'No arrangement fits' out

"$PROGRAM" "50.${zeros}1:25" "75.${zeros}3:25" 100:25 -o "80.${zeros}7" -m 2 -l 600 > out
grep -q 'L2 to L3  *222.651 .*√' out

"$PROGRAM" 50:25 "50:12.${zeros}1" "50:20.${zeros}3" -o 100 -m 1 -l 400 --field "10.${zeros}7" > out
grep -q 'L1 to L2  *106.515 .*√' out

# A step that's finer than a float holds gives spacers that are still written in full.
"$PROGRAM" 50:25 75:25 -100:20 -o 80 -m -2 -l 300 --step "0.${zeros}1" --length-within "0.${zeros}9" > out
grep -qE '^  Spacers: 56\.[0-9]{499,500} mm after L1' out
grep -q "It's within tolerance" out

# The setting of an iris that's as fine is written in full too, and stops short of the limit.
"$PROGRAM" 50:25 50:50/3 -o 100 -m 1 -l 400 --iris "0.${zeros}1" > out
grep -qE '^  Iris: at 16\.6{500} mm' out

# Sixty of each of five kinds of lens give the same arrangements as three of each.
copies() {
  for focal_length in 25 50 75 100 -50; do
    for _ in $(seq "$1"); do echo "$focal_length:25"; done
  done
}

"$PROGRAM" $(copies 3) -o 80.5 -m 2.5 -l 900 > few
timeout 20 "$PROGRAM" $(copies 60) -o 80.5 -m 2.5 -l 900 > many
[ "$(grep '^Found' few)" = "$(grep '^Found' many)" ]
