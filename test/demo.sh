#!/bin/sh
# Runs whole simulated passes through the built demo, and checks how many lines survive.
set -e
mkdir -p tmp
stet build demo/main.stet -o tmp/demo

# Compares the last two columns of some lines' row in $table.
survivors() {
  found=$(echo "$table" | awk -v lines="$1" '$1 == lines { print $(NF - 1), $NF }')
  [ "$found" = "$2" ] || { echo "lines $1 have survivors $found, and not $2"; exit 1; }
}

# Lines 550 to 553 are coasted through behind the mast.
table=$(tmp/demo)
survivors 500-599 "76 70"
survivors all "849 766"

# README.md has that table and the one with turns.
[ "$table
$(tmp/demo --turns)" = "$(grep -E '^ +(wrong|lines|[0-9]+-[0-9]+|all) ' README.md)" ]

# Line 290 is whole, though a bit slipped in its marker.
table=$(tmp/demo --seed 91 --turns)
survivors 200-299 "95 33"
survivors 500-599 "78 27"
survivors all "853 409"

# So is line 599.
table=$(tmp/demo --seed 45)
survivors 500-599 "83 78"
survivors all "898 772"

# A seed that isn't an integer is refused, with no table.
status=0
problem=$(tmp/demo --seed x 2>&1 >tmp/refused.txt) || status=$?
[ "$status" = 2 ]
[ "$problem" = "demo: --seed has to be an integer (see --help)" ]
[ ! -s tmp/refused.txt ]

# The picture is a BMP of 2,080 by 1,000 pixels.
rm -f tmp/demo.bmp
tmp/demo --picture tmp/demo.bmp >/dev/null
[ "$(head -c 2 tmp/demo.bmp)" = BM ]
[ "$(od -A n -t u4 -j 18 -N 8 tmp/demo.bmp | awk '{ print $1, $2 }')" = "2080 1000" ]
[ "$(wc -c <tmp/demo.bmp)" -eq 6240054 ]
