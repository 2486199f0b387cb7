#!/bin/sh
# Runs the built program, $PROGRAM, on catalogs and jobs far larger than a parts counter would see.
set -eu

order() { "$PROGRAM" -c parts -m W1 -s 150 "$@" > out; }
expect_lines() {
  found=$(grep -c -- "$2" out || true)
  [ "$found" = "$1" ] || { echo "expected $1 lines with '$2', but found $found"; exit 1; }
}

# One chain of 100,000 notices, which is then closed into a loop.
awk 'BEGIN {
  for (i = 0; i < 100000; i++) print "notice N | P" i " -> P" i + 1 " | models W1 | serials 100.. | use up"
  print "part P100000"
}' > parts
order P0
expect_lines 1 '^  1 x P100000$'
expect_lines 100000 ' -> '

awk 'BEGIN { for (i = 0; i < 100000; i++) print "P" i }' > shelf
order --stock shelf P100000:100001
expect_lines 1 '^  1 x P100000$'
expect_lines 100000 'used up in place of P100000$'

order --stock shelf --back-order "$(seq -s , -f 'P%.0f' 85001 100000)" P100000:100001 && exit 1
expect_lines 0 '^To order'
expect_lines 1 'on back order: the supplier has no P100000 today$'
expect_lines 100000 'used up in place of P100000$'

echo 'notice N | P100000 -> P0' >> parts
order P0 && exit 1
expect_lines 1 'loop:'
expect_lines 100001 ' -> '

# Chains that part and meet 60 times, so that there are 2^60 paths.
awk 'BEGIN {
  for (i = 0; i < 60; i++) {
    print "notice N | P" i " -> L" i ", R" i
    print "notice N | L" i " -> P" i + 1
    print "notice N | R" i " -> P" i + 1
  }
  print "part P60"
}' > parts
order P0
expect_lines 1 '^  1152921504606846976 x P60$'

# A job of 1,000 parts, each replaced by a kit that also holds the next part.
awk 'BEGIN {
  for (i = 0; i < 1000; i++) {
    print "kit K" i " | holds P" i ", P" i + 1
    print "notice N | P" i " -> K" i " | use up"
  }
}' > parts
order $(awk 'BEGIN { for (i = 0; i < 1000; i++) print "P" i }')
expect_lines 500 '^  1 x K'

# Those 500 are on back order, and the other kits have every part but the first.
order --back-order "$(seq -s , -f 'K%.0f' 0 2 998)" $(seq -f 'P%.0f' 0 999) && exit 1
expect_lines 500 '^  1 x K[0-9]*[13579]$'
expect_lines 1 'on back order'

order --back-order "$(seq -s , -f 'K%.0f' 0 999)" $(seq -f 'P%.0f' 0 999) && exit 1
expect_lines 0 '^To order'
expect_lines 1000 'on back order'

awk 'BEGIN { for (i = 0; i < 1000; i++) print (i < 500 ? "P" : "K") i }' > shelf
order --stock shelf $(awk 'BEGIN { for (i = 0; i < 1000; i++) print "P" i }')
expect_lines 0 '^To order'
expect_lines 250 '^  1 x K'

# A kit of 1,000 parts, which all lead to it through 100,000 earlier numbers with no lines.
awk 'BEGIN {
  printf "kit K100000 | holds SPARE"
  for (i = 0; i < 1000; i++) printf ", P" i
  print ""
  for (i = 0; i < 1000; i++) print "notice N | P" i " -> K0"
  for (i = 0; i < 100000; i++) print "notice N | K" i " -> K" i + 1
}' > parts
order P0:2 $(awk 'BEGIN { for (i = 1; i < 1000; i++) print "P" i }')
expect_lines 1 '^  2 x K100000$'
expect_lines 101000 ' -> '

# A chain of 1,000 kits, each of which holds the one that it replaces and one more part.
awk 'BEGIN {
  print "kit K1 | holds P"
  print "notice N | P -> K1"
  for (i = 1; i < 1000; i++) {
    print "kit K" i + 1 " | holds P, K" i
    print "notice N | K" i " -> K" i + 1
  }
}' > parts
order P:2001
expect_lines 1 '^  3 x K1000$'

# A kit that's split 1,000 times, into branches that part and meet again.
awk 'BEGIN {
  print "notice N | P -> K0"
  for (i = 0; i < 1002; i++) print "kit K" i " | holds P:" i % 3 + 1
  for (i = 0; i < 1000; i++) print "notice N | K" i " -> K" i + 1 ", K" i + 2
}' > parts
order P:2001
expect_lines 2 '^  401 x K100[01]$'

# 500 old kits that each hold a gasket. One of each is used whole, and one is replaced.
awk 'BEGIN {
  print "part GASKET"
  printf "kit SERVICE | holds BELT"
  for (i = 0; i < 500; i++) printf ", OLD" i
  print ""
  for (i = 0; i < 500; i++) {
    print "kit OLD" i " | holds P" i ", GASKET"
    print "kit NEW" i " | holds P" i
    print "notice N | OLD" i " -> NEW" i ", GASKET | use up"
  }
}' > parts
order SERVICE $(awk 'BEGIN { for (i = 0; i < 500; i++) print "OLD" i ":2" }')
expect_lines 1 '^  500 x GASKET$'

# A third of each comes from the shelf.
awk 'BEGIN { print "GASKET:100"; for (i = 0; i < 500; i++) print "OLD" i }' > shelf
order --stock shelf SERVICE $(awk 'BEGIN { for (i = 0; i < 500; i++) print "OLD" i ":3" }')
expect_lines 1 '^  400 x GASKET$'
expect_lines 500 '^  1 x NEW'

# 300 old kits on the shelf, each of which has to make way for a later one that has a gasket.
awk 'BEGIN {
  for (i = 0; i < 300; i++) {
    print "kit OLD" i " | holds P" i " | discontinued"
    print "kit NEW" i " | holds P" i ", G" i " | discontinued"
    print "notice N | OLD" i " -> NEW" i " | use up"
    print "notice N | NEW" i " -> GONE" i " | use up"
  }
}' > parts
awk 'BEGIN { for (i = 0; i < 300; i++) print "OLD" i "\nNEW" i }' > shelf
order --stock shelf $(awk 'BEGIN { for (i = 0; i < 300; i++) print "OLD" i, "G" i }')
expect_lines 300 '^  1 x NEW'
expect_lines 0 '^  1 x OLD'
