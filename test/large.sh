#!/bin/sh
# Sorts a bag for a district of 50,000 doors, and expands directions that are nested 1,000 deep.
set -eu

awk 'BEGIN {
  print "rack 12"
  for (lane = 0; lane < 1000; lane++) {
    print "lane Beco " lane " = Viela " lane
    for (door = 1; door <= 50; door++) print (door % 2 ? "  left " : "  right ") door
  }
  for (lane = 0; lane < 1000; lane++) {
    if (lane % 25 == 0) print "carrier Carteiro " lane
    print "  down Viela " lane
    for (door = 50; door >= 1; door--) print "Bc. " lane ", " door > "expected"
  }
}' > large.walks
sort -r expected > bag
"$PROGRAM" large.walks --bag bag > out
grep -q 'PASS 5 OF 5' out
awk -F '"' 'NF == 3 { print $2 }' out | cmp - expected

awk 'BEGIN {
  for (lane = 0; lane <= 1000; lane++) print "lane Beco " lane "\n  left 1, 2"
  print "carrier Marta"
  for (lane = 0; lane < 1000; lane++) {
    print indent " up Beco " lane "\n" indent "  at 1"
    indent = indent "  "
  }
  print indent " up Beco 1000"
}' > deep.walks
"$PROGRAM" deep.walks --slots 2 --only rounds > out
[ "$(tail -n 1 out)" = '  2002  Beco 0 2' ]
