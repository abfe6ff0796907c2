#!/bin/sh
# Sorts a bag for a district of 50,000 doors, and for a lane of as many that have no number but three
# residents each, and prints their short sheets. Then does the same for 50,000 doors whose lanes all
# share Esc. and whose numbers all have a twin with an N, and expands directions that are nested
# 1,000 deep.
set -eu

awk 'BEGIN {
  print "rack 12"
  for (lane = 0; lane < 1000; lane++) {
    print "lane Beco " lane " = Viela " lane
    for (door = 1; door <= 50; door++) print (door % 2 ? "  left " : "  right ") door
  }
  for (lane = 0; lane < 1000; lane++) {
    if (lane % 25 == 0) print "carrier Carteiro " lane
    print "  down Viela " lane
    for (door = 50; door >= 1; door--) print "Bc. " lane ", " door > "expected"
  }
}' > large.walks
sort -r expected > bag
"$PROGRAM" large.walks --bag bag > out
grep -q 'PASS 5 OF 5' out
awk -F '"' 'NF == 3 { print $2 }' out | cmp - expected

# Only two lanes straddle slots in the last pass, and each lane has two names.
"$PROGRAM" large.walks --short --only passes > out
[ "$(sed -n '/^PASS 5/,$p' out | grep -c '^  [BV][a-z]* [0-9]* → ')" = 1996 ]

# Each door has a Maria Silva, and every tenth Rui has left for the one door with a number.
awk 'BEGIN {
  print "rack 12\nlane Beco = Viela"
  for (door = 1; door < 50000; door++) {
    print "  left s/n\n    home of Maria da Silva, Ana " door ", José " door
    if (door % 10 == 0) print "    forward Rui " door " to 1 on Beco"
    print "Ana " door " | Viela sn" > "expected"
  }
  print "  left 1\n    home of Maria da Silva, Ana, José\ncarrier Marta\n  up Beco"
  for (door = 10; door < 50000; door += 10) print "Rui " door " | Bc. s/n" > "forwarded"
  for (door = 1; door < 50000; door++) print "MARIA SILVA | Beco s/n" > "namesakes"
}' > homes.walks
sort -r expected | cat namesakes - forwarded > bag
"$PROGRAM" homes.walks --bag bag > out
grep -q 'PASS 5 OF 5' out
[ "$(grep -c 'stop [0-9]*, Marta$' out)" = 154999 ]
[ "$(grep -c 'could be Beco s/n .Ana 1. or .* or 49996 more$' out)" = 49999 ]
cat forwarded >> expected
grep -v 'could be' out | awk -F '"' 'NF == 3 { print $2 }' | cmp - expected

# No one slot takes all of this lane, so there's nothing to shorten.
"$PROGRAM" homes.walks --only passes > full
"$PROGRAM" homes.walks --short --only passes | cmp - full

# Of the four letters for each number, the two with Esc. or a bare N could each mean several doors.
awk 'BEGIN {
  print "rack 12"
  for (lane = 0; lane < 1000; lane++) {
    name = (lane % 2 ? "Escadinha " : "Escadaria ") int(lane / 2)
    walk = walk "\n  up " name
    print "lane " name
    for (door = 1; door <= 25; door++) {
      print "  left " door ", N" door
      print name ", nº " door "\n" name ", nº N" door > "expected"
      print name ", N" door "\nEsc. " int(lane / 2) ", nº " door > "doubtful"
    }
  }
  print "carrier Marta" walk
}' > stairs.walks
sort -r expected doubtful > bag
"$PROGRAM" stairs.walks --short --bag bag > out
[ "$(grep -c 'could be' out)" = 50000 ]
grep -v 'could be' out | awk -F '"' 'NF == 3 { print $2 }' | cmp - expected

awk 'BEGIN {
  for (lane = 0; lane <= 1000; lane++) print "lane Beco " lane "\n  left 1, 2"
  print "carrier Marta"
  for (lane = 0; lane < 1000; lane++) {
    print indent " up Beco " lane "\n" indent "  at 1"
    indent = indent "  "
  }
  print indent " up Beco 1000"
}' > deep.walks
"$PROGRAM" deep.walks --slots 2 --only rounds > out
[ "$(tail -n 1 out)" = '  2002  Beco 0 2' ]
