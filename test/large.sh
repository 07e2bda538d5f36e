#!/bin/sh
# Runs the built program, $PROGRAM, on lists that are far wider and deeper than a real one.
set -eu

header=level,part,quantity,unit,from,to,phantom

# 200,000 lines, in which every one of 50,000 subassemblies is replaced and its wire moves.
awk -v header=$header 'BEGIN {
  print header
  for (i = 0; i < 50000; i++) {
    print "1,OLD" i ",3,ea,,1,\n2,WIRE,1/3,m,,,"
    print "1,NEW" i ",10,ea,2,,\n2,WIRE,0.1,m,,,"
  }
}' > wide.csv
"$PROGRAM" wide.csv 1 2 > out
grep -qE '^moved +WIRE +50000 +50000 +0 +50000 +m$' out
grep -qx '50000 added, 50000 removed, 0 changed, 1 moved' out

"$PROGRAM" --under NEW7 wide.csv 1 2 > out
grep -qE '^moved +WIRE +0 +1 +0 +1 +m$' out

# 100,000 nested paper groupings. The first 100 each double the quantity, which makes 2^100.
awk -v header=$header 'BEGIN {
  print header "\n1,LABEL,1,ea,,,"
  for (i = 1; i <= 100000; i++) print i ",GROUP" i "," (i <= 100 ? 2 : 1) ",ea,,,yes"
  print "100001,PIN,1,ea,2,,"
}' > deep.csv
"$PROGRAM" deep.csv 1 2 > out
grep -qE '^added +PIN +0 +1267650600228229401496703205376 ' out
grep -qx '1 added, 0 removed, 0 changed, 0 moved' out

"$PROGRAM" --order wide.csv 1 2 > out
grep -qx '0 to buy, 50000 to build, 0 included' out

# 200,000 lines, in 20,000 copies of a subassembly of ten levels, whose contents all have to agree.
awk -v header=$header,whole 'BEGIN {
  print header "\n1,LABEL,1,ea,,,,"
  for (i = 0; i < 20000; i++) {
    for (level = 1; level <= 10; level++) print level ",SUB" level ",0.5,ea,2,,,yes"
  }
}' > copies.csv
"$PROGRAM" --order --csv copies.csv 1 2 > out
grep -qx 'buy,SUB1,10000,10000,0,ea,' out
grep -qx 'included,SUB10,0,19.53125,19.53125,ea,' out

# 100,000 nested real parts, of which the outer half are built.
awk -v header=$header,whole 'BEGIN {
  print header "\n1,LABEL,1,ea,,,,"
  for (i = 1; i <= 100000; i++) print i ",SUB" i ",1,ea,2,,," (i > 50000 ? "yes" : "no")
}' > nested.csv
"$PROGRAM" --order nested.csv 1 2 > out
grep -qx '1 to buy, 50000 to build, 49999 included' out

"$PROGRAM" --under SUB1 nested.csv 1 2 > out
grep -qx '99999 added, 0 removed, 0 changed, 0 moved' out

# 200,000 lines, in 100,000 copies of a subassembly, each of which is inside the one before.
awk -v header=$header 'BEGIN {
  print header
  for (i = 1; i <= 100000; i++) print i ",ARM,1,ea,,,\n" i + 1 ",PIN,1,ea,2,,"
}' > arms.csv
"$PROGRAM" --under ARM arms.csv 1 2 > out
grep -qE '^added +PIN +0 +100000 +[+]100000 +ea$' out
grep -qx '1 added, 0 removed, 0 changed, 0 moved' out

# 200,000 lines, in which 50,000 modules move into the tip with their screws. The plug gains 7.
awk -v header=$header 'BEGIN {
  print header "\n1,PLUG,1,ea,,,\n2,SCR,7,ea,2,,\n1,BODY,1,ea,,,"
  for (i = 0; i < 50000; i++) print "2,LED" i ",1,ea,,1,\n3,SCR,2,ea,,,"
  print "1,TIP,1,ea,,,"
  for (i = 0; i < 50000; i++) print "2,LED" i ",1,ea,2,,\n3,SCR,2,ea,,,"
}' > modules.csv
"$PROGRAM" --under TIP modules.csv 1 2 > out
grep -qE '^moved +SCR +0 +100000 +0 +100000 +ea$' out
grep -qx '0 added, 0 removed, 0 changed, 50001 moved' out
