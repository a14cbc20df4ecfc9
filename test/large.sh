#!/bin/sh
# Runs a million responses with 100,000 combinations through the built program.
set -eu

awk 'BEGIN {
  srand(1)
  print "a,b,c,d,e"
  for (row = 0; row < 1000000; row++) {
    a = int(rand() * 10)
    last = int(rand() * (a == 0 ? 3 : 10))
    print a "," int(rand() * 10) "," int(rand() * 10) "," int(rand() * 10) "," (last == 0 ? "" : last)
  }
}' > in.csv
set -- in.csv -q a -q b -q c -q d -q e --accept a,b --accept b,c --accept c,a

"$PROGRAM" "$@" --table > tiles.csv
[ "$(awk -F, 'NR > 1 { tiles++; total += $6 } END { print tiles, total }' tiles.csv)" = "100000 1000000" ]

"$PROGRAM" "$@" > out.svg
[ "$(grep -c '^<g><title>' out.svg)" = 100000 ]
grep -q '1,000,000 responses by a, e, ' out.svg

# Nobody answers a, b and c all alike, so the fit can only creep toward zero in 2,000 of the tiles.
# With plain rounds alone, this takes over five minutes.
awk 'BEGIN {
  srand(1)
  print "a,b,c,d,e,f"
  for (row = 0; row < 100000; row++) {
    bits = 1 + int(rand() * 6)
    print int(bits / 4) "," int(bits / 2) % 2 "," bits % 2 "," int(rand() * 10) "," int(rand() * 10) "," int(rand() * 10)
  }
}' > in.csv
timeout 60 "$PROGRAM" "$@" -q f --table > tiles.csv
[ "$(grep -cE '^(0,0,0|1,1,1),.,.,.,0,0.00,,not_judged$' tiles.csv)" = 2000 ]

# The largest search has six questions and 100,000 tiles. Each of b, c, e and f often repeats the
# answer before it, so those are the first four findings.
awk 'function after(answer, size) { return rand() < 0.2 ? answer % size : int(rand() * size) }
BEGIN {
  srand(1)
  print "a,b,c,d,e,f"
  for (row = 0; row < 1000000; row++) {
    a = int(rand() * 10); b = after(a, 10); c = after(b, 8)
    d = int(rand() * 5); e = after(d, 5); f = after(e, 5)
    print a "," b "," c "," d "," e "," f
  }
}' > in.csv
timeout 60 "$PROGRAM" in.csv -q a -q b -q c -q d -q e -q f --find > report
[ "$(grep '^Found' report | head -4 | cut -d' ' -f2 | sort | tr '\n' ' ')" = "a,b b,c d,e e,f " ]

# A million tiles are allowed, though only ten of them have a response.
awk 'BEGIN {
  print "wave,region,postcode,job,age,size"
  for (n = 0; n < 10; n++) print n "," n "," n "," n "," n "," n
}' > in.csv
set -- in.csv -q wave -q region -q postcode -q job -q age -q size
"$PROGRAM" "$@" --table -o tiles.csv > printed
[ ! -s printed ]
[ "$(wc -l < tiles.csv)" = 1000001 ]
[ "$("$PROGRAM" "$@" | grep -c '^<g><title>')" = 1000000 ]

# Four columns of ids would make two million million.
awk 'BEGIN { print "a,b,c,d"; for (n = 0; n < 1200; n++) print n "," n "," n "," n }' > in.csv
code=0
"$PROGRAM" in.csv -q d -q c -q b -q a -o ids.svg 2> err || code=$?
[ "$code" = 1 ]
[ ! -e ids.svg ]
grep -qF '1,000,000, and d has the most categories: 1,200' err

# Merging brings a million responses down to exactly a million tiles. Each question keeps 999
# answers, and has 500,000 more that are given once.
awk 'BEGIN {
  print "a,b"
  for (n = 0; n < 500000; n++) print n % 999 ",id " n "\nid " n "," n % 999
}' > in.csv
timeout 60 "$PROGRAM" in.csv -q a -q b --merge-under 2 --table | tr -d '"' > tiles.csv
[ "$(awk -F, 'NR > 1 { tiles++; total += $3 } END { print tiles, total }' tiles.csv)" = "1000000 1000000" ]
timeout 60 "$PROGRAM" in.csv -q a -q b --merge-under 2 > out.svg
[ "$(grep -c '>[ab]: (rare) holds 500,000 answers<' out.svg)" = 2 ]
