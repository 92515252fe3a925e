#!/bin/sh
# Runs the built program, $PROGRAM, with its Python, on far more fans than a stream has.
set -eu

printf 'template\n{name:아/야} 고마워\n' > templates.csv
printf 'written,reading\n7,칠\n' > digits.csv
printf 'written,reading\nluna,루나\nෆ,-\n' > words.csv

thanks() { "$PROGRAM" "$@" --templates templates.csv --digits digits.csv --words words.csv; }

awk 'BEGIN {
  print "id,nickname"
  for (n = 0; n < 10000; n++) {
    print "a" n "," n "호팬♡"
    print "b" n "," n " Luna"
    print "c" n "," n "팬7~"
    print "d" n "," n " Zxq"
  }
}' > fans.csv
thanks fans.csv > out

awk 'BEGIN {
  for (n = 0; n < 10000; n++) {
    print n "호팬♡아 고마워"
    print n " Luna야 고마워"
    print n "팬7~아 고마워"
  }
  for (n = 0; n < 10000; n++) print "d" n ": " n " Zxq"
}' > expected
sed -n 's/  \[.*//; s/^  //p' out | cmp - expected
grep -qx 'Names needing a pronunciation: 10000' out
awk '/^Segment/ && substr($5, 2) + 0 > 60 { exit 1 }' out

# One enormous nickname, of many words and many decorations, still gets its particle.
awk 'BEGIN {
  printf "id,nickname\n1,"
  for (n = 0; n < 50000; n++) printf "a7별"
  for (n = 0; n < 50000; n++) printf "♡"
  print ""
}' > fans.csv
thanks fans.csv > out
grep -q '♡아 고마워' out
grep -q 'over the limit' out

# However many silent words end a name, they take no time and leave its particle alone.
awk 'BEGIN {
  printf "id,nickname\n1,별"
  for (n = 0; n < 50000; n++) printf " ෆ♡"
  print ""
}' > fans.csv
thanks fans.csv > out
grep -q 'ෆ♡아 고마워  \[별\]$' out
grep -qx 'Segment 1 of 1 (2.0 s)' out

# Nor do they hide the book's answer, at either end.
awk 'BEGIN {
  printf "id,nickname\n1,"
  for (n = 0; n <= 100000; n++) printf (n == 50000 ? " Day6" : " ෆ♡")
  print ""
}' > fans.csv
printf 'nickname,reading\nDay6,데이식스\n' > answered.csv
thanks fans.csv --names answered.csv > out
grep -q 'ෆ♡야 고마워  \[데이식스\]$' out

# Four performers add to one book at once. Each shares half of their 4,000 names with the next.
pids=
for performer in 0 1 2 3; do
  awk -v first=$((performer * 2000)) 'BEGIN {
    print "id,nickname"
    for (n = first; n < first + 4000; n++) print n "," n " Zxq♡"
  }' > fans$performer.csv
  thanks fans$performer.csv --names names.csv --add-queries > out$performer 2> log$performer &
  pids="$pids $!"
done
for pid in $pids; do wait "$pid"; done
awk 'BEGIN { for (n = 0; n < 10000; n++) print "\047" n " Zxq♡,," }' | sort > expected
sed 1d names.csv | sort | cmp - expected
cat log? | awk '{ added += $NF } END { exit added != 10000 }'

sed 's/,,$/,지큐,/' names.csv > answered.csv
thanks fans3.csv --names answered.csv > out
test "$(grep -c ' Zxq♡야 고마워  \[지큐\]$' out)" -eq 4000
