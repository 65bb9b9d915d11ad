#!/bin/sh
# Runs the built program, $PROGRAM, on a real disk: many commands at once, kills, and a large agency.
set -e

count() { "$PROGRAM" stats db | sed -n "s/^$1 //p"; }

"$PROGRAM" invent crew --seafarers 1000000 --berths 24
"$PROGRAM" init db
"$PROGRAM" add db crew/*.csv
test "$(count seafarers)" = 1000000

expected=$("$PROGRAM" find db --missing 0 | cksum)
for method in counting bitmaps probing; do
  test "$("$PROGRAM" find db --missing 0 --method $method | cksum)" = "$expected"
done

# Twenty writers at once all get their rows in.
for n in $(seq 20); do
  printf 'seafarer,name\nNEW%s,Nena\n' "$n" | "$PROGRAM" add db - &
done
wait
test "$(count seafarers)" = 1000020

# Queries beside a writer see all of a change or none of it, even as the page file is replaced.
before=$("$PROGRAM" find db --missing 0 | cksum)
awk 'NR == 1 || NR % 500 == 0' crew/certificates.csv > revoked.csv
"$PROGRAM" remove db revoked.csv
after=$("$PROGRAM" find db --missing 0 | cksum)
test "$before" != "$after"
for _ in 1 2 3; do
  "$PROGRAM" add db revoked.csv
  "$PROGRAM" compact db
  "$PROGRAM" remove db revoked.csv
done &
writer=$!
for _ in $(seq 30); do
  "$PROGRAM" find db --missing 0 > answer.txt
  seen=$(cksum < answer.txt)
  test "$seen" = "$before" || test "$seen" = "$after"
done
wait $writer

# Copies that are made of hard links take changes at the same time, or are killed, independently.
for copy in linked killed; do cp -al db $copy; done
timeout -s KILL 0.02 "$PROGRAM" add killed revoked.csv || true
"$PROGRAM" add linked revoked.csv &
writer=$!
printf 'seafarer,name\nNEW1,Lito\n' | "$PROGRAM" add db -
wait $writer
"$PROGRAM" dump db seafarers | grep -qx NEW1,Lito
"$PROGRAM" dump linked seafarers | grep -qx NEW1,Nena
test "$("$PROGRAM" find linked --missing 0 | cksum)" = "$before"
test "$("$PROGRAM" find db --missing 0 | sed 's/ NEW1 Lito$/ NEW1 Nena/' | cksum)" = "$after"
for copy in db linked killed; do test "$("$PROGRAM" verify $copy)" = ok; done
rm -r linked killed

# A writer that's killed has removed all of its rows or none.
head -n 200001 crew/seafarers.csv > leavers.csv
for delay in 0.01 0.02 0.03 0.04 0.05 0.1 0.2 0.3 0.5; do
  timeout -s KILL $delay "$PROGRAM" remove db leavers.csv 2> /dev/null || true
  left=$(count seafarers)
  test "$left" = 1000020 || test "$left" = 800020
done
test "$("$PROGRAM" verify db)" = ok

# Once most of the page file is unused, the space is given back without being asked for.
"$PROGRAM" dump db seafarers | grep -v '^NEW' | "$PROGRAM" remove db -
test "$(count seafarers)" = 20
test "$(cat db/pages-* | wc -c)" -lt 100000
test "$("$PROGRAM" verify db)" = ok
