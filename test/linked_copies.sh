#!/bin/sh
# Copies that are made of hard links take changes at the same time, or are killed, independently.
. "$(dirname "$0")/helpers.sh"

load_a_million
add_seafarer db NEW1 Nena
before=$(full_matches db)
"$PROGRAM" remove db revoked.csv
after=$(full_matches db)
test "$before" != "$after"

for copy in linked killed; do cp -al db $copy; done
timeout -s KILL 0.02 "$PROGRAM" add killed revoked.csv || true
"$PROGRAM" add linked revoked.csv &
writer=$!
add_seafarer db NEW1 Lito
wait $writer
"$PROGRAM" dump db seafarers | grep -qx NEW1,Lito
"$PROGRAM" dump linked seafarers | grep -qx NEW1,Nena
test "$(full_matches linked)" = "$before"
test "$("$PROGRAM" find db --missing 0 | sed 's/ NEW1 Lito$/ NEW1 Nena/' | cksum)" = "$after"
for copy in db linked killed; do expect_sound $copy; done
