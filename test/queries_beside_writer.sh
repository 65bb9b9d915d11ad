#!/bin/sh
# Queries beside a writer see all of a change or none of it, even as the page file is replaced.
. "$(dirname "$0")/helpers.sh"

load_a_million
before=$(full_matches db)
"$PROGRAM" remove db revoked.csv
after=$(full_matches db)
test "$before" != "$after"
for _ in 1 2 3; do
  "$PROGRAM" add db revoked.csv
  "$PROGRAM" compact db
  "$PROGRAM" remove db revoked.csv
done &
writer=$!
for _ in $(seq 30); do
  "$PROGRAM" find db --missing 0 > answer.txt  # A pipe would hide its exit code.
  seen=$(cksum < answer.txt)
  test "$seen" = "$before" || test "$seen" = "$after"
done
wait $writer
test "$(full_matches db)" = "$after"
expect_sound db
