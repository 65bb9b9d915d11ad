#!/bin/sh
# A writer that's killed has removed all of its rows or none, and leaves no space lost for good.
. "$(dirname "$0")/helpers.sh"

load_a_million
for n in $(seq 20); do add_seafarer db "NEW$n" Nena; done
for delay in 0.01 0.02 0.03 0.04 0.05 0.1 0.2 0.3 0.5; do
  timeout -s KILL $delay "$PROGRAM" remove db leavers.csv 2> /dev/null || true
  left=$(count_seafarers)
  test "$left" = 1000020 || test "$left" = 800020
done
expect_sound db

# Once most of the page file is unused, the space is given back without being asked for.
"$PROGRAM" dump db seafarers | grep -v '^NEW' | "$PROGRAM" remove db -
test "$(count_seafarers)" = 20
test "$(cat db/pages-* | wc -c)" -lt 100000
expect_sound db
