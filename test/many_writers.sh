#!/bin/sh
# Twenty writers at once all get their rows in.
. "$(dirname "$0")/helpers.sh"

load_a_million
for n in $(seq 20); do
  add_seafarer db "NEW$n" Nena &
done
wait
test "$(count_seafarers)" = 1000020
expect_sound db
