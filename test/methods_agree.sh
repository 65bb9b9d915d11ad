#!/bin/sh
# Every method finds the same full matches among a million seafarers.
. "$(dirname "$0")/helpers.sh"

load_a_million
expected=$(full_matches db)
for method in counting bitmaps probing; do
  test "$(full_matches db --method $method)" = "$expected"
done
