#!/bin/sh
# Each command that prints exits with 2 if its output can't be written.
set -e
test -c /dev/full || { echo "there is no /dev/full" > "$SKIP_FILE"; exit 0; }

"$PROGRAM" invent invented
"$PROGRAM" init db
"$PROGRAM" add db invented/*.csv
for command in "find db" "find db --csv" "crew db" \
    "dump db certificates" "stats db" "verify db"; do
  code=0
  "$PROGRAM" $command > /dev/full 2> /dev/null || code=$?
  test $code = 2 || { echo "$command exited with $code"; exit 1; }
done
