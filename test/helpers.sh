# What the shell scripts here share. Each starts in an empty folder, with the tool in $PROGRAM.
set -e

# Loads a million invented seafarers into db. leavers.csv then has 200,000 of them, and revoked.csv
# one certificate in 500.
load_a_million() {
  "$PROGRAM" invent invented --seafarers 1000000 --berths 24
  "$PROGRAM" init db
  "$PROGRAM" add db invented/*.csv
  test "$(count_seafarers)" = 1000000
  head -n 200001 invented/seafarers.csv > leavers.csv
  awk 'NR == 1 || NR % 500 == 0' invented/certificates.csv > revoked.csv
  rm -r invented
}

count_seafarers() { "$PROGRAM" stats db | sed -n 's/^seafarers //p'; }

# Takes a database, an id and a name.
add_seafarer() { printf 'seafarer,name\n%s,%s\n' "$2" "$3" | "$PROGRAM" add "$1" -; }

# Takes a database and any options, and prints a checksum of every berth's full matches.
full_matches() { "$PROGRAM" find "$@" --missing 0 | cksum; }

expect_sound() { test "$("$PROGRAM" verify "$1")" = ok; }
