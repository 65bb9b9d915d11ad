# Reviews

## 2027-01-07, at 83f1407

### Bugs

**1. If a database's folder is replaced while a change runs, the database that was moved in is destroyed, and the change can be lost. The command exits with 0.** That's what happens if a backup is put back while a scheduled job is running.

    muster invent crew --seafarers 1000000 --berths 120
    muster init db && muster add db crew/*.csv
    cp -a db backup
    muster compact db & sleep 0.02; mv db old; mv backup db; wait $!

- Right answer: the backup is left intact, and the command either finishes in the folder where it started or fails. NOTES.md says that a change which is reported as saved isn't lost (rule 5), and that nothing done to one database damages a copy (rule 8).
- What it did: it exited with 0 and printed nothing. The backup's page file was deleted, so `db` had only a `catalog`, and `verify db` said "the page file is missing". That happened in five runs of five.
- With `merge db S0000001 S0900000` and `sleep 0.01`, it also exited with 0, but the merge was in neither folder: `old` still had 1,000,000 seafarers, and `verify db` said "the page file is cut short". That too was five of five. A large `add` does the same.
- It also happens if `db` is a symbolic link that's switched to another database, if the backup was made by `cp -al`, or if a new database is made by `init` and `add` after the old one has been moved away.

**2. Minor: a berth or a seafarer can't be removed by its id with the other cells left blank.** With the examples loaded:

    printf 'berth,first_day,last_day\nLUZON-AB,,\n' | muster remove db -

- Right answer: the berth is removed. NOTES.md says that it's "removed by its id, whatever its other cells say".
- What it did: it exited with 1, and said "first_day isn't a date like 2027-03-31". `S2,` in a seafarers file gets "name is blank", and dates in the wrong order get "it ends before it starts". Nothing is changed, so perhaps it's the note that should be.

### For the owner to decide
All but the last are as README.md or NOTES.md describes. Each was tried, and gave no warning.
- **A requirements file that's cut between lines makes people qualified.** With only the first five lines of examples/requirements.csv, four people qualify for VISAYAS-MATE. With the whole file, one does.
- **Removing a berth's old row and adding its new one drops its requirements and its sign-on.** `add db --remove old.csv new.csv`, to move LUZON-AB's first day, leaves it open with all five people qualified. Correcting a seafarer's name in that way drops all of their certificates. Adding the new row by itself is safe.
- **A new person who is given an id that's in use takes over its papers.** After adding `S1,Jose Cruz`, he's qualified and signed on to LUZON-AB, and Ana Reyes is gone.
- **Some invisible characters still get in at the end of an id or a name:** U+2060, U+00AD and U+3000. A renewal of `MEDICAL` with U+2060 after it is accepted, and doesn't close the gap.
- **Someone's own file named `pages-2026` in a database's folder is deleted** by the next change.
- **`find` for all berths slows with the square of their number, if they're all filled.** Among a million seafarers, `find -m 0` took 0.6 s for 10,000 filled berths, 22 s for 100,000 and 80 s for 200,000, where `--with-away` took 3.4 s. It isn't listed as a bug, since it took berths that nobody qualifies for. With ordinary ones, the answer would be far too long to use.

### Tried, with nothing found
- About 3,700 random changes, merges, compactions and linked copies, compared with an independent model of `dump`, `stats`, `crew` and `find` by each method. They had up to 430,000 people, odd ids and names, touching and overlapping dates, and the years 1 and 9999.
- About 2,000 flipped bits and cuts in the catalog and the page file, in the present format and the first release's. Each gave the right answer or exit code 3.
- 90 kills during `add`, `merge` and `compact` on a million seafarers, half of them with a linked copy. Opposite merges, rival sign-ons, a compaction and queries all at once.
- A certificates file cut at every byte, bad UTF-8, stray quotes, bare CRs, `dump` piped into `add` and `remove`, a full disk for the output, and one database inside another.
- A folder or a CSV file that's reached through a symbolic link. A catalog or a page file that links out of its folder is refused, with exit code 2.
- 200,000 kinds of certificate, 300,000 certificates for one person, 70,000 requirements for one berth, a 3 MB id, 4,000 files in one change, and 7.3 million rows in random order.
