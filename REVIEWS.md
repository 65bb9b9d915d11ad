# Reviews

## 2027-01-07, at 83f1407

### Bugs

**1. If a database's folder is replaced while a change runs, the database that was moved in is destroyed, and the change can be lost. The command exits with 0.** That's what happens if a backup is put back while a scheduled job is running.

    muster invent crew --seafarers 1000000 --berths 120
    muster init db && muster add db crew/*.csv
    cp -a db backup
    muster compact db & sleep 0.02; mv db old; mv backup db; wait $!

- Right answer: the backup is left intact, and the command either finishes in the folder where it started or fails. NOTES.md says that a change which is reported as saved isn't lost (rule 5), and that nothing done to one database damages a copy (rule 8).
- What it did: it exited with 0 and printed nothing. The backup's page file was deleted, so `db` had only a `catalog`, and `verify db` said "the page file is missing". That happened in five runs of five.
- With `merge db S0000001 S0900000` and `sleep 0.01`, it also exited with 0, but the merge was in neither folder: `old` still had 1,000,000 seafarers, and `verify db` said "the page file is cut short". That too was five of five. A large `add` does the same.
- It also happens if `db` is a symbolic link that's switched to another database, if the backup was made by `cp -al`, or if a new database is made by `init` and `add` after the old one has been moved away.

**2. Minor: a berth or a seafarer can't be removed by its id with the other cells left blank.** With the examples loaded:

    printf 'berth,first_day,last_day\nLUZON-AB,,\n' | muster remove db -

- Right answer: the berth is removed. NOTES.md says that it's "removed by its id, whatever its other cells say".
- What it did: it exited with 1, and said "first_day isn't a date like 2027-03-31". `S2,` in a seafarers file gets "name is blank", and dates in the wrong order get "it ends before it starts". Nothing is changed, so perhaps it's the note that should be.

### For the owner to decide
All but the last are as README.md or NOTES.md describes. Each was tried, and gave no warning.
- **A requirements file that's cut between lines makes people qualified.** With only the first five lines of examples/requirements.csv, four people qualify for VISAYAS-MATE. With the whole file, one does.
- **Removing a berth's old row and adding its new one drops its requirements and its sign-on.** `add db --remove old.csv new.csv`, to move LUZON-AB's first day, leaves it open with all five people qualified. Correcting a seafarer's name in that way drops all of their certificates. Adding the new row by itself is safe.
- **A new person who is given an id that's in use takes over its papers.** After adding `S1,Jose Cruz`, he's qualified and signed on to LUZON-AB, and Ana Reyes is gone.
- **Some invisible characters still get in at the end of an id or a name:** U+2060, U+00AD and U+3000. A renewal of `MEDICAL` with U+2060 after it is accepted, and doesn't close the gap.
- **Someone's own file named `pages-2026` in a database's folder is deleted** by the next change.
- **`find` for all berths slows with the square of their number, if they're all filled.** Among a million seafarers, `find -m 0` took 0.6 s for 10,000 filled berths, 22 s for 100,000 and 80 s for 200,000, where `--with-away` took 3.4 s. It isn't listed as a bug, since it took berths that nobody qualifies for. With ordinary ones, the answer would be far too long to use.

### Tried, with nothing found
- About 3,700 random changes, merges, compactions and linked copies, compared with an independent model of `dump`, `stats`, `crew` and `find` by each method. They had up to 430,000 people, odd ids and names, touching and overlapping dates, and the years 1 and 9999.
- About 2,000 flipped bits and cuts in the catalog and the page file, in the present format and the first release's. Each gave the right answer or exit code 3.
- 90 kills during `add`, `merge` and `compact` on a million seafarers, half of them with a linked copy. Opposite merges, rival sign-ons, a compaction and queries all at once.
- A certificates file cut at every byte, bad UTF-8, stray quotes, bare CRs, `dump` piped into `add` and `remove`, a full disk for the output, and one database inside another.
- A folder or a CSV file that's reached through a symbolic link. A catalog or a page file that links out of its folder is refused, with exit code 2.
- 200,000 kinds of certificate, 300,000 certificates for one person, 70,000 requirements for one berth, a 3 MB id, 4,000 files in one change, and 7.3 million rows in random order.

## 2027-01-07, second review, at 624098c
The code is the same as in the review above, so its bugs are still open. This one looked where that one didn't.

### Bugs

**1. `add` panics on 1.1 million seafarers, if they come in files of 500 that aren't in order of id.** An export that's made a page at a time could look like that.

    muster invent crew --seafarers 1100000
    mkdir parts
    tail -n +2 crew/seafarers.csv | shuf |
      split -l 500 -a 4 --filter='(echo seafarer,name; cat) > $FILE.csv' - parts/
    muster init db && muster add db parts/*.csv crew/certificates.csv

- Right answer: it loads them and exits with 0. Every row is valid, no limit is documented, and the same rows load from files of 499 or 501.
- What it did: it exited with 101, and said "stopped: Where at src/crew_changes.stet:94 (not a valid Key)". That happened in five runs of five. Nothing was saved, and `verify` passed.
- The seafarers' files alone do it too, at line 188, in a database that has the examples' five people.
- So do files of 100 or 250, and files of 1,000 with 2.4 million people. It didn't happen with exactly a million, or with the files in order of id.

**2. Minor: `init db/.` is refused.** It should do what `init db`, `init db/` and `init .` do. It exits with 2 and says that the path is invalid, whether or not the folder is there.

### For the owner to decide
Each was tried with the examples loaded, unless it gives a size. Each exited with 0 and gave no warning.
- **`--remove` with several files removes only the first one's rows, and adds the rest.** In `add db new.csv --remove revoked*.csv`, the shell gives it two files, which revoke Ana's first medical and Benigno's. Benigno keeps his, and is still qualified for LUZON-AB. The usage does say one file for each `--remove`.
- **Adding a certificate again with an earlier expiry doesn't correct it,** though adding a seafarer or a berth again does. After `S2,MEDICAL,2026-11-15,2027-04-01`, Benigno is still qualified until August.
- **A revocation isn't remembered.** Remove Benigno's medical and add examples/certificates.csv again, and he's qualified again.
- **A berth's id that's used again for a later voyage keeps its person, unchecked.** After `LUZON-AB,2030-03-01,2030-08-31`, Ana is signed on for 2030 with two certificates expired. `crew` does show that.
- **A file that's cut inside its last name can make people qualified.** `LUZON-GUEST,TANKER-ADVANCED` cut to `TANKER` passes Benigno, and the substitute `TANKER,MEDICAL-TANKER` cut to `MEDICAL` is saved. Such a file lacks its last line ending, which README.md allows.
- **A mistyped id in a removal deletes the wrong person, though the name doesn't match.** Removing `S1,Efren Bautista` deletes Ana Reyes, her papers and her sign-on.
- **A joined file is noticed only if its header is one of the six.** A seafarers file followed by `seafarer,rank` and `S1,Bosun` renames Ana to "Bosun", and adds a person called "rank".
- **`find --csv` prints a name like `=1+1` as it is,** so a spreadsheet may take it for a formula.
- **A merge among a million seafarers took over a second in two cases,** where the ticket asks for well under one. It took 1.2 s as the first change to a database of the first release. It took 1.5 s with 150 kinds of medical that all stand in for each other, where a berth that needs a new index took 14 s.

### Tried, with nothing found
- Databases of a million seafarers that were built and changed by four earlier versions (14c0bff, 945ecbe, 0abb4ca and 0512e88). `find` and `dump` gave the same in each and in this version, before and after `compact`. The three from before sign-ons then refused the database, and left it intact.
- Signals during `add -`, pipes that are slow or don't block, named pipes, closed standard streams, and one core. Limits on file size and open files, which stopped `add` with nothing saved.
- A CSV file that's emptied or renamed over while it's read. A `find` and a `dump` that were held up through a merge, a linked copy, compactions and the removal of their folder.
- Odd folder names, options before the database, extreme values of `--missing`, UTF-16 and Latin-1, spaces around quotes, the year 0, and owners and permissions through a merge and a compaction.
- 500,000 past sign-ons, the same million seafarers added 100 times in random order, and 255 to 65,537 requirements that someone meets, by each method.

Real power cuts and running as another user still haven't been tried.
