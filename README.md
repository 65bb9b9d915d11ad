# muster

A storage engine for a crewing agency. It finds the seafarers who hold **every** certificate that a berth requires, for the whole voyage, and names the gaps of those who fall just short. Databases call this division.

Build it with `stet build -o muster`, and try it on the invented records in examples/:

    $ ./muster init db
    $ ./muster add db examples/*.csv
    $ ./muster find db LUZON-AB
    LUZON-AB, 2027-03-01 to 2027-08-31: 2 qualified, 2 short
      qualified  S1 Ana Reyes
      qualified  S2 Benigno Santos
      missing 1  S3 Carmela Dizon
                   MEDICAL: not valid 2027-06-01 to 2027-06-03
      missing 1  S4 Danilo Peña
                   ABLE-DECK: not held

Ana renewed her medical back to back, and Carmela three days late. Benigno has a listed substitute. Danilo's second basic training doesn't make up for what he lacks.

The examples have Ana signed on to LUZON-AB, so she isn't offered for other berths on those days:

    $ ./muster find db LUZON-GUEST
    LUZON-GUEST, 2027-03-01 to 2027-03-07: 4 qualified, 1 away
      ...
    $ ./muster crew db
    LUZON-GUEST, 2027-03-01 to 2027-03-07: open
    LUZON-AB, 2027-03-01 to 2027-08-31: signed on
      qualified  S1 Ana Reyes
    VISAYAS-MATE, 2027-04-15 to 2028-01-14: open

## Commands
| Command | What it does |
|-|-|
| `init DB` | Makes an empty database in a folder. |
| `add DB FILE... [--remove FILE]` | Adds the rows of CSV files (`-` is standard input), all or nothing. `--remove` first takes one file's rows out, in the same change, and can be repeated. A file to add can't come straight after that one, so put those first. `--allow-short` signs people on even if they aren't qualified. |
| `remove DB FILE...` | Removes rows, all or nothing. |
| `merge DB KEEP DUPLICATE` | Makes one seafarer of two, all or nothing. The last two are their ids. |
| `find DB [BERTH...]` | Answers these berths, or all. `--missing N` is how many requirements a person may lack: 2 by default, and 0 for full matches only. `--csv` is for programs, `--explain` shows the plan, and `--method` overrides it. `--with-away` answers as if there were no sign-ons. |
| `crew DB [BERTH...]` | Shows who is in these berths, or all, and how their papers stand now. `--problems` keeps only the berths that are open or whose person is short. `--csv` has `find`'s columns, and an open berth has only its id. |
| `dump DB TABLE` | Prints a table as CSV. |
| `stats DB` | Counts the rows, and each certificate's holders. |
| `verify DB` | Checks every page in use, and the indexes. |
| `compact DB` | Gives back unused space now. Changes also do, once it's half of the file and over 1 MiB. |
| `invent FOLDER` | Writes CSV files of invented records. It takes `--seafarers N`, `--berths N` and `--seed N`. |

It exits with 1 if the input is refused, 2 for a wrong command line or a file that can't be read or written, and 3 if the database is damaged.

A file's header says which table it's for. Dates are like 2027-03-31, both ends count, and a blank `valid_until` never expires.

| Table | Header |
|-|-|
| seafarers | `seafarer,name` |
| certificates | `seafarer,certificate,valid_from,valid_until` |
| berths | `berth,first_day,last_day` |
| requirements | `berth,certificate` |
| substitutes | `certificate,substitute` |
| signons | `seafarer,berth` |

A seafarer or a berth is removed only by its whole row as it's saved, with the name or both days, which `dump` prints. Any other row is refused, and the message shows what's saved. Removing one takes its certificates, requirements and sign-ons with it.

So to correct a name or a berth's days, add the new row by itself. A change that both removes and adds the same seafarer's id or berth's id is refused. To start afresh, use two commands. Rows of the other tables may be removed and added in one change.

A file's last line needs no line ending, unless it's a certificate with a blank `valid_until` (spaces and `""` are blank too). That's refused, whether it's added or removed, since the file may have been cut off before the date. **A cut between lines, or inside the last name of another table, can't be noticed.**

A row can't be added if a seafarer's id, a berth's id or a certificate's name begins or ends with an invisible space (U+00A0, U+2007, U+202F, U+200B or U+FEFF), as pasting from a web page may leave. Those are allowed inside a cell and in a person's name, and rows that were saved with one still work and can be removed. **Other names that look alike count as different,** such as two that differ by a space inside them, or by a letter from another alphabet.

## Sign-ons
A sign-on puts a person in a berth for its whole voyage. Each change is judged by how things stand after all of it, so one change can swap two people. It's refused if:
- a berth would have two people.
- a person would have two berths that share a day, by a new sign-on or by changed dates. Joining the day after leaving is fine.
- a new sign-on's person isn't qualified, unless `--allow-short` is given. One that's already saved isn't new, unless the change also removes it.

A change that leaves someone who is already signed on short is accepted, and `crew --problems` shows them.

`find` leaves out those who are *away*: signed on to another berth that shares a day with the one being answered. The heading counts those who would otherwise have been listed. A berth's own person is treated as anyone else, and holder counts don't change.

## Merging
If a person is on file twice, `merge DB KEEP DUPLICATE` gives KEEP all of DUPLICATE's certificates and sign-ons, and removes DUPLICATE. KEEP's name and place in `dump` stay as they were. A certificate row that both had is stored once, and the person needn't be qualified for a sign-on that moves.

It's refused if the ids are the same, if either is unknown, or **if the two are signed on to berths that share a day.** Remove the wrong sign-on, and then merge them.

## How it works
Data is kept in checksummed pages. A change appends new pages, syncs them, and then replaces one catalog file, so a crash leaves the old data or the new. Writers take turns, and a query keeps the snapshot that it started with.

A command opens the database's folder once, as it starts. If the folder is then renamed, or a link to it is switched, the command finishes in that same folder, and a backup that takes its name is untouched. **To put a backup back while commands may be running, swap whole folders. Copying its files into the database's folder isn't safe.**

A copy that's made of hard links, as by `cp -al` while no change is running, behaves as an ordinary copy does. A change to a database that shares its page file moves to a new one, so the first change after linking takes the time and space of a compaction too.

Seafarers are divided by id into *shards* of about 32,000, which all cores load, change and search side by side. A few new certificates, the *recent* ones, go in one small page of each shard, which readers merge with the rest. Any other change to a shard's people or certificates builds that shard again.

A shard's index has each certificate's holders, counting substitutes, and the days on which their cover lapses. It leaves out the days before the first voyage and after the last, so most holders take one bit. A voyage outside those days, or a change of substitutes, makes the index again. From its counts, each berth gets the method that looks cheapest:
- **Counting** tallies the holders of each requirement. It suits certificates that are all uncommon.
- **Bitmaps** handle 64 people at a time, and berths on one voyage share them. They suit common certificates.
- **Probing** starts from the rarest requirement, or the rarest N + 1 if N may be missing, and reads only the pages that could have a remaining candidate.

Sign-ons are stored by seafarer, each with a copy of its voyage. Once a method has run in a shard, those who are away are taken out of its answer. A change to sign-ons or berths, or one that removes seafarers, checks all of the sign-ons again. A merge checks only its two people's, and other changes don't read them.

To watch it choose:

    ./muster invent crew --seafarers 1000000 --berths 120
    ./muster init big
    ./muster add big crew/*.csv
    ./muster find big SHIP4-MASTER SHIP5-COOK --missing 0 --explain > answer.txt

## Speed
`PROGRAM=./muster slow/month.py FOLDER` times a month's work on those million seafarers and 7.3 million certificates. On four cores, with the answers thrown away:

| Work | Time | Memory | In the first release |
|-|-|-|-|
| Load the CSV files | 0.24 s | 81 MB | 3.6 s, 596 MB |
| 20 changes of 2,000 renewals | 0.13 s | under 18 MB | 4.6 s, 40 MB |
| Full matches for 120 berths at once | 0.05 s | 44 MB | 2.1 s, 212 MB |
| The same, in 120 commands | 0.57 s | under 18 MB | 20.6 s, 173 MB |
| Up to 2 missing for 12 berths, as text | 0.12 s | 58 MB | 3.3 s, 420 MB |
| The same, as CSV | 0.12 s | 58 MB | 4.5 s, 420 MB |

At that size, adding one seafarer takes about 20 ms, and a berth that needs a new index about 60 ms. Each took 11 ms before.

With 10,000 sign-ons (test/many_signons.py), adding them or running `crew` takes about 0.1 s. `find` for one berth takes up to 2 ms more than the 5 to 35 ms that it takes with none, a change to a berth about 25 ms more, and renewals no more.

A merge takes about 20 ms, or 50 ms if all of the million are signed on (test/large_merge.py).

**A database from before sign-ons** opens with none. Once this release has changed or compacted it, earlier ones report that they can't read it.

**A database from the first release** still opens. Until its next change or `compact`, every command converts it in memory, which takes about a second for a million seafarers. After that, the first release can't read it.

## What's proved, and what isn't
### Proved
Each of these holds for every input, though none says that a command will finish. The lemmas are in src/proofs/.

**Answers**
- **The index says what the certificates do.** On each day that's in the index, it has a person covered exactly if one of their certificates is valid then, counting recent ones. So duplicates add nothing, and back-to-back renewals leave no gap. (src/lapses.stet, src/cover.stet)
- **Qualified means covered on every day.** Counting, bitmaps and probing each find exactly the people who lack no requirement on any day of the voyage, which is everyone if the berth has none. They also find exactly those who lack one, two and so on, up to `--missing`. That holds when berths share bitmaps, and when probing skips pages. (src/methods.stet)
- **A holder's gap has exactly the days that aren't covered,** in order, and no stretch is cut in two. (src/gaps.stet)
- **Those who are away are left out, and nobody else,** whichever method ran. (src/away.stet)
- **`crew` counts exactly the requirements that a person lacks** on some day of the voyage. (src/posts.stet)
- **For full matches, probing starts with the rarest requirement,** by the stored counts of holders. It never goes through all the holders of another. (src/plans.stet, src/executor.stet, src/methods.stet)
- **`find` and `crew` print no answer until they've finished looking up the berths,** and `crew` the people in them too. Refusing an unknown berth is only tested. (src/main.stet)

The proofs about answers stop at the files on one side, and at printing on the other. They take it as given that a query is handed the berth's requirements, the sign-ons, and the right index, which is up to date. Finding those is only tested, and so is printing the result with its ids, names and dates.

**Sign-ons**

A *double booking* is a berth with two people, or a person with two berths that share a day.
- **The check for double bookings refuses every one, and nothing else.** `add`, `remove` and `merge` write only a list of sign-ons that has none. (src/signons.stet)
- **A merge keeps each of the two people's sign-ons.** They all become KEEP's, with the same berths and voyages, and they're refused only if that would be a double booking. They make none with anyone else's, if there was none before. (src/signons.stet)

These two are about the list of sign-ons that they're given. It's only tested that the list is complete, has the voyages as they are now, is checked whenever a voyage changes, and is then stored correctly.

**Saving**
- **`add`, `remove` and `merge` succeed only after a commit,** which syncs the pages and then saves the catalog. Only `init` saves a catalog in another way, and only after it has found no database. (src/store.stet, src/main.stet)
- **A compaction clears away old page files only after it has committed,** and it writes to a file with a higher number. So does a change to a linked copy. (src/store.stet)
- **A change adds to a page file, or cuts off its leftovers, only after a check has found no linked copy.** The check itself is only tested, and so is that nothing else writes to a shared file. (src/page_file.stet, src/main.stet)

These three prove just the order of the steps. It's only tested that a commit has the whole change in it, and that the right files are synced and removed, including when a change fails.

**One database**
- **A command opens at most one folder, and reaches a database's files only through that,** never by their paths. `add` and `remove` open it before they read their input, which changes no file. (src/main.stet, src/intake.stet)

### Checked as it runs
- Each page that's read has to match its checksum.
- Each voyage has to be within the days that the index has. If it isn't, `find` and `crew` report damage and answer nothing.
- Certificates have to be in order when they're indexed or merged.
- As those who fall short are printed, their requirements are looked up again, and each has to have just as many gaps as was found. Full matches aren't looked up again, since finding them is proved.

### Only tested
- Keeping the index and the holder counts up to date as people, certificates, substitutes and voyages change, and finding the right page and recent rows for each kind of certificate. `verify` checks a database for that.
- Looking up a berth's requirements, going through every berth and shard, and printing the answer, with its ids, names, totals and "not held" lines.
- Whole answers, and so both of those, are compared with day-by-day models. src/executor.tests has histories of 5 people and of about 200, and test/reference.py has 5,000.
- Storing sign-ons, removing them with their seafarer or berth, telling which are new and refusing those who are short, finding each berth's person, and the count of those who are away. src/executor.tests compares those with the model, along with each refusal and all that `crew` prints. `verify` checks the stored sign-ons.
- That a merge loses no certificate, changes nobody else's records, and refuses the same id twice or an unknown one. src/executor.tests compares every row with the model, and test/large_merge.py does so for a million people.
- That a seafarer or a berth is removed only by its saved row, and never by a change that adds it again, which src/executor.tests compares with the model.
- That a file to add is refused if it comes straight after `--remove FILE`, and only then.
- That two changes at once can't make a double booking between them.
- That a change is all or nothing, and lasts, through a simulated kill, power cut or disk failure at each file operation, and beside another command.
- That the right files are synced and removed, that they keep their permissions, and that a failed change gives back its space.
- That a command finishes on its own database, and spares a backup that's put back at any of its file operations. test/backup_put_back.py does so on a real disk.
- That linked copies have the same answers as ordinary ones, whatever is done to either, through faults and at the same time.
- That `find` beside a change or a compaction has the answer from before it or from after it, in a simulation and on a real disk.
- That seafarers load in any order, from files of any size. test/small_files.py has 1.1 million, in files of 100 and 500.
- Reading CSV and dates, whose quick versions are compared with plain ones, and refusing files that were joined or cut off, and invisible spaces.
- The choice of method, reporting damage, and converting a database of the first release.
