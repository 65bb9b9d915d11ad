# muster

muster is a small database for a crewing agency. It finds the seafarers who hold **every** certificate that a berth requires, for the whole voyage, and names the gaps of those who fall just short. Databases call this kind of question division.

## Try it
Build it with `stet build -o muster`. Then load the invented records in examples/, and ask who could fill a berth:

    $ ./muster init db
    $ ./muster add db examples/*.csv
    $ ./muster find db LUZON-AB
    LUZON-AB, 2027-03-01 to 2027-08-31: 2 qualified, 2 short
      qualified  S1 Ana Reyes
      qualified  S2 Benigno Santos
      missing 1  S3 Carmela Dizon
                   MEDICAL: not valid 2027-06-01 to 2027-06-03
      missing 1  S4 Danilo Peña
                   ABLE-DECK: not held

Ana renewed her medical back to back, and Carmela three days late. Benigno has a listed substitute. Danilo's second basic training doesn't make up for what he lacks.

Ana is signed on to LUZON-AB. So she's *away* for any other berth that shares a day with it, and isn't offered:

    $ ./muster find db LUZON-GUEST
    LUZON-GUEST, 2027-03-01 to 2027-03-07: 4 qualified, 1 away
      qualified  S2 Benigno Santos
      qualified  S3 Carmela Dizon
      qualified  S4 Danilo Peña
      qualified  S5 Efren Bautista

## Commands
| Command | What it does |
|-|-|
| `init DB` | Makes an empty database in a folder. |
| `add DB FILE... [--remove FILE]` | Adds the rows of CSV files, where `-` is standard input. Each `--remove` first takes out one file's rows, in the same change. |
| `remove DB FILE...` | Removes rows. |
| `merge DB KEEP DUPLICATE` | Gives one seafarer another's certificates and sign-ons, and removes the other. |
| `find DB [BERTH...]` | Lists who could fill these berths, or all. `--missing N` is how many requirements a person may lack, which is 2 by default. `--with-away` ignores sign-ons. |
| `crew DB [BERTH...]` | Shows who is in these berths, or all, and how their papers stand now. `--problems` keeps only the berths that are open or whose person is short. |
| `dump DB TABLE` | Prints a table as CSV. |
| `stats DB` | Counts the rows, and each certificate's holders. |
| `verify DB` | Checks the database for damage. |
| `compact DB` | Gives back unused space. |
| `invent FOLDER` | Writes CSV files of invented records. |

`find` and `crew` take `--csv`, and `muster COMMAND --help` lists every option. The exit code is 1 if the input is refused, 2 for a wrong command line or a file that can't be read or written, and 3 if the database is damaged.

## Records
A file's header says which table it's for. Dates are like 2027-03-31, both ends count, and a blank `valid_until` never expires.

| Table | Header |
|-|-|
| seafarers | `seafarer,name` |
| certificates | `seafarer,certificate,valid_from,valid_until` |
| berths | `berth,first_day,last_day` |
| requirements | `berth,certificate` |
| substitutes | `certificate,substitute` |
| signons | `seafarer,berth` |

A change is saved whole or not at all. To correct a name or a berth's days, add the new row by itself. Removing a seafarer or a berth takes its certificates, requirements and sign-ons with it, so that needs the exact row that `dump` prints.

A change or a merge is refused if it would leave a *double booking*, which is a berth with two people, or a person with two berths that share a day. A new sign-on's person has to be qualified once the change is made, unless you pass `--allow-short`. Someone who falls short later stays signed on.

NOTES.md has the finer rules.

## Limits
- An id that's used again keeps its papers, or its person. A new name for a seafarer's id takes over the certificates and sign-ons, and a new voyage for a berth's id keeps whoever is signed on, qualified or not.
- Adding a certificate with an earlier expiry corrects nothing, so the old row has to be removed. Adding an old file again undoes a revocation.
- Files that were joined into one are noticed, and refused, only if a later line is one of the six headers.
- A file that's cut off between lines, or inside a name that ends its last line, can't be noticed. That can drop a requirement, and so make people qualified.
- Only five invisible spaces (U+00A0, U+2007, U+202F, U+200B and U+FEFF) are refused at either end of an id or a certificate's name. Other names that look alike count as different.
- CSV output has a name like `=1+1` as it is, which a spreadsheet may take for a formula.
- `find` for all berths slows with the square of the number that are filled.
- It isn't safe to copy a backup's files into a database's folder while a command may be running. Swap whole folders instead.
- `init` refuses a path like `db/.`, so write `db`.

## How it works
A change appends checksummed pages to one file, syncs them, and then replaces a small catalog, so a crash leaves the old data or the new (src/store.stet). Writers take turns, and a query keeps the snapshot that it started with. The rules for a change start in src/changes.stet.

Seafarers are divided by id into *shards*, which the cores work on side by side. A shard's index has each certificate's holders, and the days on which their cover lapses (src/lapses.stet). From the numbers of holders, each berth gets the method that looks cheapest (src/methods.stet). `find --explain` shows the choice, and `--method` overrides it.
- **Counting** tallies the holders of each requirement, which suits uncommon certificates.
- **Bitmaps** handle 64 people at a time, which suits common ones.
- **Probing** starts from the rarest requirements, and looks up only the candidates who remain.

On four cores, a million seafarers load in about 0.3 s, and finding the full matches for 120 berths takes about 0.06 s. `PROGRAM=./muster slow/month.py FOLDER` measures that.

## What's proved, and what's only tested
`stet prove` checks the proofs, and `stet test --scripts` runs the tests.

### Proved
Each of these holds for every input, though none says that a command will finish.
- **The index says what the certificates do.** On each day that's in the index, a person is covered exactly if one of their certificates is valid then. So duplicates add nothing, and back-to-back renewals leave no gap.
- **Qualified means covered on every day.** Each method finds exactly the people who lack no requirement on any day of the voyage, and those who lack one, two and so on, up to `--missing`. `crew` counts exactly the requirements that a person lacks.
- **A holder's gap has exactly the days that aren't covered.**
- **Those who are away are left out, and nobody else.**
- **For full matches, probing starts with the rarest requirement,** by the stored counts of holders.

Those proofs take it as given that a query is handed the berth's requirements, the sign-ons and an index that's up to date. Finding those is only tested, and so is printing the answer.

- **The check for double bookings refuses every one, and nothing else,** and only a list of sign-ons that has none is written.
- **A merge keeps both people's sign-ons,** and makes no new double booking.

Those two are about the list of sign-ons that they're given. It's only tested that the list is complete, has the voyages as they are now, is checked whenever a voyage changes, and is stored correctly.

- **A change succeeds only after a commit,** which syncs the pages and then saves the catalog. A compaction clears away old page files only after it has committed.
- **A change adds to a page file only after a check has found no hard-linked copy of it.**
- **A command opens at most one folder, and reaches a database's files only through that.**
- **`find` and `crew` print no answer until they've looked up the berths.**

Those four prove just which steps are taken, and in what order. It's only tested that a commit has the whole change in it, that the right files are synced and removed, and that the check for a linked copy works.

### Checked as it runs
Each page that's read has to match its checksum, and each voyage has to be within the days that the index has. As someone who falls short is printed, their gaps are looked up again and counted.

### Only tested
Everything else is only tested, in three ways.

Whole answers are compared with a slow model that looks at every person on every day, after random changes, sign-ons, removals and merges (src/executor.tests). That covers keeping the index up to date, refusing a change, and a merge losing no certificate.

The commands run on a simulated machine, with a file of tests for each subject in src/end_to_end/. Those tests cover reading CSV, choosing a method, reporting damage and opening old databases. They also show that a change is all or nothing through kills, power cuts and disk failures, that commands can run at once, and that copies and backups are left alone.

The scripts in test/ run the built program on a real disk, with up to 1.1 million seafarers. Real power cuts haven't been tried.
