# muster

A storage engine for a crewing agency. It finds the seafarers who hold **every** certificate that a berth requires, for the whole voyage, and names the gaps of those who fall just short. Databases call this division.

Build it with `stet build -o muster`, and try it on the invented records in examples/:

    $ ./muster init db
    $ ./muster add db examples/*.csv
    $ ./muster find db LUZON-AB
    LUZON-AB, 2027-03-01 to 2027-08-31: 2 qualified, 2 short
      qualified  S1 Ana Reyes
      qualified  S2 Benigno Santos
      missing 1  S3 Carmela Dizon
                   MEDICAL: not valid 2027-06-01 to 2027-06-03
      missing 1  S4 Danilo Peña
                   ABLE-DECK: not held

Ana renewed her medical back to back, and Carmela three days late. Benigno has a listed substitute. Danilo's second basic training doesn't make up for what he lacks.

## Commands
| Command | What it does |
|-|-|
| `init DB` | Makes an empty database in a folder. |
| `add DB FILE... [--remove FILE]` | Adds the rows of CSV files (`-` is standard input), all or nothing. `--remove` first takes rows out, in the same change. |
| `remove DB FILE...` | Removes rows, all or nothing. |
| `find DB [BERTH...]` | Answers these berths, or all. `--missing N` is how many requirements a person may lack: 2 by default, and 0 for full matches only. `--csv` is for programs, `--explain` shows the plan, and `--method` overrides it. |
| `dump DB TABLE` | Prints a table as CSV. |
| `stats DB` | Counts the rows, and each certificate's holders. |
| `verify DB` | Checks every page in use, and the indexes. |
| `compact DB` | Gives back unused space now. Changes also do, once it's half of the file and over 1 MiB. |
| `invent FOLDER` | Writes CSV files of invented records. It takes `--seafarers N`, `--berths N` and `--seed N`. |

It exits with 1 if the input is refused, 2 for a wrong command line or a file that can't be read or written, and 3 if the database is damaged.

A file's header says which table it's for. Dates are like 2027-03-31, both ends count, and a blank `valid_until` never expires.

| Table | Header |
|-|-|
| seafarers | `seafarer,name` |
| certificates | `seafarer,certificate,valid_from,valid_until` |
| berths | `berth,first_day,last_day` |
| requirements | `berth,certificate` |
| substitutes | `certificate,substitute` |

## How it works
Tables are sorted, in checksummed pages. A change appends new copies of the pages that it touches, syncs them, and then replaces one catalog file, so a crash leaves the old tables or the new. Writers take turns, and a query keeps the snapshot that it started with.

An index has each certificate's holders, with renewals and substitutes already joined. From its counts, each berth gets the method that looks cheapest:
- **Counting** tallies the holders of each requirement. It suits certificates that are all uncommon.
- **Bitmaps** handle 64 people at a time, and berths on one voyage share them. They suit common certificates.
- **Probing** starts from the rarest requirement, or the rarest N + 1 if N may be missing, and reads only the pages that could have a remaining candidate.

To watch it choose:

    ./muster invent crew --seafarers 1000000 --berths 120
    ./muster init big
    ./muster add big crew/*.csv
    ./muster find big SHIP4-MASTER SHIP5-COOK --missing 0 --explain > answer.txt

Those 7.3 million certificates loaded in 3 s and 600 MB of memory. One berth's method then took under 0.1 s, and the full matches for all 120 berths took 2 s.

## What's proved, and what isn't
Proved, for every input:
- Joining a person's certificates adds no day and loses none. The joined cover passes a voyage exactly if each of its days is in some certificate, and a gap has exactly the other days.
- Given who is covered for each requirement, counting and bitmaps return exactly those who miss no more than is allowed. Being listed twice counts once.
- A plan keeps every requirement, in order of the holder counts that it's given, fewest first.
- A commit syncs the page file before it saves the catalog.

Checked on every query: each listed person's requirements are looked up again in the index, and nobody is listed with more gaps than are allowed. Each page that's read is checked against its checksum.

Only tested:
- Probing, substitutes, holder counts, keeping the index up to date, berths with no requirements, and whole answers. They're compared with day-by-day models, in src/executor.tests and test/reference.py.
- That a change is all or nothing, and lasts, through a simulated kill, power cut or disk failure at each file operation, and beside another command.
- Reading CSV, printing answers, the choice of method, and reporting damage.
