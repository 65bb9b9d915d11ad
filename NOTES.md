# Notes

## Open questions about the spec
None.

## Rules that must always hold
1. `find` and `crew` call nobody qualified unless, as the records stand now, every requirement is covered on every day of the voyage. Duplicates never make up for a missing certificate.
2. Whichever method runs, `find` lists everyone who qualifies or falls just short, except that it never offers someone who is away unless it's asked to. Back-to-back renewals are continuous cover, and a berth with no requirements matches everyone.
3. `find` and `crew` name each gap, with exactly the days that aren't covered.
4. When only full matches are wanted, probing starts with the requirement that has the fewest holders.
5. A change, including a merge, is saved whole or not at all. Once it's reported as saved, it's in the database that the command started on, and no crash or power cut loses it. No command changes or damages any other database, even a copy, whatever happens to the folder's name.
6. A damaged file is reported, and never gives a wrong answer.
7. Wherever an added certificates file is cut off, nobody gains a day of cover that the whole file wouldn't give.
8. Nobody is ever signed on to two berths that share a day, and no berth ever has two people, even if commands run at once or crash.
9. A merge loses no certificate and no sign-on, and changes nobody else's records.
10. Except by a merge, a seafarer or a berth is removed only by its exact saved row, and never by a change that adds it again.
11. Valid rows load, however they're ordered or divided among files.

## Other rules that a user would notice
### Answers
- A holder is each person who has the certificate or one of its substitutes on record, counted once, whatever the dates and whether or not they're away.
- One list of substitutes serves all berths. It works in one direction, and a substitute's own substitutes don't count.
- A substitute may take over in the middle of a voyage, and one certificate may meet two requirements.
- Certificate names aren't declared, so a requirement that nobody holds is a gap for everyone.
- If a berth has no more requirements than `--missing` allows, even those who hold nothing are listed.
- Berths are reported in order of voyage and then id, people by number of gaps and then id, and gaps by name. A gap says "not held" only if the person has neither the certificate nor a substitute, for any dates.
- Berths are answered independently, so a person who isn't away may be offered for several at the same time.
- A heading counts as away only those who would otherwise have been listed. `--explain` takes no account of them, so it may say "everyone is listed".
- `crew --csv` has `find`'s columns, and an open berth has only its id.
- `dump` lists seafarers in the order of the changes that added them, and then by id. It lists certificates by name, and then in that order.

### Input
- Ids and names are compared exactly, case included, once the spaces around them in a file are dropped. None may be blank or have a control character.
- Invisible spaces are allowed inside a cell, and anywhere in a person's name. An id or a certificate's name that was saved with one at an end still works, and can be removed or merged, but can't be named in a new row.
- A file's last line needs no line ending, unless it's a certificate with a blank `valid_until` (spaces and `""` are blank too). That's refused, whether it's added or removed.
- A file to add, even `-`, that comes straight after `--remove FILE` is refused before anything is read. It isn't straight after if the database, another option or `--` is between them.

### Changes
- A certificate needs its seafarer, a requirement its berth, and a sign-on both, in the database or in the same change.
- An identical row is stored once, and overlapping certificates are all kept. Two different versions of a seafarer or a berth in one change are refused.
- Removing a row that isn't there refuses the whole change. Each row to remove for a seafarer or a berth has to be the saved one, and the refusal shows what's saved. A row of any other table may be removed and added in one change.
- Only a new sign-on's person has to be qualified. A sign-on that's already saved isn't new, unless the change also removes it.
- Of several mistakes in a change whose files can be read, an id that's both removed and added is reported first. One in another table is reported before any in its sign-ons, and someone who is short is reported last.
- A merge leaves KEEP's name and place in `dump` as they were, and the person needn't be qualified for a sign-on that moves.
- A merge takes its ids exactly as they're given. It reports the same id twice before an unknown id, and that before berths that share a day, both of which it names.

### Files
- `init` leaves an existing database as it is, and `invent` refuses a folder that exists.
- A command's database is the one that's there before it reads its files. If that's deleted before the change is saved, it exits with 2. A mistake in those files is reported before a database that can't be opened.
- A database's folder may be reached through a symbolic link, but its catalog and its page file can't be links. That's refused with exit code 2.
- Any file in a database's folder that's named `pages-` and a number is taken to be the database's, and is removed if it isn't in use.
- A change also compacts the database once half of the page file, and over 1 MiB, is unused. Removed rows stay in that file until then, and the name of a kind of certificate stays in the catalog for good.
- A copy that's made of hard links, as by `cp -al` while no change is running, behaves as an ordinary copy does. Its first change copies every page that's in use, so it takes the time and space of a compaction, and reports damage in any of them. If that change is refused or fails, the copy stays linked.
- Changes and compactions keep the files' permissions and group, and their owner if root runs them.
- A change or a compaction that fails gives back the disk space that it took. If it's killed, the next change does.
- If a command says that a change may not have been saved, the change is there whole or not at all.
- If `find` or `crew` meets damage partway, it has printed only whole berths, and exits with 3. A voyage that's outside the days that the index has is damage too, and then no berth is printed.
- A database from before sign-ons opens with none. One from the first release is converted in memory by every command, until a change or a compaction saves it. After that, the release that made either of them can't read it.
