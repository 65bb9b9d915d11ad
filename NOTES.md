# Notes

## Open questions about the spec
None.

## Rules that must always hold
1. Nobody is called qualified unless every requirement is covered on every day of the voyage. Duplicates never make up for a missing certificate.
2. Nobody who qualifies, or falls just short, is left out, whichever method runs, except those who are away. Back-to-back renewals are continuous cover, and a berth with no requirements matches everyone.
3. Each gap is named, with exactly the days that aren't covered.
4. When only full matches are wanted, probing starts with the requirement that has the fewest holders.
5. A change is saved whole or not at all, and once it's reported as saved, no crash or power cut loses it.
6. A damaged file is reported, and never gives a wrong answer.
7. Wherever an added certificates file is cut off, nobody gains a day of cover that the whole file wouldn't give.
8. Nothing done to one database changes or damages a copy of it.
9. Nobody is ever signed on to two berths that share a day, and no berth ever has two people, even if commands run at once or crash.
10. Unless it's asked to, `find` never offers someone who is away: signed on to another berth that shares a day with the one being answered.
11. `crew` calls a person qualified only if they are now, and names each gap exactly.
12. A merge loses no certificate and no sign-on, and changes nobody else's records. It's a change, so rules 5, 8 and 9 hold for it too.
13. A command never changes or damages any database but the one that it started on, whatever happens to the folder's name. A change that's reported as saved is in that one.
14. Except by a merge, a seafarer or a berth is removed only by its exact saved row, and never by a change that adds it again.
15. Valid rows load, however they're ordered or divided among files.

## Other rules that a user would notice
- A holder, for "the fewest holders", is each person who has the certificate or one of its substitutes on record, counted once, whatever the dates.
- A substitute may take over in the middle of a voyage: each day has to be covered by the certificate or by a listed substitute.
- One certificate may meet two requirements, if it's listed as a substitute.
- One list of substitutes serves all berths. It works in one direction, and a substitute's own substitutes don't count.
- "A few" is two, unless `--missing` says otherwise.
- Ids and certificate names are compared exactly, case included, once the spaces around them in a file are dropped. No id or name may be blank or have a control character.
- An id or a certificate's name that was saved with an invisible space at an end can't be named in a new row. Its rows can be removed, and added again without the space.
- A file has one header. A later line that is any table's header is refused, so that joined files can't put rows in the wrong table.
- Certificate names aren't declared. A requirement that nobody holds is a gap for everyone.
- A certificate needs its seafarer, a requirement its berth, and a sign-on both, in the database or in the same change.
- An identical row is stored once, so adding a file twice is harmless. Overlapping certificates are all kept.
- Adding a seafarer or a berth that's there updates the name or the voyage. Two different versions in one change are refused.
- A file to add, even `-`, that comes straight after `--remove FILE` is refused before anything is read. It isn't straight after if the database, another option or `--` is between them.
- Removing a row that isn't there refuses the whole change, so that a mistyped revocation is noticed.
- A name in a row to remove is compared exactly, as ids are. If a change has several rows to remove for one id, each has to be the saved one.
- Removed rows stay in the page file until it's compacted. The name of a kind of certificate stays in the catalog for good.
- If a berth has no more requirements than `--missing` allows, everyone is listed, even those who hold nothing.
- Berths are reported in order of voyage and then id, people by number of gaps and then id, and gaps by name. A gap says "not held" only if the person has neither the certificate nor a substitute, for any dates.
- `dump` lists seafarers in the order of the changes that added them, and then by id. It lists certificates by name, and then in that order.
- Berths are answered independently, so a person who isn't away may be offered for several at the same time.
- A sign-on that's removed and added in one change is new, so its person has to be qualified.
- A merge is refused if the two people have berths that share a day, since it would have to break rule 9 or rule 12. The message names both berths, and one of the sign-ons has to be removed first.
- A merge reports the same id twice before an unknown id, and that before berths that share a day. Its ids are taken exactly as they're given.
- The rows that a merge moves aren't new, so either id, or a certificate's name, may have been saved with an invisible space.
- Of several mistakes in a change whose files can be read, an id that's both removed and added is reported first. One in another table is reported before any in its sign-ons, and someone who is short is reported last.
- `--explain` is about the method, which runs before those who are away are left out. So it may say "everyone is listed" though some are away.
- `invent` writes no sign-ons.
- Any file in a database's folder that's named `pages-` and a number is taken to be the database's, and is removed if it isn't in use.
- A command's database is the one that's there before it reads its files. If that's deleted before the change is saved, it exits with 2.
- A database's folder may be reached through a symbolic link, but its catalog and its page file can't be links. That's refused with exit code 2.
- A change to a linked copy first copies every page that's in use, so it reports damage in any of them. If it's refused or fails, the copy stays linked, and the next change takes as long.
- Changes and compactions keep the files' permissions and group, and their owner if root runs them.
- `init` leaves an existing database as it is, and `invent` refuses a folder that exists.
- If `find` or `crew` meets damage partway, it has printed only whole berths, and exits with 3.
- If a voyage that `find` or `crew` is asked about is outside the days that the index has, that's damage too, and no berth is printed.
- An index page needn't record its horizon, which only the catalog has.
- A change or a compaction that fails gives back the disk space that it took. If it's killed, the next change does.
- If a command says that a change may not have been saved, the change is there whole or not at all.
