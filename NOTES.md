# Notes

## Open questions about the spec
None.

## Rules that must always hold
1. A transaction that is more than one schema version behind can't commit.
2. No index entry outlives its row, whichever permitted version deletes or changes the row.
3. Nobody can read a new index or field until every writer maintains it and every older row has
   been filled in.
4. A change that is dropped or reversed, and isn't kept, leaves nothing behind.
5. A transaction commits whole or not at all, and as if it had run alone, however often it repeats a find.
6. Whatever was reported as done survives a kill or a power cut, and a change carries on from there.
7. The engine never leaves a server behind while its lease lasts, and never waits for it longer.
8. While anybody can read a unique index, no two rows agree in all of its columns, unless one of those
   is null.
9. A schema change never adds a row, loses one, or alters a value that anybody can read.
10. A script that's accepted has had nothing ignored but spacing and comments. A `#` outside quotes
    has to start its line or follow a space or a tab.
11. Rows added above its last key never delay a backfill or a purge.
12. Those rows are as safe as any others, whichever permitted version wrote them: a public index or
    field covers every row, a public unique index has no duplicates, and an absent one leaves nothing.
13. A find returns exactly the rows that the same reader's scan would show with those leading values,
    whatever their later columns hold.
14. Every rule about indexes holds for several columns, whichever permitted version changed whichever
    column.
15. A field that's kept has every value that it had before the drop, apart from what servers have
    written since.
16. `keep` itself changes no row, no entry and no other element, and publishes no version.
17. A script does the same thing whether its lines end in LF, CR LF or CR.
18. Writing a row, refusing it or sweeping it doesn't go through all the entries that share its value.
19. While nobody else changes the table or the schema, repeating a find doesn't get slower with the rows
    that its transaction has deleted, or updated out of its answer.

## Other rules that a user would notice
- The engine reverses a change only when the backfill of a unique index finds a duplicate, or
  a script drops the element. For a slow or dead server, it waits for the lease, and then goes on.
- A required field has to name a default, which fills the older rows.
- Servers are actors in a script, on a clock that the script advances. The tables, the schema and the
  progress of each change are in files. Servers, leases and open transactions end with the run.
- One run uses a folder at a time. A second is refused with exit code 3, and doesn't wait.
- Each statement is saved whole or not at all, before it prints. So a run that's killed during a
  `settle` starts that `settle` over, while one that's killed between ticks loses nothing.
- Damage to the files is refused with exit code 3. That includes a log with fewer changes than the
  last run to finish noted in tables.count. Removing that file accepts what's left. A run that's killed
  or fails notes nothing, so until a later one saves something and finishes, cutting its records off the
  log looks like a write torn by a power cut, and isn't refused.
- An older folder opens with all that it reported, and its changes carry on. If it's from before sweeps
  had a last key, a backfill or a purge that it left under way goes on to the end of the table.
- Once this program has added an index or saved a snapshot with one, any earlier build refuses the folder.
  A build from before last keys also does after a new version, or a snapshot with a field. One from before
  `keep` may refuse a folder in which anything has been kept.
- The clock starts at 0 in each run. A lease, a delay and a `tick` are from 1 to a billion ticks.
- A new table is visible to every server at once, and takes no version.
- Changes that are under way together share versions, and each moves as soon as it's ready.
- A sweep neither visits nor counts a row above its last key, though an audit checks it. It says "done"
  in the tick that leaves no row ahead of it up to that key, even if that key's row has been deleted. If
  the table was empty, its first tick says "0 rows, done", whatever was inserted since.
- A purge that follows a dropped or reversed backfill has a last key of its own.
- A server whose lease has ended can still commit until it's two versions behind. From then on its
  reads are refused too, until it refreshes.
- A transaction is waited for under the lease that it began with, which a refresh doesn't extend. A
  delayed refresh's lease runs from when it was asked for, and stops counting once its server has a
  later version. Starting a killed server ends its leases.
- A server has one transaction at a time. A refused statement leaves it open, and a refused commit ends
  it. One that's still open when the script ends is dropped.
- A transaction is refused if another has changed what it read, even if it only read.
- A unique index checks a commit if it's write-only, backfill or public in the writer's version. It
  refuses one that gives a row a new value which another row would have too, if that other row has its
  entry in the index or is written by the same commit. So a value that only an older row has, not yet
  filled in, is accepted, and so is a row that keeps its value. The backfill then reverses the index,
  if it reaches one of the two rows while the other has its entry, as any row above its last key does.
- An index has 1 to 16 different columns, and a row's value for it is what the row has in all of them,
  compared column by column. A row whose first column is null has no entry. A later null is part of the
  entry, sorts first, and keeps the row from being a duplicate.
- If several of an index's columns can't be indexed, the refusal names the first.
- A find gives values for one or more leading columns, and can't ask for a null. Too many values are
  refused, but only once the server is known to be able to read the index.
- A write, a backfill's visit to a row, or a find doesn't go through the rows that share only some of
  its values.
- An insert that leaves out a required field gets its default. Setting the field to null is refused.
- A field can be indexed only once it's public, and dropped only once its indexes are gone. A table and
  its first columns can't be dropped.
- An element that was dropped while delete-only on its way in can be kept, until a version moves it.
- Until a version moves it, a unique index that its backfill reversed can be kept once resuming would
  miss no duplicate: that is, none between two rows that it has passed, or that are above its last key.
- A duplicate that a backfill has yet to reach doesn't stop a `keep`. The backfill reverses the index
  when it gets there, even for a second time.
- A field that's kept while write-only can't be indexed until it's public again. A row that was inserted
  by a server that couldn't read the field has its default, even if that server had just deleted it.
- A dropped element's name is free again only when the element is absent.
- Names are ASCII letters, digits and underscores, and case matters.
- Like a key, each value of a `find` and the value after `default` needs a space or a tab before it. So
  `find t.i-1` and `default-1` make a script unreadable.
