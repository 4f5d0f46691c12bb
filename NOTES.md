# Notes

## Open questions about the spec
None.

## Rules that must always hold
They hold whichever permitted version wrote a row, however many columns an index has, and for rows
above a sweep's last key.

1. A transaction that is more than one schema version behind can't commit.
2. No index entry outlives its row, or the values that it was made from.
3. Nobody can read an index or a field unless every writer maintains it and it covers every row.
4. While anybody can read a unique index, no two rows are duplicates in it.
5. A change that is dropped or reversed, and isn't kept, leaves nothing behind.
6. A schema change never adds a row, loses one, or alters a value that anybody can read.
7. A field that's kept has every value that it had before the drop, apart from what servers have
   written since. `keep` itself changes no row, no entry and no other element, and publishes no version.
8. A transaction commits whole or not at all, and as if it had run alone.
9. A find returns exactly the rows that the same reader's scan would show with those leading values.
10. Whatever was reported as done survives a kill or a power cut, and a change carries on from there.
11. The engine never leaves a server behind while its lease lasts, and never waits for it longer.
12. Rows added above its last key never delay a backfill or a purge.
13. A script that's accepted has had nothing ignored but spacing and comments, and does the same thing
    whether its lines end in LF, CR LF or CR.
14. Writing a row, refusing it or sweeping it doesn't go through all the entries that share its values.
    Neither those nor a find go through the rows that share only some of the values.
15. While nobody else changes the table or the schema, repeating a find doesn't get slower with the rows
    that its transaction has deleted, or updated out of its answer.

## Other rules that a user would notice
Runs and files:

- One run uses a folder at a time. A second is refused with exit code 3, and doesn't wait.
- Each statement is saved whole or not at all, before it prints. So a run that's killed during a
  `settle` starts that `settle` over, while one that's killed between ticks loses nothing.
- Damage to the files is refused with exit code 3. That includes a log with fewer changes than the
  last run to finish noted in tables.count. Removing that file accepts what's left. A run that's killed
  or fails notes nothing, so until a later one saves something and finishes, cutting its records off the
  log looks like a write torn by a power cut, and isn't refused.
- The tables, the schema and the progress of each change are in files. Servers, leases and open
  transactions end with the run, and the clock starts at 0 in each run.

Scripts:

- Names are ASCII letters, digits and underscores, and case matters.
- A lease, a delay and a `tick` are from 1 to a billion ticks.

Servers and transactions:

- A server whose lease has ended can still commit until it's two versions behind. From then on its
  reads are refused too, until it refreshes.
- A transaction is waited for under the lease that it began with, which a refresh doesn't extend. A
  delayed refresh's lease runs from when it was asked for, and stops counting once its server has a
  later version. Starting a killed server ends its leases.
- A server has one transaction at a time. A refused statement leaves it open, and a refused commit ends
  it.
- A transaction is refused if another has changed what it read, even if it only read.
- A find can't ask for a null. Too many values are refused, but only once the server is known to be able
  to read the index.

Schema changes:

- A new table is visible to every server at once, and takes no version. A table and its first columns
  can't be dropped.
- Changes that are under way together share versions, and each moves as soon as it's ready.
- The engine reverses a change only when the backfill of a unique index finds a duplicate, or a script
  drops the element. A slow or dead server never reverses one.
- A dropped element's name is free again only when the element is absent.
- A sweep doesn't count a row above its last key, though an audit checks it. It says "done" in the tick
  that leaves no row ahead of it up to that key, even if that key's row has been deleted. If the table
  was empty, its first tick says "0 rows, done", whatever was inserted since.

Indexes and fields:

- A unique index checks a commit if it's write-only, backfill or public in the writer's version. It
  refuses one that gives a row a new value which another row would have too, if that other row has its
  entry in the index or is written by the same commit. So a value that only an older row has, not yet
  filled in, is accepted, and so is a row that keeps its value. The backfill then reverses the index,
  if it reaches one of the two rows while the other has its entry, as any row above its last key does.
- Entries are compared column by column, and a null sorts first.
- If several of an index's columns can't be indexed, the refusal names the first.
- A required field's default fills the older rows, and any insert that leaves the field out. Setting the
  field to null is refused.
- A field can be indexed only while it's public and isn't being removed, so one that's kept while
  write-only has to wait. It can be dropped only once its indexes are gone.

Keeping:

- An element that was dropped while delete-only on its way in can be kept, until a version moves it.
- A duplicate that a backfill has yet to reach doesn't stop a `keep`. The backfill reverses the index
  when it gets there, even for a second time.
- In a field that's kept, a row that was inserted by a server that couldn't read the field has the
  default, even if that server had just deleted the row.
