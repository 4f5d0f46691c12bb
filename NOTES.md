# Notes

## Open questions about the spec
- **When does the engine reverse a change?** The spec doesn't say. Here it does so when the backfill
  of a unique index finds two rows with one value, and when a script drops the element. A slow or
  dead server never causes a reversal: the engine waits for its lease, and then goes on.
- **What are older rows filled with?** A required field has to name a default.
- **Are the servers real processes?** No. They are actors in a script, on a clock that the script
  advances, so that an interleaving can be repeated. The tables, the schema and the progress of each
  change are in files. Servers, leases and open transactions end with the run.

## Rules that must always hold
1. A transaction that is more than one schema version behind can't commit.
2. No index entry outlives its row, whichever permitted version deletes or changes the row.
3. Nobody can read a new index or field until every writer maintains it and every older row has
   been filled in.
4. A change that is dropped or reversed leaves nothing behind.
5. A transaction commits whole or not at all, and as if it had run alone.
6. Whatever was reported as done survives a kill or a power cut, and a change carries on from there.
7. The engine never leaves a server behind while its lease lasts, and never waits for it longer.

## Other rules that a user would notice
- One run uses a folder at a time. A second is refused with exit code 3, and doesn't wait.
