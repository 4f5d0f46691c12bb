// A table's rows and indexes. Every change to a row goes through `write`, even a sweep's.
import sorted
import ./indexes { Index }
import ./rollout { Sweep, View }
import ./rows { Edit, Rows }

pub data Table {
  columns: List<Text>,
  rows: Rows = sorted.SortedMap.new(),
  indexes: Map<Text, Index> = Map(),
}

// Changes a row as a server with this view does.
pub fn Table.write(edit self, view: View, key: Int, change: Edit) {
  after = change.applied_to(@rows.get(key))
  for _, edit index in @indexes { index.maintain(view, key, @rows.get(key), after) }
  if after is some(row) { _ = @rows.put(key, row) } else { _ = @rows.remove(key) }
}

// Moves to the next schema version.
pub fn Table.advance(edit self) {
  for _, edit index in @indexes { index.rollout.advance() }
  @indexes.retain((_, index) => not index.rollout.is_gone())
}

// The rows that a sweep visits in one step, and where that leaves it.
pub data Batch { keys: List<Int>, rest: Sweep }

pub fn Table.next_batch(self, sweep: Sweep, size: Int) -> Batch {
  var keys = List<Int>()
  if sweep is :resume_at(first) {
    for entry in @rows.iter().at_least(first) {
      if keys.size >= size { return Batch { keys, rest: :resume_at(entry.key) } }
      keys.push(entry.key)
    }
  }

  Batch { keys, rest: :finished }
}

// Backfills or purges the next rows for an element. Rewriting a row at the current version does
// either, since it adds what that version writes and removes what it only deletes.
pub fn Table.sweep(edit self, name: Str, size: Int) {
  batch = @next_batch(@indexes[name].rollout.sweep, size)
  for key in batch.keys { @write(:current, key, :update(Map())) }
  @indexes[name].rollout.record_sweep(batch.rest)
}
