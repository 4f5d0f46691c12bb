// A table's rows, indexes and required fields. Every change to a row goes through `write`.
import sorted
import ./fields { Field }
import ./indexes { Index }
import ./refusals { Refusal }
import ./rollout { Rollout, Sweep, View }
import ./rows { Edit, Row, Rows, value_in }

pub type Kind = index | field

// Names one of a table's indexes or fields.
pub data Element { kind: Kind, name: Text }

pub data Table {
  // The columns that the table was created with, which may be null.
  columns: List<Text>,
  rows: Rows = sorted.SortedMap.new(),
  fields: Map<Text, Field> = Map(),
  indexes: Map<Text, Index> = Map(),
}

pub fn Table.elements(self) -> List<(Element, Rollout)> {
  @fields.map((name, field) => (Element { kind: :field, name }, field.rollout))
    + @indexes.map((name, index) => (Element { kind: :index, name }, index.rollout))
}

pub fn Table.rollout_of(self, element: Element) -> Rollout? {
  match element.kind {
    :index => @indexes.get(element.name)?.rollout
    :field => @fields.get(element.name)?.rollout
  }
}

// Returns whether a server with this view may read a column, or give it a value.
pub fn Table.shows(self, view: View, column: Str) -> Bool {
  @columns.has(column)
    or (@fields.get(column) is some(field) and field.rollout.stage_in(view).reads)
}

pub fn Table.visible_part(self, view: View, row: Row) -> Row {
  row.filter((column, _) => @shows(view, column))
}

pub fn Table.readable_index(self, view: View, name: Str) -> read Index {
  claim if succeeds { result.rollout.stage_in(view) is :public }

  index = @indexes.get(name) else fail Refusal.unreadable_index(name)
  if not index.rollout.stage_in(view).reads { fail Refusal.unreadable_index(name) }
  index
}

// Returns the row that `write` would store.
pub fn Table.row_after(self, view: View, key: Int, change: Edit) -> Row? {
  var row = try change.applied_to(@rows.get(key))
  for name, field in @fields { field.maintain(view, name, edit row) }
  row
}

// Changes a row as a server with this view does.
pub fn Table.write(edit self, view: View, key: Int, change: Edit) {
  after = @row_after(view, key, change)
  for _, edit index in @indexes { index.maintain(view, key, @rows.get(key), after) }
  if after is some(row) { _ = @rows.put(key, row) } else { _ = @rows.remove(key) }
}

// Moves to the next schema version.
pub fn Table.advance(edit self) {
  for _, edit field in @fields { field.rollout.advance() }
  for _, edit index in @indexes { index.rollout.advance() }
  @remove_gone()
}

fn Table.remove_gone(edit self) {
  @fields.retain((_, field) => not field.rollout.is_gone())
  @indexes.retain((_, index) => not index.rollout.is_gone())
}

// Has an element leave by stages, however far it has come.
pub fn Table.reverse(edit self, element: Element) {
  match element.kind {
    :index => @indexes[element.name].rollout.reverse()
    :field => @fields[element.name].rollout.reverse()
  }

  @remove_gone()
}

// The rows that a sweep visits in one step, and where that leaves it.
pub data Batch { keys: List<Int>, rest: Sweep }

pub fn Table.next_batch(self, sweep: Sweep, size: Int) -> Batch {
  var keys = List<Int>()
  if sweep is :resume_at(first) {
    for entry in @rows.iter().at_least(first) {
      if keys.size >= size { return Batch { keys, rest: :resume_at(entry.key) } }
      keys.push(entry.key)
    }
  }

  Batch { keys, rest: :finished }
}

// Backfills or purges the next rows for an element. Treating a row as rewritten at the current
// version does either, since that adds what the version writes and removes what it only deletes.
pub fn Table.sweep(edit self, element: Element, size: Int) {
  match element.kind {
    :index => @sweep_index(element.name, size)
    :field => @sweep_field(element.name, size)
  }
}

// A backfill that finds a duplicate in a unique index reverses the index.
fn Table.sweep_index(edit self, name: Str, size: Int) {
  batch = @next_batch(@indexes[name].rollout.sweep, size)
  edit index = @indexes[name]
  for key in batch.keys {
    index.maintain(:current, key, @rows.get(key), @rows.get(key))
  }

  index.rollout.record_sweep(batch.rest)
  if has_duplicate(index, @rows, batch.keys) { index.rollout.reverse() }
}

fn Table.sweep_field(edit self, name: Str, size: Int) {
  batch = @next_batch(@fields[name].rollout.sweep, size)
  for key in batch.keys { @write(:current, key, :update(Map())) }
  @fields[name].rollout.record_sweep(batch.rest)
}

fn has_duplicate(index: Index, rows: Rows, keys: [Int]) -> Bool {
  index.is_unique and keys.any(key => {
    value_in(rows.get(key), index.column) is some(value) and index.keys_with(value).size > 1
  })
}

// Returns a value that these edits would give to a row while the index has it for another. A row
// that keeps its value is let through, since a duplicate that's older than the index is for the
// backfill to find.
pub fn Table.clash(self, view: View, index: Index, edits: Map<Int, Edit>) -> Text? {
  var holders = Map<Text, Int>(), gained = List<Text>()
  for key, change in edits {
    after = @row_after(view, key, change)
    value = value_in(after, index.column) else continue
    holders.increment(value)
    if value_in(@rows.get(key), index.column) != value { gained.push(value) }
  }

  for value in gained {
    if holders[value] > 1 or index.keys_with(value).any(key => not edits.has(key)) { return value }
  }

  none
}
