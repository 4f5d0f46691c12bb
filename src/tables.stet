// A table's rows, indexes and required fields. Every change to a row goes through `write`, even a
// sweep's.
import sorted
import ./fields { Field }
import ./indexes { Index }
import ./rollout { Rollout, Sweep, View }
import ./rows { Edit, Row, Rows }

pub type Kind = index | field

// Names one of a table's indexes or fields.
pub data Element { kind: Kind, name: Text }

pub data Table {
  // The columns that the table was created with, which may be null.
  columns: List<Text>,
  rows: Rows = sorted.SortedMap.new(),
  fields: Map<Text, Field> = Map(),
  indexes: Map<Text, Index> = Map(),
}

pub fn Table.elements(self) -> List<(Element, Rollout)> {
  @fields.map((name, field) => (Element { kind: :field, name }, field.rollout))
    + @indexes.map((name, index) => (Element { kind: :index, name }, index.rollout))
}

pub fn Table.rollout_of(self, element: Element) -> Rollout? {
  match element.kind {
    :index => @indexes.get(element.name)?.rollout
    :field => @fields.get(element.name)?.rollout
  }
}

fn Table.set_rollout(edit self, element: Element, rollout: Rollout) {
  match element.kind {
    :index => @indexes[element.name].rollout = rollout
    :field => @fields[element.name].rollout = rollout
  }
}

// Returns whether a server with this view may read a column, or give it a value.
pub fn Table.shows(self, view: View, column: Str) -> Bool {
  @columns.has(column)
    or (@fields.get(column) is some(field) and field.rollout.stage_in(view).reads)
}

// Returns the row that `write` would store.
pub fn Table.row_after(self, view: View, key: Int, change: Edit) -> Row? {
  var row = try change.applied_to(@rows.get(key))
  for name, field in @fields { field.maintain(view, name, edit row) }
  row
}

// Changes a row as a server with this view does.
pub fn Table.write(edit self, view: View, key: Int, change: Edit) {
  after = @row_after(view, key, change)
  for _, edit index in @indexes { index.maintain(view, key, @rows.get(key), after) }
  if after is some(row) { _ = @rows.put(key, row) } else { _ = @rows.remove(key) }
}

// Moves to the next schema version.
pub fn Table.advance(edit self) {
  for _, edit field in @fields { field.rollout.advance() }
  for _, edit index in @indexes { index.rollout.advance() }
  @fields.retain((_, field) => not field.rollout.is_gone())
  @indexes.retain((_, index) => not index.rollout.is_gone())
}

// Has an element leave by stages, however far it has come.
pub fn Table.reverse(edit self, element: Element) {
  var rollout = @rollout_of(element) else panic("the element exists")
  rollout.reverse()
  @set_rollout(element, rollout)
}

// The rows that a sweep visits in one step, and where that leaves it.
pub data Batch { keys: List<Int>, rest: Sweep }

pub fn Table.next_batch(self, sweep: Sweep, size: Int) -> Batch {
  var keys = List<Int>()
  if sweep is :resume_at(first) {
    for entry in @rows.iter().at_least(first) {
      if keys.size >= size { return Batch { keys, rest: :resume_at(entry.key) } }
      keys.push(entry.key)
    }
  }

  Batch { keys, rest: :finished }
}

// Backfills or purges the next rows for an element. Rewriting a row at the current version does
// either, since it adds what that version writes and removes what it only deletes.
pub fn Table.sweep(edit self, element: Element, size: Int) {
  var rollout = @rollout_of(element) else panic("the element exists")
  batch = @next_batch(rollout.sweep, size)
  for key in batch.keys { @write(:current, key, :update(Map())) }
  rollout.record_sweep(batch.rest)
  @set_rollout(element, rollout)
}
