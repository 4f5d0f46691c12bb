// A table's rows, indexes and required fields. Every change to a row goes through `write`.
part uniqueness

import sorted
import ./columns { Columns, Nullable, Values, values_in }
import ./fields { Field }
import ./indexes { Index }
import ./refusals { Refusal }
import ./rollout { Rollout, Sweep, View }
import ./rows { Edit, Row, Rows, value_in }

pub type Kind = index | field

// Names one of a table's indexes or fields.
pub data Element { kind: Kind, name: Text }

pub data Table {
  // The columns that the table was created with, which may be null.
  columns: List<Text>,
  rows: Rows = sorted.SortedMap.new(),
  fields: Map<Text, Field> = Map(),
  indexes: Map<Text, Index> = Map(),
}

pub spec fn Table.knows(self, column: Text) -> Bool { @columns.has(column) or @fields.has(column) }

// True if nothing in the table is missing or orphaned.
pub spec fn Table.is_sound(self) -> Bool {
  @rows.is_valid()
    and (every _, index in @indexes { index.is_sound(@rows) })
    and (every name, field in @fields { field.is_sound(name, @rows) and not @columns.has(name) })
    and every key: Int, column: Text {
      if @rows.get(key) is some(row) and row.has(column) { @knows(column) }
    }
}

// True if the edit names only columns that a server with this view can read.
pub spec fn Table.allows(self, view: View, change: Edit) -> Bool {
  every column: Text {
    if change.names(column) { @shows(view, column) }
  }
}

// True if the edit sets a required field to null.
pub spec fn Table.clears_field(self, change: Edit) -> Bool {
  change is :put(cells) | :update(cells)
    and any column, cell in cells { cell is none and @fields.has(column) }
}

// The stored value of a column. It's none if that's null, or there's no such row.
pub spec fn Table.value(self, key: Int, column: Text) -> Text? { value_in(@rows.get(key), column) }

// The same, once a server with this view has made the edit to that row.
pub spec fn Table.value_after(self, view: View, key: Int, change: Edit, column: Text) -> Text? {
  if not change.leaves_row(@rows.has(key)) { return none }
  given = change.leaves_value(column, @value(key, column))
  if @fields.get(column) is some(field) { field.stored_value(view, given) } else { given }
}

// The stored values of some columns. They're none if the first is null, or there's no such row.
pub spec fn Table.values(self, key: Int, columns: Columns) -> Values? {
  values_in(@rows.get(key), columns)
}

// The same, once a server with this view has made the edit to that row.
pub spec fn Table.values_after(
  self,
  view: View,
  key: Int,
  change: Edit,
  columns: Columns,
) -> Values? {
  Values {
    first: try @value_after(view, key, change, columns.first),
    rest: columns.rest.map(column => Nullable(@value_after(view, key, change, column))),
  }
}

// True if the tables have the same columns, fields and indexes, at the same stages.
pub spec fn Table.has_schema_of(self, other: Table) -> Bool {
  @columns == other.columns
    and identical(@fields, other.fields)
    and has_same_indexes(@indexes, other.indexes)
}

spec fn has_same_indexes(now: Map<Text, Index>, was: Map<Text, Index>) -> Bool {
  now.size == was.size and every at in 0..now.size {
    now.key_at(at) == was.key_at(at) and now.value_at(at).differs_only_in_entries(was.value_at(at))
  }
}

// True if the row with this key is what the edit makes of the one in the earlier table.
pub spec fn Table.has_edit(self, was: Table, view: View, key: Int, change: Edit) -> Bool {
  @rows.has(key) == change.leaves_row(was.rows.has(key)) and every column: Text {
    @value(key, column) == was.value_after(view, key, change, column)
  }
}

// True if this table is the earlier one with all of these edits, and no other change to its rows
// or its schema.
pub spec fn Table.has_only_edits(self, was: Table, view: View, edits: Map<Int, Edit>) -> Bool {
  @has_schema_of(was) and every key: Int {
    if edits.get(key) is some(change) {
      @has_edit(was, view, key, change)
    } else {
      identical(@rows.get(key), was.rows.get(key))
    }
  }
}

// True if this table has the same rows as the earlier one, with the same value in each column that
// either version could read. Any other value that's new is its field's default.
pub spec fn Table.preserves_data_of(self, was: Table) -> Bool {
  (every key: Int { @rows.has(key) == was.rows.has(key) }) and every key: Int, column: Text {
    if was.shows(:current, column) or was.shows(:previous, column) {
      @value(key, column) == was.value(key, column)
    } else if @value(key, column) is some(value) {
      was.value(key, column) == value or was.fields.get(column)?.default == value
    }
  }
}

// True if the table still has each column that was public, with the same default.
pub spec fn Table.preserves_readable_fields_of(self, was: Table) -> Bool {
  @columns == was.columns and every name, earlier in was.fields {
    if earlier.rollout.stage is :public {
      @fields.get(name) is some(field)
        and field.rollout.stage is :public
        and field.default == earlier.default
    }
  }
}

// True if the tables have the same columns, and define alike each element that they both have.
pub spec fn Table.preserves_definitions_of(self, was: Table) -> Bool {
  @columns == was.columns
    and (every name, field in @fields {
      if was.fields.get(name) is some(earlier) { field.default == earlier.default }
    })
    and every name, index in @indexes {
      if was.indexes.get(name) is some(earlier) {
        index.columns == earlier.columns and index.is_unique == earlier.is_unique
      }
    }
}

// True if the tables' schemas differ only in this element, and in leaving out those that are gone.
// Even this one keeps its stages and its last key if a server may know of it, since only a new
// version changes those.
pub spec fn Table.has_touched_only(self, was: Table, element: Element) -> Bool {
  @preserves_definitions_of(was)
    and (if was.rollout_of(element) is some(earlier) and earlier.stage is not :absent {
      @rollout_of(element) is some(rollout)
        and rollout.stage == earlier.stage
        and rollout.previous_stage == earlier.previous_stage
        and rollout.last_key == earlier.last_key
    })
    and every other: Element {
      other == element
        or @rollout_of(other) == was.rollout_of(other)
        or (@rollout_of(other) is none and was.rollout_of(other)?.is_gone() == true)
    }
}

// True unless the element has been reversed without being a unique index that has a duplicate.
pub spec fn Table.reverses_only_for_duplicate(self, was: Table, element: Element) -> Bool {
  @rollout_of(element)?.is_wanted == was.rollout_of(element)?.is_wanted
    or (element.kind is :index
      and @indexes.get(element.name) is some(index)
      and not index.rollout.is_wanted
      and index.is_unique
      and index.has_duplicate())
}

// True if the element's sweep is finished, or is at a row that isn't above its last key.
pub spec fn Table.stops_at_last_key(self, element: Element) -> Bool {
  if @rollout_of(element) is some(rollout) and rollout.sweep is :resume_at(next) {
    @rows.has(next) and rollout.last_key is some(last) and next <= last
  }
}

// True if each element of the earlier table has taken its next step, or has left if that was its
// last. Each stage that has begun has this last key.
pub spec fn Table.follows(self, was: Table, last_key: Int?) -> Bool {
  every element: Element {
    if was.rollout_of(element) is some(earlier)
        and (earlier.is_wanted or earlier.next_stage() is not :absent) {
      @rollout_of(element) is some(rollout) and rollout.follows(earlier, last_key)
    } else {
      @rollout_of(element) is none
    }
  }
}

pub fn Table.elements(self) -> List<(Element, Rollout)> {
  @fields.map((name, field) => (Element { kind: :field, name }, field.rollout))
    + @indexes.map((name, index) => (Element { kind: :index, name }, index.rollout))
}

pub fn Table.rollout_of(self, element: Element) -> Rollout? {
  match element.kind {
    :index => @indexes.get(element.name)?.rollout
    :field => @fields.get(element.name)?.rollout
  }
}

// Returns whether a server with this view may read a column, or give it a value.
pub fn Table.shows(self, view: View, column: Str) -> Bool {
  @columns.has(column)
    or (@fields.get(column) is some(field) and field.rollout.stage_in(view).reads)
}

pub fn Table.visible_part(self, view: View, row: Row) -> Row {
  claim every column: Text {
    result.get(column) == if @shows(view, column) { row.get(column) } else { none }
  }

  row.filter((column, _) => @shows(view, column))
}

pub fn Table.readable_index(self, view: View, name: Str) -> read Index {
  claim if succeeds { result.rollout.stage_in(view) is :public }

  index = @indexes.get(name) else fail Refusal.unreadable_index(name)
  if not index.rollout.stage_in(view).reads { fail Refusal.unreadable_index(name) }
  index
}

// Returns the row that `write` would store.
pub fn Table.row_after(self, view: View, key: Int, change: Edit) -> Row? {
  claim (result is not none) == change.leaves_row(@rows.get(key) is not none)
  claim if @rows.is_valid() {
    every column: Text {
      value_in(result, column) == @value_after(view, key, change, column)
    }
  }

  claim if result is some(row) {
    every name, field in @fields {
      if field.rollout.stage_in(view).deletes {
        row.has(name) == field.rollout.stage_in(view).writes
      }
    }
  }

  claim if result is some(row) {
    every column: Text {
      if row.has(column) {
        change.names(column)
          or (@rows.get(key) is some(was) and was.has(column))
          or (@fields.get(column) is some(field) and field.rollout.stage_in(view).writes)
      }
    }
  }

  var row = try change.applied_to(@rows.get(key))
  for name, field in @fields { field.maintain(view, name, edit row) }
  row
}

// Changes a row as a server with this view does.
pub fn Table.write(edit self, view: View, key: Int, change: Edit) {
  claim if (old self).is_sound() and (old self).allows(view, change) { @is_sound() }
  claim if (old @rows).is_valid() { @rows.is_valid() and @has_edit(old self, view, key, change) }
  claim @has_schema_of(old self)
  claim if (old @rows).is_valid() {
    every other: Int {
      other == key or identical(@rows.get(other), (old @rows).get(other))
    }
  }

  after = @row_after(view, key, change)
  store_row(edit @rows, edit @indexes, view, key, after)
}

fn store_row(edit rows: Rows, edit indexes: Map<Text, Index>, view: View, key: Int, after: Row?) {
  claim if (old rows).is_valid() {
    rows.is_valid() and identical(rows.get(key), after) and every other: Int {
      other == key or identical(rows.get(other), (old rows).get(other))
    }
  }

  claim if (old rows).is_valid() and (every _, index in old indexes { index.is_sound(old rows) }) {
    every _, index in indexes { index.is_sound(rows) }
  }

  claim has_same_indexes(indexes, old indexes)

  spec was_sound = rows.is_valid() and every _, index in indexes { index.is_sound(rows) }
  for at in 0..indexes.size {
    invariant has_same_indexes(indexes, old indexes)
    invariant if was_sound {
      every i in at..indexes.size { indexes.value_at(i).is_sound(rows) }
    }

    invariant if was_sound {
      every i in 0..at { indexes.value_at(i).is_sound_but_for(rows, key, after) }
    }

    spec was = indexes.value_at(at)
    indexes.value_at(at).maintain(view, key, rows.get(key), after)
    prove if was_sound { was.fits(key, rows.get(key)) }
    prove if was_sound { indexes.value_at(at).is_sound_but_for(rows, key, after) } by {
      indexes.value_at(at).fits_other_rows(was, rows, key)
    }
  }

  if after is some(row) { _ = rows.put(key, row) } else { _ = rows.remove(key) }
}

pub fn Table.write_all(edit self, view: View, edits: Map<Int, Edit>) {
  claim if (old self).is_sound()
      and (every _, change in edits { (old self).allows(view, change) }) {
    @is_sound()
  }

  claim if (old @rows).is_valid() { @has_only_edits(old self, view, edits) }

  for key, change in edits {
    invariant @has_schema_of(old self)
    invariant if (old @rows).is_valid() { @rows.is_valid() }
    invariant if (old @rows).is_valid() {
      every other: Int {
        if edits.get(other) is some(made) and not _rest.has(other) {
          @has_edit(old self, view, other, made)
        } else {
          identical(@rows.get(other), (old @rows).get(other))
        }
      }
    }

    @write(view, key, change)
  }
}

// True if no row is above this last key, so that a sweep which stops there misses none.
pub spec fn Table.ends_by(self, last_key: Int?) -> Bool {
  every key: Int {
    if @rows.has(key) { last_key is some(last) and key <= last }
  }
}

pub fn Table.highest_key(self) -> Int? {
  claim if @rows.is_valid() { @ends_by(result) }
  claim if @rows.is_valid() and result is some(last) { @rows.has(last) }

  @rows.last()?.key
}

// Moves to the next schema version. Each stage that begins gets this last key.
pub fn Table.advance(edit self, last_key: Int?) {
  spec was_sound = (old self).is_sound() and (old self).ends_by(last_key)
  claim @follows(old self, last_key)
  claim @preserves_definitions_of(old self)
  claim if was_sound { @is_sound() }
  claim if was_sound and (old self).upholds_uniqueness() { @upholds_uniqueness() }
  claim identical(@rows, old @rows)

  for _, edit field in @fields { field.rollout.advance(last_key) }
  prove every name: Text { @fields.has(name) == (old @fields).has(name) }
  prove every name, field in @fields {
    field.rollout.follows((old @fields)[name].rollout, last_key)
  }

  for _, edit index in @indexes { index.rollout.advance(last_key) }
  prove every name: Text { @indexes.has(name) == (old @indexes).has(name) }
  prove every name, index in @indexes {
    (old @indexes).get(name) is some(was)
      and index.rollout.follows(was.rollout, last_key)
      and identical(index, Index { ..was, rollout: index.rollout })
  }

  prove if was_sound {
    every _, index in @indexes { index.is_sound(@rows) }
  }

  prove if was_sound {
    every name, field in @fields { field.is_sound(name, @rows) }
  }

  prove if was_sound { @is_sound() }
  prove if (old self).upholds_uniqueness() {
    every _, index in @indexes { @are_indexable(index.columns) }
  }

  prove if was_sound and (old self).upholds_uniqueness() {
    every _, index in @indexes { index.upholds_uniqueness(@rows) }
  }

  @remove_gone()
}

fn Table.remove_gone(edit self) {
  claim every element: Element {
    @rollout_of(element)
      == if (old self).rollout_of(element) is some(was) and not was.is_gone() { was } else { none }
  }

  claim if (old self).is_sound() { @is_sound() }
  claim if (old self).is_sound() and (old self).upholds_uniqueness() { @upholds_uniqueness() }
  claim @preserves_definitions_of(old self)

  @fields.retain((_, field) => not field.rollout.is_gone())
  @indexes.retain((_, index) => not index.rollout.is_gone())
}

// Has an element leave by stages, however far it has come.
pub fn Table.reverse(edit self, element: Element) {
  claim @rollout_of(element)?.is_wanted != true
  claim @has_touched_only(old self, element)
  claim if (old self).is_sound() { @is_sound() }
  claim identical(@rows, old @rows)
  claim if (old self).is_sound()
      and (old self).upholds_uniqueness()
      and (element.kind is :index
        or every _, index in old @indexes { not index.columns.has(element.name) }) {
    @upholds_uniqueness()
  }

  match element.kind {
    :index => @indexes[element.name].rollout.reverse()
    :field => @fields[element.name].rollout.reverse()
  }

  @remove_gone()
}

// True if it's not too late to keep the element.
pub spec fn Table.can_keep(self, element: Element) -> Bool {
  @rollout_of(element) is some(rollout)
    and not rollout.is_past_keeping()
    and if element.kind is :index
        and rollout.stage is :backfill
        and @indexes.get(element.name) is some(index) {
          not (index.is_unique and index.has_passed_duplicate())
        }
}

// True if the element is wanted where it stood, and no row, entry or other element has changed.
pub spec fn Table.has_only_kept(self, was: Table, element: Element) -> Bool {
  identical(@rows, was.rows)
    and @preserves_definitions_of(was)
    and (every name, earlier in was.indexes {
      @indexes.get(name) is some(index) and identical(index.entries, earlier.entries)
    })
    and (every other: Element {
      other == element or @rollout_of(other) == was.rollout_of(other)
    })
    and was.rollout_of(element) is some(before)
    and @rollout_of(element) is some(rollout)
    and rollout.resumes(before)
}

// Calls off an element's removal, unless it's too late.
pub fn Table.keep(edit self, element: Element) {
  claim if (old self).is_sound() { succeeds == (old self).can_keep(element) }
  claim if succeeds { @has_only_kept(old self, element) } else { identical(self, old self) }
  claim if (old self).is_sound() { @is_sound() }
  claim if (old self).is_sound() and (old self).upholds_uniqueness() { @upholds_uniqueness() }

  rollout = @rollout_of(element) else panic("the element exists")
  if rollout.is_past_keeping()
      or (element.kind is :index and would_miss_duplicate(@indexes[element.name])) {
    fail Refusal.too_late_to_keep(element.name)
  }

  match element.kind {
    :index => @indexes[element.name].rollout.keep()
    :field => @fields[element.name].rollout.keep()
  }
}

// The rows that a sweep visits in one step, and where that leaves it.
pub data Batch { keys: List<Int>, rest: Sweep }

pub fn Table.next_batch(self, rollout: Rollout, size: Int) -> Batch {
  // A sweep passes no row up to its last key without visiting it.
  claim if @rows.is_valid() {
    every key: Int {
      if @rows.has(key) and result.rest.has_passed(key) {
        not rollout.is_ahead(key) or result.keys.has(key)
      }
    }
  }

  // It neither visits nor counts a row above its last key.
  claim if @rows.is_valid() {
    every key in result.keys {
      @rows.has(key) and rollout.last_key is some(last) and key <= last
    }
  }

  // It goes on only after a whole batch, and only for the sake of a row up to its last key.
  claim if @rows.is_valid() and result.rest is :resume_at(next) {
    result.keys.size >= size and @rows.has(next) and rollout.last_key is some(last) and next <= last
  }

  var keys = List<Int>()
  if rollout.sweep is :resume_at(first) and rollout.last_key is some(last) {
    for entry in @rows.iter().at_least(first).at_most(last) {
      invariant if @rows.is_valid() {
        every key: Int {
          if @rows.has(key) and first <= key <= last {
            keys.has(key) or any later in _rest.entries() { later.key == key }
          }
        }
      }

      if keys.size >= size { return Batch { keys, rest: :resume_at(entry.key) } }
      keys.push(entry.key)
    }
  }

  Batch { keys, rest: :finished }
}

// Backfills or purges the next rows for an element. Treating a row as rewritten at the current
// version does either, since that adds what the version writes and removes what it only deletes.
pub fn Table.sweep(edit self, element: Element, size: Int) {
  claim if (old self).is_sound() { @reverses_only_for_duplicate(old self, element) }
  claim if (old self).is_sound() { @stops_at_last_key(element) }
  claim @has_touched_only(old self, element)
  claim if (old self).is_sound() { @is_sound() and @preserves_data_of(old self) }
  claim if (old self).is_sound() and (old self).upholds_uniqueness() { @upholds_uniqueness() }

  match element.kind {
    :index => @sweep_index(element.name, size)
    :field => @sweep_field(element.name, size)
  }
}

// A backfill that finds a duplicate in a unique index reverses the index.
fn Table.sweep_index(edit self, name: Str, size: Int) {
  claim @has_touched_only(old self, Element { kind: :index, name })
  claim if (old self).is_sound() { @is_sound() }
  claim if (old self).is_sound() and (old self).upholds_uniqueness() { @upholds_uniqueness() }
  claim identical(@rows, old @rows)
  claim if (old self).is_sound() {
    @reverses_only_for_duplicate(old self, Element { kind: :index, name })
  }

  batch = @next_batch(@indexes[name].rollout, size)
  edit index = @indexes[name]
  spec before = index
  spec was_sound = (old self).is_sound()
  for at, key in batch.keys {
    invariant index.differs_only_in_entries(before)
    invariant if was_sound { index.is_sound(@rows) }
    invariant if was_sound and index.rollout.stage.deletes {
      every done: Int, values: Values {
        if batch.keys[..at].has(done) and values_in(@rows.get(done), index.columns) == values {
          index.entries.has((values, done)) == index.rollout.stage.writes
        }
      }
    }

    index.maintain(:current, key, @rows.get(key), @rows.get(key))
  }

  index.rollout.record_sweep(batch.rest)
  if batch_has_duplicate(index, @rows, batch.keys) { index.rollout.reverse() }
}

fn Table.sweep_field(edit self, name: Str, size: Int) {
  claim @has_touched_only(old self, Element { kind: :field, name })
  claim @fields[name].rollout.is_wanted == (old @fields)[name].rollout.is_wanted
  claim if (old self).is_sound() { @is_sound() and @preserves_data_of(old self) }
  claim if (old self).is_sound() and (old self).upholds_uniqueness() { @upholds_uniqueness() }

  batch = @next_batch(@fields[name].rollout, size)
  spec was_sound = (old self).is_sound()
  spec stage = @fields[name].rollout.stage
  for at, key in batch.keys {
    invariant @has_schema_of(old self)
    invariant if was_sound { @is_sound() and @preserves_data_of(old self) }
    invariant if was_sound and stage.deletes {
      every done in batch.keys[..at] {
        if @rows.get(done) is some(row) { row.has(name) == stage.writes }
      }
    }

    @write(:current, key, :update(Map()))
  }

  prove every _, index in old @indexes {
    if was_sound and (old self).upholds_uniqueness() { index.upholds_uniqueness(@rows) }
  } by {
    same_data_upholds_uniqueness(old self, self, index)
  }

  @fields[name].rollout.record_sweep(batch.rest)
}
