// Files the rows that a transaction has edited in one table by what they'll have in some columns,
// so that a find needn't look at them all.
import ./columns { Columns, Values }
import ./rollout { View }
import ./rows { Edit }
import ./tables { Table }

pub type Lookup { keys: Map<Values, Set<Int>> = Map(), filed: Map<Int, Values> = Map() }
  claim every key, values in @filed { @keys.get(values) is some(keys) and keys.has(key) }
  claim every values, keys in @keys {
    every key in keys { @filed.get(key) == values }
  }

// True if the key is filed under what the edit makes of its stored row. The view doesn't matter,
// since both versions write a field that's indexed.
pub spec fn Lookup.has(self, table: Table, columns: Columns, key: Int, change: Edit) -> Bool {
  @filed.get(key) == table.values_after(:current, key, change, columns)
}

// True if the lookup has each of these edits, and its columns are readable, so that no sweep will
// change them.
pub spec fn Lookup.covers(self, table: Table, columns: Columns, edits: Map<Int, Edit>) -> Bool {
  are_readable(table, columns) and every key, change in edits { @has(table, columns, key, change) }
}

// The same, apart from the rows that someone else has written.
pub spec fn Lookup.covers_but_for(
  self,
  table: Table,
  columns: Columns,
  edits: Map<Int, Edit>,
  written: Map<Int, Edit>,
) -> Bool {
  are_readable(table, columns)
    and every key, change in edits { written.has(key) or @has(table, columns, key, change) }
}

spec fn are_readable(table: Table, columns: Columns) -> Bool {
  every column: Text {
    if columns.has(column) { table.shows(:current, column) }
  }
}

// True if this lookup is as the earlier one was for every other row.
pub spec fn Lookup.has_moved_only(self, was: Lookup, key: Int) -> Bool {
  every other: Int { other == key or @filed.get(other) == was.filed.get(other) }
}

pub fn Lookup.new(table: Table, columns: Columns, edits: Map<Int, Edit>) -> Lookup {
  claim if table.rows.is_valid() {
    every key, change in edits { result.has(table, columns, key, change) }
  }

  var lookup = Lookup {}
  for key, change in edits { lookup.record(table, columns, key, change) }
  lookup
}

// Files a row afresh, once its edit or its stored values have changed.
pub fn Lookup.record(edit self, table: Table, columns: Columns, key: Int, change: Edit) {
  claim if table.rows.is_valid() { @has(table, columns, key, change) }
  claim @has_moved_only(old self, key)

  if @filed.swap_remove(key) is some(values) { @keys[values].swap_remove(key) }
  if columns.read(table.row_after(:current, key, change)) is some(values) {
    @keys.get_or_insert(values, Set()).add(key)
    @filed[key] = values
  }
}

// Files afresh the edited rows that someone else has written.
pub fn Lookup.refile(
  edit self,
  table: Table,
  columns: Columns,
  edits: Map<Int, Edit>,
  written: Map<Int, Edit>,
) {
  claim if table.rows.is_valid() and (old self).covers_but_for(table, columns, edits, written) {
    @covers(table, columns, edits)
  }

  for key, _ in written {
    invariant if table.rows.is_valid()
        and (old self).covers_but_for(table, columns, edits, written) {
      every edited, change in edits { _rest.has(edited) or @has(table, columns, edited, change) }
    }

    if edits.get(key) is some(change) { @record(table, columns, key, change) }
  }
}

pub fn Lookup.keys_with(self, values: Values) -> List<Int> {
  claim every key: Int { result.has(key) == (@filed.get(key) == values) }

  if @keys.get(values) is some(keys) { keys.keys() } else { [] }
}

// A commit leaves a lookup right for the rows that it didn't write.
pub proof fn Lookup.outlasts_commit(
  self,
  was: Table,
  now: Table,
  columns: Columns,
  edits: Map<Int, Edit>,
  view: View,
  written: Map<Int, Edit>,
) {
  require was.rows.is_valid() and now.rows.is_valid()
  require @covers(was, columns, edits) and now.has_only_edits(was, view, written)
  claim @covers_but_for(now, columns, edits, written)

  prove every key, change in edits {
    if not written.has(key) { @has(now, columns, key, change) }
  } by {
    files_alike(was, now, columns, key, change)
  }
}

// A step of a schema change, other than a new version, leaves it right for every row.
pub proof fn Lookup.outlasts_step(
  self,
  was: Table,
  now: Table,
  columns: Columns,
  edits: Map<Int, Edit>,
) {
  require was.is_sound() and now.is_sound()
  require @covers(was, columns, edits)
    and now.preserves_data_of(was)
    and now.preserves_readable_fields_of(was)
  claim @covers(now, columns, edits)

  prove every key, change in edits { @has(now, columns, key, change) } by {
    files_alike(was, now, columns, key, change)
  }
}

proof fn files_alike(was: Table, now: Table, columns: Columns, key: Int, change: Edit) {
  require every column: Text {
    if columns.has(column) {
      now.value_after(:current, key, change, column)
        == was.value_after(:current, key, change, column)
    }
  }

  claim now.values_after(:current, key, change, columns)
    == was.values_after(:current, key, change, columns)
}
