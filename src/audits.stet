// Compares a table's stored records with each other, and with what its schema promises.
import ./columns { Values, values_in }
import ./fields { Field }
import ./indexes { Index }
import ./tables { Table }

pub type Finding =
  | orphaned_entry(index: Text, key: Int, values: Values)
  | missing_entry(index: Text, key: Int, values: Values)
  | duplicate_entry(index: Text, key: Int, values: Values)
  | orphaned_value(column: Text, key: Int)
  | missing_value(field: Text, key: Int)

pub fn Finding.message(self) -> Text {
  match self {
    :orphaned_entry(index, key, values) =>
      "{index} has an orphaned entry {values.spelled()} -> {key}"
    :missing_entry(index, key, values) => "{index} is missing the entry {values.spelled()} -> {key}"
    :duplicate_entry(index, key, values) =>
      "{index} has a duplicate entry {values.spelled()} -> {key}"
    :orphaned_value(column, key) => "row {key} has an orphaned value for {column}"
    :missing_value(field, key) => "row {key} is missing a value for {field}"
  }
}

// What the audit takes for granted: the maps are in order, and no field has a column's name.
spec fn is_well_formed(table: Table) -> Bool {
  table.rows.is_valid()
    and (every _, index in table.indexes { index.entries.is_valid() })
    and every name, _ in table.fields { not table.columns.has(name) }
}

spec fn shows_duplicate(index: Index) -> Bool {
  index.is_unique
    and (index.rollout.stage is :public or index.rollout.previous_stage is :public)
    and index.has_duplicate()
}

// A row that a backfill has yet to reach isn't missing anything, and what a purge has yet to reach
// isn't orphaned, so a table can be audited at any stage.
pub fn audit(table: Table) -> List<Finding> {
  // It overlooks nothing that's missing or orphaned.
  claim if is_well_formed(table) and result.is_empty() { table.is_sound() }

  // Nor does it overlook a duplicate in a unique index that either version can read.
  claim if is_well_formed(table) and result.is_empty() {
    every _, index in table.indexes { not shows_duplicate(index) }
  }

  // It raises no false alarm.
  claim if table.is_sound() and table.upholds_uniqueness() { result.is_empty() }

  var findings = unknown_columns(table)
  spec columns_are_known = findings.is_empty()
  for name, field in table.fields {
    invariant if findings.is_empty() { columns_are_known }
    invariant if table.is_sound() and table.upholds_uniqueness() { findings.is_empty() }
    invariant if is_well_formed(table) and findings.is_empty() {
      every done, each in table.fields { _rest.has(done) or each.is_sound(done, table.rows) }
    }

    findings += audit_field(table, name, field)
  }

  spec fields_are_sound = findings.is_empty()
  for name, index in table.indexes {
    invariant if findings.is_empty() { fields_are_sound }
    invariant if table.is_sound() and table.upholds_uniqueness() { findings.is_empty() }
    invariant if is_well_formed(table) and findings.is_empty() {
      every done, each in table.indexes {
        _rest.has(done) or (each.is_sound(table.rows) and not shows_duplicate(each))
      }
    }

    findings += orphaned_entries(table, name, index)
    findings += missing_entries(table, name, index)
    findings += duplicate_entries(name, index)

    // No entry is orphaned and none is missing, so the index is sound.
    prove if is_well_formed(table) and findings.is_empty() { index.is_sound(table.rows) }
  }

  findings
}

fn unknown_columns(table: Table) -> List<Finding> {
  claim if table.is_sound() { result.is_empty() }
  claim if table.rows.is_valid() and result.is_empty() {
    every row in table.rows.entries() {
      every column, _ in row.value { table.knows(column) }
    }
  }

  var findings = List<Finding>()
  for row in table.rows.iter() {
    prove if table.rows.is_valid() { identical(table.rows.get(row.key), row.value) }
    spec was_empty = findings.is_empty()
    for column, _ in row.value {
      invariant if table.is_sound() { findings.is_empty() }
      invariant if findings.is_empty() {
        was_empty and every done, _ in row.value { _rest.has(done) or table.knows(done) }
      }

      if not table.columns.has(column) and not table.fields.has(column) {
        findings.push(:orphaned_value(column, row.key))
      }
    }
  }

  findings
}

fn audit_field(table: Table, name: Str, field: Field) -> List<Finding> {
  claim if table.rows.is_valid() and field.is_sound(Text(name), table.rows) { result.is_empty() }
  claim if table.rows.is_valid() and result.is_empty() {
    every row in table.rows.entries() { field.fits(Text(name), row.key, row.value) }
  }

  var findings = List<Finding>()
  for row in table.rows.iter() {
    if row.value.has(name) {
      if field.rollout.must_lack(row.key) { findings.push(:orphaned_value(name, row.key)) }
    } else if field.rollout.must_have(row.key) {
      findings.push(:missing_value(name, row.key))
    }
  }

  findings
}

fn orphaned_entries(table: Table, name: Str, index: Index) -> List<Finding> {
  claim if index.is_sound(table.rows) { result.is_empty() }
  claim if index.entries.is_valid() and result.is_empty() {
    every entry in index.entries.entries() {
      table.values(entry.key.1, index.columns) == entry.key.0
        and not index.rollout.must_lack(entry.key.1)
    }
  }

  var findings = List<Finding>()
  for entry in index.entries.iter() {
    invariant if index.entries.is_valid() and findings.is_empty() {
      every each in index.entries.entries() {
        (any later in _rest.entries() { identical(later, each) })
          or (table.values(each.key.1, index.columns) == each.key.0
            and not index.rollout.must_lack(each.key.1))
      }
    }

    (values, key) = entry.key
    prove if index.entries.is_valid() { index.entries.has((values, key)) }
    if index.rollout.must_lack(key) or index.columns.read(table.rows.get(key)) != values {
      findings.push(:orphaned_entry(name, key, values))
    }
  }

  findings
}

fn missing_entries(table: Table, name: Str, index: Index) -> List<Finding> {
  claim if table.rows.is_valid() and index.is_sound(table.rows) { result.is_empty() }
  claim if table.rows.is_valid() and result.is_empty() {
    every row in table.rows.entries() {
      if values_in(row.value, index.columns) is some(values) and index.rollout.must_have(row.key) {
        index.entries.has((values, row.key))
      }
    }
  }

  var findings = List<Finding>()
  for row in table.rows.iter() {
    values = index.columns.read(row.value) else continue
    if index.rollout.must_have(row.key) and not index.entries.has((values, row.key)) {
      findings.push(:missing_entry(name, row.key, values))
    }
  }

  findings
}

// Until a unique index is readable, duplicates are for its backfill to find.
fn duplicate_entries(name: Str, index: Index) -> List<Finding> {
  claim if index.entries.is_valid() { result.is_empty() == not shows_duplicate(index) }

  is_readable = index.rollout.stage.reads or index.rollout.previous_stage.reads
  if not (index.is_unique and is_readable) { return [] }
  index.duplicates().map(pair => :duplicate_entry(name, pair.second_key, pair.values))
}
