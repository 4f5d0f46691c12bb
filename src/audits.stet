// Compares a table's stored records with each other, and with what its schema promises.
import ./fields { Field }
import ./indexes { Index }
import ./rows { quoted, value_in }
import ./tables { Table }

pub type Finding =
  | orphaned_entry(index: Text, key: Int, value: Text)
  | missing_entry(index: Text, key: Int, value: Text)
  | duplicate_entry(index: Text, key: Int, value: Text)
  | orphaned_value(column: Text, key: Int)
  | missing_value(field: Text, key: Int)

pub fn Finding.message(self) -> Text {
  match self {
    :orphaned_entry(index, key, value) => "{index} has an orphaned entry {quoted(value)} -> {key}"
    :missing_entry(index, key, value) => "{index} is missing the entry {quoted(value)} -> {key}"
    :duplicate_entry(index, key, value) => "{index} has a duplicate entry {quoted(value)} -> {key}"
    :orphaned_value(column, key) => "row {key} has an orphaned value for {column}"
    :missing_value(field, key) => "row {key} is missing a value for {field}"
  }
}

// A row that a backfill has yet to reach isn't missing anything, and what a purge has yet to reach
// isn't orphaned, so a table can be audited at any stage.
pub fn audit(table: Table) -> List<Finding> {
  var findings = unknown_columns(table)
  for name, field in table.fields { findings += audit_field(table, name, field) }
  for name, index in table.indexes {
    findings += orphaned_entries(table, name, index)
    findings += missing_entries(table, name, index)
    findings += duplicate_entries(name, index)
  }

  findings
}

fn unknown_columns(table: Table) -> List<Finding> {
  var findings = List<Finding>()
  for row in table.rows.iter() {
    for column, _ in row.value {
      if not table.columns.has(column) and not table.fields.has(column) {
        findings.push(:orphaned_value(column, row.key))
      }
    }
  }

  findings
}

fn audit_field(table: Table, name: Str, field: Field) -> List<Finding> {
  var findings = List<Finding>()
  for row in table.rows.iter() {
    if row.value.has(name) {
      if field.rollout.must_lack(row.key) { findings.push(:orphaned_value(name, row.key)) }
    } else if field.rollout.must_have(row.key) {
      findings.push(:missing_value(name, row.key))
    }
  }

  findings
}

fn orphaned_entries(table: Table, name: Str, index: Index) -> List<Finding> {
  var findings = List<Finding>()
  for entry in index.entries.iter() {
    (value, key) = entry.key
    if index.rollout.must_lack(key) or value_in(table.rows.get(key), index.column) != value {
      findings.push(:orphaned_entry(name, key, value))
    }
  }

  findings
}

fn missing_entries(table: Table, name: Str, index: Index) -> List<Finding> {
  var findings = List<Finding>()
  for row in table.rows.iter() {
    value = row.value.get(index.column) else continue
    if index.rollout.must_have(row.key) and not index.entries.has((value, row.key)) {
      findings.push(:missing_entry(name, row.key, value))
    }
  }

  findings
}

// Until a unique index is readable, duplicates are for its backfill to find.
fn duplicate_entries(name: Str, index: Index) -> List<Finding> {
  is_readable = index.rollout.stage.reads or index.rollout.previous_stage.reads
  if not (index.is_unique and is_readable) { return [] }
  index.duplicates().map(pair => :duplicate_entry(name, pair.second_key, pair.value))
}
