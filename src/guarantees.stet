// What `is_sound` and `keeps_unique` mean to a user, in terms of the stored records alone. Both are
// true of a new database, and `Database.apply` keeps them so.
import ./databases { Database }
import ./rollout { View }

// No index entry outlives its row, or the value that the row had.
pub proof fn no_entry_is_orphaned(database: Database, table_name: Text, key: Int, value: Text) {
  require database.is_sound()
  claim if database.tables.get(table_name) is some(table) {
    every _, index in table.indexes {
      if index.entries.has((value, key)) {
        table.rows.get(key) is some(row) and row.get(index.column) == value
      }
    }
  }
}

// If either version can read an index, both write it, and it has an entry for every row's value.
pub proof fn a_readable_index_is_complete(
  database: Database,
  table_name: Text,
  view: View,
  key: Int,
) {
  require database.is_sound()
  claim if database.tables.get(table_name) is some(table) {
    every _, index in table.indexes {
      if index.rollout.stage_in(view) is :public {
        index.rollout.stage.writes
          and index.rollout.previous_stage.writes
          and if table.rows.get(key) is some(row) and row.get(index.column) is some(value) {
            index.entries.has((value, key))
          }
      }
    }
  }
}

// If either version can read a unique index, no two rows have the same value in its column.
pub proof fn a_readable_unique_index_has_no_duplicates(
  database: Database,
  table_name: Text,
  view: View,
  key: Int,
  other: Int,
  value: Text,
) {
  require database.keeps_unique() and key != other
  claim if database.tables.get(table_name) is some(table) {
    every _, index in table.indexes {
      if index.is_unique
          and index.rollout.stage_in(view) is :public
          and table.rows.get(key) is some(row)
          and table.rows.get(other) is some(other_row) {
        not (row.get(index.column) == value and other_row.get(index.column) == value)
      }
    }
  }
}

// If either version can read a required field, both write it, and every row has it.
pub proof fn a_readable_field_is_complete(
  database: Database,
  table_name: Text,
  view: View,
  key: Int,
) {
  require database.is_sound()
  claim if database.tables.get(table_name) is some(table) {
    every name, field in table.fields {
      if table.shows(view, name) {
        field.rollout.stage.writes
          and field.rollout.previous_stage.writes
          and if table.rows.get(key) is some(row) { row.has(name) }
      }
    }
  }
}

// Once a field has left the schema, no row has a value for it.
pub proof fn a_removed_field_leaves_nothing(
  database: Database,
  table_name: Text,
  name: Text,
  key: Int,
) {
  require database.is_sound()
  claim if database.tables.get(table_name) is some(table) and table.rows.get(key) is some(row) {
    if row.has(name) { table.columns.has(name) or table.fields.has(name) }
  }
}
