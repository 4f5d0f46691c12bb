// What `is_sound` and `upholds_uniqueness` mean to a user, in terms of the stored records alone.
// Both are true of a new database, and `Database.apply` preserves them.
import ./columns { Columns, Values, values_in }
import ./databases { Change, Database }
import ./rollout { View }
import ./rows { Row }

// True if the row has these values in these columns, null for null and text for text.
spec fn has_values(row: Row, columns: Columns, values: Values) -> Bool {
  row.get(columns.first) == values.first
    and columns.rest.size == values.rest.size
    and every at, value in values.rest {
      if value.is_set {
        row.get(columns.rest[at]) == value.text
      } else {
        not row.has(columns.rest[at])
      }
    }
}

proof fn has_its_values(row: Row, columns: Columns) {
  claim (values_in(row, columns) is not none) == row.has(columns.first)
  claim if values_in(row, columns) is some(values) { has_values(row, columns, values) }
}

// True if the rows agree in each of these columns, and none of those is null.
spec fn are_duplicates(row: Row, other: Row, columns: Columns) -> Bool {
  every column: Text {
    if columns.has(column) { row.has(column) and row.get(column) == other.get(column) }
  }
}

// Those are exactly the rows that an index takes for duplicates.
proof fn index_sees_same_duplicates(row: Row, other: Row, columns: Columns) {
  claim are_duplicates(row, other, columns)
    == (values_in(row, columns) is some(values)
      and not values.has_null()
      and values_in(other, columns) == values)

  prove columns.has(columns.first) and every column in columns.rest { columns.has(column) }
}

// No index entry outlives its row, or any value that the row had.
pub proof fn no_entry_is_orphaned(database: Database, table_name: Text, key: Int, values: Values) {
  require database.is_sound()
  claim if database.tables.get(table_name) is some(table) {
    every _, index in table.indexes {
      if index.entries.has((values, key)) {
        table.rows.get(key) is some(row) and has_values(row, index.columns, values)
      }
    }
  }

  if database.tables.get(table_name) is some(table) and table.rows.get(key) is some(row) {
    prove every _, index in table.indexes {
      if index.entries.has((values, key)) { has_values(row, index.columns, values) }
    } by {
      has_its_values(row, index.columns)
    }
  }
}

// If either version can read an index, both write it, and it has an entry for every row whose
// first column isn't null.
pub proof fn a_readable_index_is_complete(
  database: Database,
  table_name: Text,
  view: View,
  key: Int,
) {
  require database.is_sound()
  claim if database.tables.get(table_name) is some(table) {
    every _, index in table.indexes {
      if index.rollout.stage_in(view) is :public {
        index.rollout.stage.writes
          and index.rollout.previous_stage.writes
          and if table.rows.get(key) is some(row) and row.has(index.columns.first) {
            any values: Values {
              index.entries.has((values, key)) and has_values(row, index.columns, values)
            }
          }
      }
    }
  }

  if database.tables.get(table_name) is some(table) and table.rows.get(key) is some(row) {
    prove every _, index in table.indexes {
      if index.rollout.stage_in(view) is :public and row.has(index.columns.first) {
        values_in(row, index.columns) is some(values)
          and index.entries.has((values, key))
          and has_values(row, index.columns, values)
      }
    } by {
      has_its_values(row, index.columns)
    }
  }
}

// If either version can read a unique index, any two rows differ, or have a null, in one of its
// columns.
pub proof fn a_readable_unique_index_has_no_duplicates(
  database: Database,
  table_name: Text,
  view: View,
  key: Int,
  other: Int,
) {
  require database.upholds_uniqueness() and key != other
  claim if database.tables.get(table_name) is some(table) {
    every _, index in table.indexes {
      if index.is_unique
          and index.rollout.stage_in(view) is :public
          and table.rows.get(key) is some(row)
          and table.rows.get(other) is some(other_row) {
        not are_duplicates(row, other_row, index.columns)
      }
    }
  }

  if database.tables.get(table_name) is some(table)
      and table.rows.get(key) is some(row)
      and table.rows.get(other) is some(other_row) {
    prove every _, index in table.indexes {
      if index.is_unique and index.rollout.stage_in(view) is :public {
        not are_duplicates(row, other_row, index.columns)
      }
    } by {
      index_sees_same_duplicates(row, other_row, index.columns)
    }
  }
}

// If either version can read a required field, both write it, and every row has it.
pub proof fn a_readable_field_is_complete(
  database: Database,
  table_name: Text,
  view: View,
  key: Int,
) {
  require database.is_sound()
  claim if database.tables.get(table_name) is some(table) {
    every name, field in table.fields {
      if table.shows(view, name) {
        field.rollout.stage.writes
          and field.rollout.previous_stage.writes
          and if table.rows.get(key) is some(row) { row.has(name) }
      }
    }
  }
}

// While either version can read a field, as one can for as long as a field that was public can be
// kept, only an edit that sets its value, or replaces or deletes its row, takes that value away.
pub proof fn a_field_that_can_be_kept_has_its_values(
  was: Database,
  now: Database,
  change: Change,
  table_name: Text,
  name: Text,
  key: Int,
) {
  require was.is_sound() and now.results_from(was, change)
  require was.tables.get(table_name)?.fields.get(name) is some(field)
    and (field.rollout.stage is :public or field.rollout.previous_stage is :public)
  require if change is :commit(_, writes) and writes.get(table_name)?.get(key) is some(made) {
    made is :update(cells) and not cells.has(name)
  }

  claim now.tables[table_name].value(key, name) == was.tables[table_name].value(key, name)
}

// Once a field has left the schema, no row has a value for it.
pub proof fn a_removed_field_leaves_nothing(
  database: Database,
  table_name: Text,
  name: Text,
  key: Int,
) {
  require database.is_sound()
  claim if database.tables.get(table_name) is some(table) and table.rows.get(key) is some(row) {
    if row.has(name) { table.columns.has(name) or table.fields.has(name) }
  }
}
