// A find in a table that its transaction has edited. Two caches spare it from going through all the
// edits: a shortlist has the committed rows that it may select, and a lookup has the edited ones.
part of transactions

// Each lookup is for one table, and some leading columns of an index.
type Lookups = Map<(Text, Columns), Lookup>

// True if nothing that the transaction keeps to speed up its finds is out of date.
pub spec fn Transaction.has_valid_caches(self, database: Database) -> Bool {
  @has_valid_lookups(database) and every table: Text { @has_valid_shortlists(database, table) }
}

// True if each lookup has every edited row under what it would have in this database.
spec fn Transaction.has_valid_lookups(self, database: Database) -> Bool {
  every (name, columns), lookup in @lookups {
    database.tables.get(name) is some(table)
      and @writes.get(name) is some(edits)
      and lookup.covers(table, columns, edits)
  }
}

spec fn Transaction.preserves_valid_caches(self, was: Transaction, database: Database) -> Bool {
  if database.is_sound() and database.upholds_uniqueness() and was.has_valid_caches(database) {
    @has_valid_caches(database)
  }
}

// Returns the keys of all the rows that a find may select from an edited table, and perhaps others.
fn Transaction.find_candidates(
  edit self,
  database: Database,
  table_name: Text,
  name: Text,
  leading: Values,
) -> List<Int> {
  spec query = Query.by_index(name, leading)
  spec was_valid = (old self).has_valid_caches(database) and database.permits_version(old @version)
  claim identical(@writes, old @writes)
  claim if was_valid { succeeds == (old self).may_ask(database, table_name, query) }
  claim if was_valid and succeeds { @has_current_read(database, table_name, query) }
  claim if was_valid and database.is_sound() and database.upholds_uniqueness() {
    @has_valid_caches(database)
      and if succeeds {
        every key: Int {
          if @sight(database, table_name).selects(query, key) { result.has(key) }
        }
      }
  }

  unedited = @unedited_keys(database, table_name, :by_index(name, leading))
  table = database.tables[table_name]
  columns = table.indexes[name].columns
  searched = columns.leading(leading)
  spec sight = @sight(database, table_name)
  prove if database.upholds_uniqueness() {
    table.are_indexable(columns) and table.are_indexable(searched)
  }

  prove every key: Int {
    if table.is_sound()
        and table.are_indexable(columns)
        and sight.edits?.get(key) is some(change)
        and sight.starts_with(key, columns, leading) {
      table.values_after(:current, key, change, searched) == leading
    }
  } by {
    edit_starts_alike(sight, key, columns, searched, leading)
  }

  unedited + @keys_edited_to(database, table_name, searched, leading)
}

// An edited row that starts with some values is filed under them.
proof fn edit_starts_alike(
  sight: Sight,
  key: Int,
  columns: Columns,
  searched: Columns,
  leading: Values,
) {
  require sight.table.are_indexable(columns) and leading.rest.size <= columns.rest.size
  require searched.first == columns.first and searched.rest == columns.rest[..leading.rest.size]
  claim if sight.edits?.get(key) is some(change)
      and sight.starts_with(key, columns, leading)
      and sight.table.is_sound() {
    sight.table.values_after(:current, key, change, searched) == leading
  }
}

// Returns the keys of the rows that this transaction has edited, and leaves with these values.
fn Transaction.keys_edited_to(
  edit self,
  database: Database,
  table_name: Text,
  columns: Columns,
  values: Values,
) -> List<Int> {
  claim identical(@writes, old @writes) and identical(@reads, old @reads)
  claim if (old self).has_valid_caches(database)
      and database.tables.get(table_name) is some(table)
      and table.rows.is_valid()
      and table.are_indexable(columns) {
    @has_valid_caches(database) and every key: Int {
      if @edit_of(table_name, key) is some(change) {
        result.has(key) == (table.values_after(:current, key, change, columns) == values)
      }
    }
  }

  searched = (table_name, columns)
  if not @lookups.has(searched) {
    @lookups[searched] = Lookup(database.tables[table_name], columns, @writes[table_name])
  }

  @lookups[searched].keys_with(values)
}

// Files a row afresh in each of its table's lookups, now that the transaction has this edit for it.
fn refile_row(edit lookups: Lookups, database: Database, table: Str, key: Int, change: Edit) {
  claim every (searched, columns), lookup in lookups {
    (old lookups).get((searched, columns)) is some(was)
      and if searched == table {
        lookup.has_moved_only(was, key)
          and if database.is_sound() { lookup.has(database.tables[table], columns, key, change) }
      } else {
        identical(lookup, was)
      }
  }

  for at in 0..lookups.size {
    invariant lookups.size == (old lookups).size
    invariant every i in 0..lookups.size { identical(lookups.key_at(i), (old lookups).key_at(i)) }
    invariant every i in 0..lookups.size {
      lookup = lookups.value_at(i)
      if i < at and lookups.key_at(i).0 == table {
        lookup.has_moved_only((old lookups).value_at(i), key)
          and if database.is_sound() {
            lookup.has(database.tables[table], lookups.key_at(i).1, key, change)
          }
      } else {
        identical(lookup, (old lookups).value_at(i))
      }
    }

    (searched, columns) = lookups.key_at(at)
    if searched == table {
      lookups.value_at(at).record(database.tables[table], columns, key, change)
    }
  }
}

// Brings the caches up to date with a change that the database has just had. An update leaves other
// columns as they're stored, so someone else's commit can alter what an edited row will have.
pub fn Transaction.notice(edit self, database: Database, change: Change) {
  claim if database.is_sound() and (old self).has_valid_caches_but_for(database, change) {
    @has_valid_caches(database)
  }

  claim identical(@writes, old @writes)

  @shortlists.retain((table, _) => not change.touches(table))
  match change {
    :commit(_, writes) => @notice_commit(database, writes)

    // A column may be leaving. A transaction can't read after two versions, so it rebuilds once.
    _ if change.is_publish() => @lookups.clear()
    else => {}
  }
}

fn Transaction.notice_commit(edit self, database: Database, writes: Writes) {
  claim if database.is_sound() and (old self).has_valid_lookups_but_for(database, writes) {
    @has_valid_lookups(database)
  }

  spec was_valid = database.is_sound() and @has_valid_lookups_but_for(database, writes)
  for at in 0..@lookups.size {
    invariant if was_valid {
      every i in 0..at {
        (name, searched) = @lookups.key_at(i)
        database.tables.get(name) is some(stored)
          and @writes.get(name) is some(edits)
          and @lookups.value_at(i).covers(stored, searched, edits)
      }
    }

    (table, columns) = @lookups.key_at(at)
    written = writes.get(table) else continue
    @lookups.value_at(at).refile(database.tables[table], columns, @writes[table], written)
  }
}

// True if the caches will be valid once the transaction has noticed the database's last change.
pub spec fn Transaction.has_valid_caches_but_for(self, database: Database, change: Change) -> Bool {
  (every table: Text {
    change.touches(table) or @has_valid_shortlists(database, table)
  })
    and match change {
      :commit(_, writes) => @has_valid_lookups_but_for(database, writes)
      _ if change.is_publish() => true
      else => @has_valid_lookups(database)
    }
}

// True if the lookups are valid, apart from the rows that someone else has written.
spec fn Transaction.has_valid_lookups_but_for(self, database: Database, writes: Writes) -> Bool {
  every (name, columns), lookup in @lookups {
    database.tables.get(name) is some(table)
      and @writes.get(name) is some(edits)
      and if writes.get(name) is some(written) {
        lookup.covers_but_for(table, columns, edits, written)
      } else {
        lookup.covers(table, columns, edits)
      }
  }
}

// A change spoils the caches only in the ways that `notice` looks for.
pub proof fn nothing_goes_unnoticed(
  transaction: Transaction,
  was: Database,
  now: Database,
  change: Change,
) {
  require was.is_sound()
    and now.is_sound()
    and transaction.has_valid_caches(was)
    and now.results_from(was, change)
  claim transaction.has_valid_caches_but_for(now, change)

  match change {
    :commit(version, writes) => {
      prove every (name, columns), lookup in transaction.lookups {
        if writes.has(name) {
          lookup.covers_but_for(now.tables[name], columns, transaction.writes[name], writes[name])
        }
      } by {
        lookup.outlasts_commit(
          was.tables[name],
          now.tables[name],
          columns,
          transaction.writes[name],
          was.view_of(version),
          writes[name],
        )
      }
    }
    _ if change.is_publish() => {}
    else => {
      prove every name, table in was.tables {
        now.tables[name].preserves_readable_fields_of(table)
      } by {
        only_a_version_hides_a_field(was, now, change, name)
      }

      prove every (name, columns), lookup in transaction.lookups {
        lookup.covers(now.tables[name], columns, transaction.writes[name])
      } by {
        lookup.outlasts_step(was.tables[name], now.tables[name], columns, transaction.writes[name])
      }
    }
  }
}
