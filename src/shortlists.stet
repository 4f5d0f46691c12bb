// Remembers which committed rows a find still has to look at, so that repeating it doesn't go
// through those that its transaction has edited.
part of transactions

// The keys of the committed rows that a find has read, less some that the transaction has edited.
// It's `conflict` if those rows no longer read the same, so that the find has to be refused.
type Shortlist = keys(List<Int>) | conflict

// True if each of the table's shortlists is what reading this database would show.
spec fn Transaction.has_valid_shortlists(self, database: Database, table: Text) -> Bool {
  every query: Query {
    if @shortlists.get(table)?.get(query) is some(shortlist) {
      database.permits_version(@version)
        and database.tables.get(table) is some(stored)
        and query.is_readable(stored, database.view_of(@version))
        and @reads.has((table, query))
        and (shortlist is :keys(_)) == @has_current_read(database, table, query)
        and if shortlist is :keys(keys) { @lists_unedited(database, table, query, keys) }
    }
  }
}

// True if each committed row that the query selects has one of these keys, or has been edited.
spec fn Transaction.lists_unedited(
  self,
  database: Database,
  table: Text,
  query: Query,
  keys: [Int],
) -> Bool {
  every key: Int {
    if database.tables.get(table) is some(stored)
        and stored.is_sound()
        and Sight { table: stored, view: database.view_of(@version) }.selects(query, key) {
      keys.has(key) or @edit_of(table, key) is not none
    }
  }
}

// Returns the keys of the rows that `read` would return, less those that this transaction has
// edited. Until a change touches the table, a repeat meets no key that was left out before.
fn Transaction.unedited_keys(
  edit self,
  database: Database,
  table: Text,
  query: Query,
) -> List<Int> {
  claim identical(@writes, old @writes)
  spec was_valid = (old self).has_valid_caches(database) and database.permits_version(old @version)
  claim if was_valid { @has_valid_caches(database) }
  claim if was_valid { succeeds == (old self).may_ask(database, table, query) }
  claim if was_valid and succeeds { @has_current_read(database, table, query) }
  claim if was_valid and succeeds { @lists_unedited(database, table, query, result) }

  shortlist: Shortlist = @shortlists.get(table)?.get(query)
    else (Shortlist.keys(keys_of(@read(database, table, query))) catch :conflict { :conflict })
  :keys(keys) = shortlist else {
    @shortlists.get_or_insert(table, Map())[query] = :conflict
    fail Refusal.conflict
  }

  prove if was_valid {
    @has_valid_caches(database) and @lists_unedited(database, table, query, keys)
  }

  unedited = keys.filter(key => not @writes[table].has(key))
  prove every key in keys { unedited.has(key) or @edit_of(table, key) is not none }
  prove if was_valid { @lists_unedited(database, table, query, unedited) }

  // A find that has lost no key needs no shortlist, since reading again costs only its answer.
  if unedited.size < keys.size {
    @shortlists.get_or_insert(table, Map())[query] = :keys(unedited)
  }

  unedited
}
