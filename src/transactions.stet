// A transaction keeps the schema version that it began with, and holds its edits until it commits.
// It takes no locks. Instead it commits only if everything that it read still reads the same.
import ./answers { answer_among, committed_answer }
import ./columns { Columns, Values }
import ./databases { Change, Database, Writes, check_edit, only_a_version_hides_a_field }
import ./lookups { Lookup }
import ./queries { Answer, Query, Sight, is_answer, keys_of }
import ./refusals { Refusal }
import ./rows { Cells, Edit }

// An edited row that starts with some values is filed under them.
proof fn edit_starts_alike(
  sight: Sight,
  key: Int,
  columns: Columns,
  searched: Columns,
  leading: Values,
) {
  require sight.table.are_indexable(columns) and leading.rest.size <= columns.rest.size
  require searched.first == columns.first and searched.rest == columns.rest[..leading.rest.size]
  claim if sight.edits?.get(key) is some(change)
      and sight.starts_with(key, columns, leading)
      and sight.table.is_sound() {
    sight.table.values_after(:current, key, change, searched) == leading
  }
}

// The keys of the committed rows that a find has read, less some that the transaction has edited.
// It's `conflict` if those rows no longer read the same, so that the find has to be refused.
type Shortlist = keys(List<Int>) | conflict

pub type Transaction {
  pub readonly version: Int,
  writes: Writes = Map(),

  // What each query found in the committed rows.
  reads: Map<(Text, Query), Answer> = Map(),

  // One for each table and leading columns that a find has searched since the table was edited.
  lookups: Map<(Text, Columns), Lookup> = Map(),

  // One for each find that has met an edited row or a conflict since a change last touched its
  // table.
  shortlists: Map<Text, Map<Query, Shortlist>> = Map(),
}
  // A transaction keeps its version, and never forgets or revises what it has read.
  claim every method {
    @version == old @version and every asked, answer in old @reads {
      @reads.has(asked) and identical(@reads[asked], answer)
    }
  }

// True if nothing that the transaction keeps to speed up its finds is out of date.
pub spec fn Transaction.has_valid_caches(self, database: Database) -> Bool {
  @has_valid_lookups(database) and every table: Text { @has_valid_shortlists(database, table) }
}

// True if each of the table's shortlists is what reading this database would show.
spec fn Transaction.has_valid_shortlists(self, database: Database, table: Text) -> Bool {
  every query: Query {
    if @shortlists.get(table)?.get(query) is some(shortlist) {
      database.permits_version(@version)
        and database.tables.get(table) is some(stored)
        and query.is_readable(stored, database.view_of(@version))
        and @reads.has((table, query))
        and (shortlist is :keys(_)) == @has_current_read(database, table, query)
        and if shortlist is :keys(keys) { @lists_unedited(database, table, query, keys) }
    }
  }
}

// True if each committed row that the query selects has one of these keys, or has been edited.
spec fn Transaction.lists_unedited(
  self,
  database: Database,
  table: Text,
  query: Query,
  keys: [Int],
) -> Bool {
  every key: Int {
    if database.tables.get(table) is some(stored)
        and stored.is_sound()
        and Sight { table: stored, view: database.view_of(@version) }.selects(query, key) {
      keys.has(key) or @edit_of(table, key) is not none
    }
  }
}

// True if each lookup has every edited row under what it would have in this database.
spec fn Transaction.has_valid_lookups(self, database: Database) -> Bool {
  every (name, columns), lookup in @lookups {
    database.tables.get(name) is some(table)
      and @writes.get(name) is some(edits)
      and lookup.covers(table, columns, edits)
  }
}

spec fn Transaction.preserves_valid_caches(self, was: Transaction, database: Database) -> Bool {
  if database.is_sound() and database.upholds_uniqueness() and was.has_valid_caches(database) {
    @has_valid_caches(database)
  }
}

// True if the lookups are valid, apart from the rows that someone else has written.
spec fn Transaction.has_valid_lookups_but_for(self, database: Database, writes: Writes) -> Bool {
  every (name, columns), lookup in @lookups {
    database.tables.get(name) is some(table)
      and @writes.get(name) is some(edits)
      and if writes.get(name) is some(written) {
        lookup.covers_but_for(table, columns, edits, written)
      } else {
        lookup.covers(table, columns, edits)
      }
  }
}

// True if the caches will be valid once the transaction has noticed the database's last change.
pub spec fn Transaction.has_valid_caches_but_for(self, database: Database, change: Change) -> Bool {
  (every table: Text {
    change.touches(table) or @has_valid_shortlists(database, table)
  })
    and match change {
      :commit(_, writes) => @has_valid_lookups_but_for(database, writes)
      :publish_bounded | :publish_unbounded => true
      else => @has_valid_lookups(database)
    }
}

// A change spoils the caches only in the ways that `notice` looks for.
pub proof fn nothing_goes_unnoticed(
  transaction: Transaction,
  was: Database,
  now: Database,
  change: Change,
) {
  require was.is_sound()
    and now.is_sound()
    and transaction.has_valid_caches(was)
    and now.results_from(was, change)
  claim transaction.has_valid_caches_but_for(now, change)

  match change {
    :commit(version, writes) => {
      prove every (name, columns), lookup in transaction.lookups {
        if writes.has(name) {
          lookup.covers_but_for(now.tables[name], columns, transaction.writes[name], writes[name])
        }
      } by {
        lookup.outlasts_commit(
          was.tables[name],
          now.tables[name],
          columns,
          transaction.writes[name],
          was.view_of(version),
          writes[name],
        )
      }
    }
    :publish_bounded | :publish_unbounded => {}
    else => {
      prove every name, table in was.tables {
        now.tables[name].preserves_readable_fields_of(table)
      } by {
        only_a_version_hides_a_field(was, now, change, name)
      }

      prove every (name, columns), lookup in transaction.lookups {
        lookup.covers(now.tables[name], columns, transaction.writes[name])
      } by {
        lookup.outlasts_step(was.tables[name], now.tables[name], columns, transaction.writes[name])
      }
    }
  }
}

// True if the transaction has a record of this query, and would get the same answer now.
spec fn Transaction.has_current_read(
  self,
  database: Database,
  table_name: Text,
  query: Query,
) -> Bool {
  @reads.get((table_name, query)) is some(answer)
    and database.tables.get(table_name) is some(table)
    and committed_answer(table, database.view_of(@version), query) returns now
    and now == answer
}

pub fn Transaction.new(version: Int) -> Transaction {
  claim every database: Database { result.has_valid_caches(database) }

  Transaction { version }
}

spec fn Transaction.sight(self, database: Database, table: Text) -> Sight {
  Sight {
    table: database.tables[table],
    view: database.view_of(@version),
    edits: @writes.get(table),
  }
}

// True if there's no reason to refuse a query.
spec fn Transaction.may_ask(self, database: Database, table_name: Text, query: Query) -> Bool {
  database.permits_version(@version)
    and database.tables.get(table_name) is some(table)
    and query.is_readable(table, database.view_of(@version))
    and if @reads.has((table_name, query)) { @has_current_read(database, table_name, query) }
}

// True if there's no reason to refuse an edit. An insert needs a free key, and the others a row.
spec fn Transaction.accepts(self, database: Database, table: Text, key: Int, change: Edit) -> Bool {
  if not @may_ask(database, table, :by_key(key)) { return false }
  sight = @sight(database, table)
  sight.has_row(key) == (change is not :put(_))
    and sight.table.allows(sight.view, change)
    and not sight.table.clears_field(change)
}

// The edit that the transaction holds for a row, if any.
spec fn Transaction.edit_of(self, table: Text, key: Int) -> Edit? {
  (try @writes.get(table)).get(key)
}

// True if this transaction is the earlier one with this edit after its others.
spec fn Transaction.has_added(self, was: Transaction, table: Text, key: Int, change: Edit) -> Bool {
  @edit_of(table, key) is some(held)
    and (if was.edit_of(table, key) is some(earlier) {
      held.is_both(earlier, change)
    } else {
      identical(held, change)
    })
    and every name: Text, other: Int {
      (name == table and other == key) or identical(@edit_of(name, other), was.edit_of(name, other))
    }
}

// Answers a query from the committed rows and this transaction's own edits.
pub fn Transaction.select(edit self, database: Database, table_name: Str, query: Query) -> Answer {
  spec is_up_to_date = query is not :by_index(_, _) or (old self).has_valid_caches(database)
  claim if is_up_to_date {
    succeeds == (old self).may_ask(database, Text(table_name), query)
  }

  claim if is_up_to_date and succeeds { @has_current_read(database, Text(table_name), query) }
  claim identical(@writes, old @writes)
  claim @preserves_valid_caches(old self, database)
  claim if is_up_to_date and succeeds and database.is_sound() and database.upholds_uniqueness() {
    is_answer(result, @sight(database, Text(table_name)), query)
  }

  view = database.view_at(@version)
  table = database.table(table_name)
  if not @writes.has(table_name) { return @read(database, table_name, query) }
  keys = match query {
    :by_key(key) => keys_of(@read(database, table_name, query)) + [key]
    :by_index(name, leading) => {
      unedited = @unedited_keys(database, table_name, query)
      columns = table.indexes[name].columns
      searched = columns.leading(leading)
      spec sight = @sight(database, Text(table_name))
      prove if database.upholds_uniqueness() {
        table.are_indexable(columns) and table.are_indexable(searched)
      }

      prove every key: Int {
        if table.is_sound()
            and table.are_indexable(columns)
            and sight.edits?.get(key) is some(change)
            and sight.starts_with(key, columns, leading) {
          table.values_after(:current, key, change, searched) == leading
        }
      } by {
        edit_starts_alike(sight, key, columns, searched, leading)
      }

      unedited + @keys_edited_to(database, table_name, searched, leading)
    }
    :all => keys_of(@read(database, table_name, query)) + @writes[table_name].keys()
  }

  answer_among(keys, table, view, query, @writes[table_name])
}

// Answers a query from the committed rows, unless they gave it another answer before.
fn Transaction.read(edit self, database: Database, table: Str, query: Query) -> Answer {
  claim succeeds == (old self).may_ask(database, Text(table), query)
  claim if succeeds { @has_current_read(database, Text(table), query) }
  claim if succeeds and database.is_sound() {
    is_answer(
      result,
      Sight { table: database.tables[table], view: database.view_of(@version) },
      query,
    )
  }

  claim identical(self, Transaction { ..old self, reads: @reads })
  claim if (old self).has_valid_caches(database) { @has_valid_caches(database) }

  committed = committed_answer(database.table(table), database.view_at(@version), query)
  if @reads.get_or_insert((Text(table), copy query), committed) != committed {
    fail Refusal.conflict
  }

  committed
}

// Returns the keys of the rows that `read` would return, less those that this transaction has
// edited. Until a change touches the table, a repeat meets no key that was left out before.
fn Transaction.unedited_keys(
  edit self,
  database: Database,
  table: Text,
  query: Query,
) -> List<Int> {
  claim identical(@writes, old @writes)
  spec was_valid = (old self).has_valid_caches(database) and database.permits_version(old @version)
  claim if was_valid { @has_valid_caches(database) }
  claim if was_valid { succeeds == (old self).may_ask(database, table, query) }
  claim if was_valid and succeeds { @has_current_read(database, table, query) }
  claim if was_valid and succeeds { @lists_unedited(database, table, query, result) }

  shortlist: Shortlist = @shortlists.get(table)?.get(query)
    else (Shortlist.keys(keys_of(@read(database, table, query))) catch :conflict { :conflict })
  :keys(keys) = shortlist else {
    @shortlists.get_or_insert(table, Map())[query] = :conflict
    fail Refusal.conflict
  }

  prove if was_valid {
    @has_valid_caches(database) and @lists_unedited(database, table, query, keys)
  }

  unedited = keys.filter(key => not @writes[table].has(key))
  prove every key in keys { unedited.has(key) or @edit_of(table, key) is not none }
  prove if was_valid { @lists_unedited(database, table, query, unedited) }

  // A find that has lost no key needs no shortlist, since reading again costs only its answer.
  if unedited.size < keys.size {
    @shortlists.get_or_insert(table, Map())[query] = :keys(unedited)
  }

  unedited
}

// Returns the keys of the rows that this transaction has edited, and leaves with these values.
fn Transaction.keys_edited_to(
  edit self,
  database: Database,
  table_name: Text,
  columns: Columns,
  values: Values,
) -> List<Int> {
  claim identical(@writes, old @writes) and identical(@reads, old @reads)
  claim if (old self).has_valid_caches(database)
      and database.tables.get(table_name) is some(table)
      and table.rows.is_valid()
      and table.are_indexable(columns) {
    @has_valid_caches(database) and every key: Int {
      if @edit_of(table_name, key) is some(change) {
        result.has(key) == (table.values_after(:current, key, change, columns) == values)
      }
    }
  }

  searched = (table_name, columns)
  if not @lookups.has(searched) {
    @lookups[searched] = Lookup(database.tables[table_name], columns, @writes[table_name])
  }

  @lookups[searched].keys_with(values)
}

// Brings the caches up to date with a change that the database has just had. An update leaves other
// columns as they're stored, so someone else's commit can alter what an edited row will have.
pub fn Transaction.notice(edit self, database: Database, change: Change) {
  claim if database.is_sound() and (old self).has_valid_caches_but_for(database, change) {
    @has_valid_caches(database)
  }

  claim identical(@writes, old @writes)

  @shortlists.retain((table, _) => not change.touches(table))
  match change {
    :commit(_, writes) => @notice_commit(database, writes)

    // A column may be leaving. A transaction can't read after two versions, so it rebuilds once.
    :publish_bounded | :publish_unbounded => @lookups.clear()
    else => {}
  }
}

fn Transaction.notice_commit(edit self, database: Database, writes: Writes) {
  claim if database.is_sound() and (old self).has_valid_lookups_but_for(database, writes) {
    @has_valid_lookups(database)
  }

  spec was_valid = database.is_sound() and @has_valid_lookups_but_for(database, writes)
  for at in 0..@lookups.size {
    invariant if was_valid {
      every i in 0..at {
        (name, searched) = @lookups.key_at(i)
        database.tables.get(name) is some(stored)
          and @writes.get(name) is some(edits)
          and @lookups.value_at(i).covers(stored, searched, edits)
      }
    }

    (table, columns) = @lookups.key_at(at)
    written = writes.get(table) else continue
    @lookups.value_at(at).refile(database.tables[table], columns, @writes[table], written)
  }
}

pub fn Transaction.insert(edit self, database: Database, table: Str, key: Int, cells: Cells) {
  claim if database.is_sound() and database.upholds_uniqueness() {
    succeeds == (old self).accepts(database, Text(table), key, :put(cells))
  }

  claim if succeeds { @has_added(old self, Text(table), key, :put(cells)) }
  claim if fails { identical(@writes, old @writes) }
  claim @preserves_valid_caches(old self, database)
  claim if succeeds { @has_current_read(database, Text(table), :by_key(key)) }

  if @has_row(database, table, key) { fail Refusal.row_exists(key) }
  @add_edit(database, table, key, :put(cells))
}

pub fn Transaction.update(edit self, database: Database, table: Str, key: Int, cells: Cells) {
  claim if database.is_sound() and database.upholds_uniqueness() {
    succeeds == (old self).accepts(database, Text(table), key, :update(cells))
  }

  claim if succeeds { @has_added(old self, Text(table), key, :update(cells)) }
  claim if fails { identical(@writes, old @writes) }
  claim @preserves_valid_caches(old self, database)
  claim if succeeds { @has_current_read(database, Text(table), :by_key(key)) }

  if not @has_row(database, table, key) { fail Refusal.no_row(key) }
  @add_edit(database, table, key, :update(cells))
}

pub fn Transaction.delete(edit self, database: Database, table: Str, key: Int) {
  claim if database.is_sound() and database.upholds_uniqueness() {
    succeeds == (old self).accepts(database, Text(table), key, :delete)
  }

  claim if succeeds { @has_added(old self, Text(table), key, :delete) }
  claim if fails { identical(@writes, old @writes) }
  claim @preserves_valid_caches(old self, database)
  claim if succeeds { @has_current_read(database, Text(table), :by_key(key)) }

  if not @has_row(database, table, key) { fail Refusal.no_row(key) }
  @add_edit(database, table, key, :delete)
}

// Returns the change to apply at once, or none if the transaction only read.
pub fn Transaction.finish(take self, database: Database) -> Change? {
  // It's refused exactly if it's too far behind, or if anything that it read, from any table, would
  // read differently now.
  claim succeeds
    == (database.permits_version(old @version) and every (table, query), _ in old @reads {
      (old self).has_current_read(database, table, query)
    })

  // It hands over all of its edits, under the version that it began with.
  claim if succeeds {
    match result {
      none => (old @writes).is_empty()
      some(change) => identical(change, Change.commit(old @version, old @writes))
    }
  }

  view = database.view_at(@version)
  for (table, query), answer in @reads {
    if committed_answer(database.table(table), view, query) != answer { fail Refusal.conflict }
  }

  if @writes.is_empty() { none } else { :commit(@version, take @writes) }
}

fn Transaction.has_row(edit self, database: Database, table: Str, key: Int) -> Bool {
  claim succeeds == (old self).may_ask(database, Text(table), :by_key(key))
  claim if succeeds { @has_current_read(database, Text(table), :by_key(key)) }
  claim identical(@writes, old @writes)
  claim @preserves_valid_caches(old self, database)
  claim if succeeds and database.is_sound() and database.upholds_uniqueness() {
    result == @sight(database, Text(table)).has_row(key)
  }

  not @select(database, table, :by_key(key)).is_empty()
}

fn Transaction.add_edit(edit self, database: Database, table: Str, key: Int, change: Edit) {
  claim if succeeds { @has_added(old self, Text(table), key, change) }
  claim if fails { identical(@writes, old @writes) }
  claim @preserves_valid_caches(old self, database)

  check_edit(database.table(table), database.view_at(@version), change)
  edit edits = @writes.get_or_insert(table, Map())
  combined = if edits.get(key) is some(earlier) { earlier.followed_by(change) } else { change }
  for at in 0..@lookups.size {
    invariant @lookups.size == old @lookups.size
    invariant every i in 0..@lookups.size {
      identical(@lookups.key_at(i), (old @lookups).key_at(i))
    }

    invariant every i in 0..@lookups.size {
      lookup = @lookups.value_at(i)
      if i < at and @lookups.key_at(i).0 == table {
        lookup.has_moved_only((old @lookups).value_at(i), key)
          and if database.is_sound() {
            lookup.has(database.tables[table], @lookups.key_at(i).1, key, combined)
          }
      } else {
        identical(lookup, (old @lookups).value_at(i))
      }
    }

    (searched, columns) = @lookups.key_at(at)
    if searched == table {
      @lookups.value_at(at).record(database.tables[table], columns, key, combined)
    }
  }

  prove every (searched, columns), lookup in @lookups {
    (old @lookups).get((searched, columns)) is some(was)
      and if searched == table {
        lookup.has_moved_only(was, key)
          and if database.is_sound() { lookup.has(database.tables[table], columns, key, combined) }
      } else {
        identical(lookup, was)
      }
  }

  edits[key] = combined
}
