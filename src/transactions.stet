// A transaction keeps the schema version that it began with, and holds its edits until it commits.
// It takes no locks. Instead it commits only if everything that it read still reads the same.
part finds, shortlists

import ./answers { answer_among, committed_answer }
import ./columns { Columns, Values }
import ./databases { Change, Database, Writes, check_edit, only_a_version_hides_a_field }
import ./lookups { Lookup }
import ./queries { Answer, Query, Sight, is_answer, keys_of }
import ./refusals { Refusal }
import ./rows { Cells, Edit }

pub type Transaction {
  pub readonly version: Int,
  writes: Writes = Map(),

  // What each query found in the committed rows.
  reads: Map<(Text, Query), Answer> = Map(),

  // The rest are caches, which finds.stet explains. There's a lookup for each table and leading
  // columns that a find has searched since the table was edited.
  lookups: Lookups = Map(),

  // There's a shortlist for each find that has met an edited row or a conflict since a change last
  // touched its table.
  shortlists: Map<Text, Map<Query, Shortlist>> = Map(),
}
  // A transaction keeps its version, and never forgets or revises what it has read.
  claim every method {
    @version == old @version and every asked, answer in old @reads {
      @reads.has(asked) and identical(@reads[asked], answer)
    }
  }

pub fn Transaction.new(version: Int) -> Transaction {
  claim every database: Database { result.has_valid_caches(database) }

  Transaction { version }
}

// Answers a query from the committed rows and this transaction's own edits.
pub fn Transaction.select(edit self, database: Database, table_name: Str, query: Query) -> Answer {
  spec is_up_to_date = query is not :by_index(_, _) or (old self).has_valid_caches(database)
  claim if is_up_to_date {
    succeeds == (old self).may_ask(database, Text(table_name), query)
  }

  claim if is_up_to_date and succeeds { @has_current_read(database, Text(table_name), query) }
  claim identical(@writes, old @writes)
  claim @preserves_valid_caches(old self, database)
  claim if is_up_to_date and succeeds and database.is_sound() and database.upholds_uniqueness() {
    is_answer(result, @sight(database, Text(table_name)), query)
  }

  view = database.view_at(@version)
  table = database.table(table_name)
  if not @writes.has(table_name) { return @read(database, table_name, query) }
  keys = match query {
    :by_key(key) => keys_of(@read(database, table_name, query)) + [key]
    :by_index(name, leading) => @find_candidates(database, table_name, name, leading)
    :all => keys_of(@read(database, table_name, query)) + @writes[table_name].keys()
  }

  answer_among(keys, table, view, query, @writes[table_name])
}

// Answers a query from the committed rows, unless they gave it another answer before.
fn Transaction.read(edit self, database: Database, table: Str, query: Query) -> Answer {
  claim succeeds == (old self).may_ask(database, Text(table), query)
  claim if succeeds { @has_current_read(database, Text(table), query) }
  claim if succeeds and database.is_sound() {
    is_answer(
      result,
      Sight { table: database.tables[table], view: database.view_of(@version) },
      query,
    )
  }

  claim identical(self, Transaction { ..old self, reads: @reads })
  claim if (old self).has_valid_caches(database) { @has_valid_caches(database) }

  committed = committed_answer(database.table(table), database.view_at(@version), query)
  if @reads.get_or_insert((Text(table), copy query), committed) != committed {
    fail Refusal.conflict
  }

  committed
}

pub fn Transaction.insert(edit self, database: Database, table: Str, key: Int, cells: Cells) {
  claim if database.is_sound() and database.upholds_uniqueness() {
    succeeds == (old self).accepts(database, Text(table), key, :put(cells))
  }

  claim if succeeds { @has_added(old self, Text(table), key, :put(cells)) }
  claim if fails { identical(@writes, old @writes) }
  claim @preserves_valid_caches(old self, database)
  claim if succeeds { @has_current_read(database, Text(table), :by_key(key)) }

  if @has_row(database, table, key) { fail Refusal.row_exists(key) }
  @add_edit(database, table, key, :put(cells))
}

pub fn Transaction.update(edit self, database: Database, table: Str, key: Int, cells: Cells) {
  claim if database.is_sound() and database.upholds_uniqueness() {
    succeeds == (old self).accepts(database, Text(table), key, :update(cells))
  }

  claim if succeeds { @has_added(old self, Text(table), key, :update(cells)) }
  claim if fails { identical(@writes, old @writes) }
  claim @preserves_valid_caches(old self, database)
  claim if succeeds { @has_current_read(database, Text(table), :by_key(key)) }

  if not @has_row(database, table, key) { fail Refusal.no_row(key) }
  @add_edit(database, table, key, :update(cells))
}

pub fn Transaction.delete(edit self, database: Database, table: Str, key: Int) {
  claim if database.is_sound() and database.upholds_uniqueness() {
    succeeds == (old self).accepts(database, Text(table), key, :delete)
  }

  claim if succeeds { @has_added(old self, Text(table), key, :delete) }
  claim if fails { identical(@writes, old @writes) }
  claim @preserves_valid_caches(old self, database)
  claim if succeeds { @has_current_read(database, Text(table), :by_key(key)) }

  if not @has_row(database, table, key) { fail Refusal.no_row(key) }
  @add_edit(database, table, key, :delete)
}

// Returns the change to apply at once, or none if the transaction only read.
pub fn Transaction.finish(take self, database: Database) -> Change? {
  // It's refused exactly if it's too far behind, or if anything that it read, from any table, would
  // read differently now.
  claim succeeds
    == (database.permits_version(old @version) and every (table, query), _ in old @reads {
      (old self).has_current_read(database, table, query)
    })

  // It hands over all of its edits, under the version that it began with.
  claim if succeeds {
    match result {
      none => (old @writes).is_empty()
      some(change) => identical(change, Change.commit(old @version, old @writes))
    }
  }

  view = database.view_at(@version)
  for (table, query), answer in @reads {
    if committed_answer(database.table(table), view, query) != answer { fail Refusal.conflict }
  }

  if @writes.is_empty() { none } else { :commit(@version, take @writes) }
}

fn Transaction.has_row(edit self, database: Database, table: Str, key: Int) -> Bool {
  claim succeeds == (old self).may_ask(database, Text(table), :by_key(key))
  claim if succeeds { @has_current_read(database, Text(table), :by_key(key)) }
  claim identical(@writes, old @writes)
  claim @preserves_valid_caches(old self, database)
  claim if succeeds and database.is_sound() and database.upholds_uniqueness() {
    result == @sight(database, Text(table)).has_row(key)
  }

  not @select(database, table, :by_key(key)).is_empty()
}

fn Transaction.add_edit(edit self, database: Database, table: Str, key: Int, change: Edit) {
  claim if succeeds { @has_added(old self, Text(table), key, change) }
  claim if fails { identical(@writes, old @writes) }
  claim @preserves_valid_caches(old self, database)

  check_edit(database.table(table), database.view_at(@version), change)
  edit edits = @writes.get_or_insert(table, Map())
  combined = if edits.get(key) is some(earlier) { earlier.followed_by(change) } else { change }
  refile_row(edit @lookups, database, table, key, combined)
  edits[key] = combined
}

spec fn Transaction.sight(self, database: Database, table: Text) -> Sight {
  Sight {
    table: database.tables[table],
    view: database.view_of(@version),
    edits: @writes.get(table),
  }
}

// True if there's no reason to refuse a query.
spec fn Transaction.may_ask(self, database: Database, table_name: Text, query: Query) -> Bool {
  database.permits_version(@version)
    and database.tables.get(table_name) is some(table)
    and query.is_readable(table, database.view_of(@version))
    and if @reads.has((table_name, query)) { @has_current_read(database, table_name, query) }
}

// True if the transaction has a record of this query, and would get the same answer now.
spec fn Transaction.has_current_read(
  self,
  database: Database,
  table_name: Text,
  query: Query,
) -> Bool {
  @reads.get((table_name, query)) is some(answer)
    and database.tables.get(table_name) is some(table)
    and committed_answer(table, database.view_of(@version), query) returns now
    and now == answer
}

// True if there's no reason to refuse an edit. An insert needs a free key, and the others a row.
spec fn Transaction.accepts(self, database: Database, table: Text, key: Int, change: Edit) -> Bool {
  if not @may_ask(database, table, :by_key(key)) { return false }
  sight = @sight(database, table)
  sight.has_row(key) == (change is not :put(_))
    and sight.table.allows(sight.view, change)
    and not sight.table.clears_field(change)
}

// The edit that the transaction holds for a row, if any.
spec fn Transaction.edit_of(self, table: Text, key: Int) -> Edit? {
  (try @writes.get(table)).get(key)
}

// True if this transaction is the earlier one with this edit after its others.
spec fn Transaction.has_added(self, was: Transaction, table: Text, key: Int, change: Edit) -> Bool {
  @edit_of(table, key) is some(held)
    and (if was.edit_of(table, key) is some(earlier) {
      held.is_both(earlier, change)
    } else {
      identical(held, change)
    })
    and every name: Text, other: Int {
      (name == table and other == key) or identical(@edit_of(name, other), was.edit_of(name, other))
    }
}
