// Values that the tests of several modules start from.
import ./columns { Columns, Values }
import ./databases { Change, Database, Writes }
import ./rows { Cells, Edit }
import ./tables { Element }

pub const by_name = Element { kind: :index, name: "by_name" }
pub const plan = Element { kind: :field, name: "plan" }

pub const unique_names = Change.add_index("users", "by_name", on("name"), true)

pub fn cell(column: Str, value: Text?) -> Cells { Map.of_pairs([(Text(column), copy value)]) }

pub fn named(name: Str) -> Cells { cell("name", Text(name)) }

pub fn on(column: Str) -> Columns { Columns { first: column } }

pub fn just(value: Str) -> Values { Values { first: value } }

// Returns a commit of edits to the table of users.
pub fn commit_at(version: Int, edits: [(Int, Edit)]) -> Change {
  :commit(version, Map.of_pairs([("users", Map.of_pairs(copy edits))]))
}

// Returns a commit of edits, each of which names its table.
pub fn commit_to(version: Int, edits: [(Text, Int, Edit)]) -> Change {
  var writes = Writes()
  for (table, key, change) in edits { writes.get_or_insert(table, Map())[key] = change }
  :commit(version, writes)
}

// Returns a database at version 1 whose table of users has Ann at key 1 and Bob at key 2.
pub fn two_users() -> Database {
  var database = Database.new()
  database.apply(:create_table("users", ["name"]))
  database.apply(commit_at(1, [(1, :put(named("Ann"))), (2, :put(named("Bob")))]))
  database
}

// Returns `two_users` with a second table, of pets, which has Rex at key 1.
pub fn users_and_pets() -> Database {
  var database = two_users()
  database.apply(:create_table("pets", ["name"]))
  database.apply(commit_to(1, [("pets", 1, :put(named("Rex")))]))
  database
}

// Takes an element that has just been added all the way to public, which makes four versions.
pub fn roll_out(edit database: Database, element: Element) {
  for _ in 0..3 { database.apply(:publish_bounded) }
  database.apply(:sweep("users", element, 100))
  database.apply(:publish_bounded)
}

// Returns `two_users` with an index by name, which has been through this many versions and no
// sweep.
pub fn users_adding_index(versions: Int, is_unique: Bool = false) -> Database {
  var database = two_users()
  database.apply(:add_index("users", "by_name", on("name"), is_unique))
  for _ in 0..versions { database.apply(:publish_bounded) }
  database
}

// Returns `two_users` at version 5, which is the first that reads its index by name.
pub fn indexed_users(is_unique: Bool = false) -> Database {
  var database = users_adding_index(0, is_unique)
  roll_out(edit database, by_name)
  database
}

// Returns a database at version 5, with these users from key 1 on, and a public index on tenant and
// email.
pub fn tenant_users(users: [Cells], is_unique: Bool = false) -> Database {
  var database = Database.new()
  database.apply(:create_table("users", ["tenant", "email"]))
  for at, cells in users { database.apply(commit_at(1, [(at + 1, :put(cells))])) }
  columns = Columns { first: "tenant", rest: ["email"] }
  database.apply(:add_index("users", "by_name", columns, is_unique))
  roll_out(edit database, by_name)
  database
}

// Returns the key and the name of each row in a table.
pub fn names_in(database: Database, table: Str) -> List<(Int, Text)> {
  database.tables[table].rows.iter().map((key, row) => (key, row["name"]))
}

// Does what the engine does in a tick, one row at a time.
pub fn step(edit database: Database) {
  for each in database.elements() {
    if each.rollout.needs_sweep() { database.apply(:sweep(each.table, each.element, 1)) }
  }

  database.apply(:publish_bounded)
}
