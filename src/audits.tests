import ./samples {
  by_name, cell, just, named, on, plan, roll_out, tenant_users, two_users, users_adding_index,
}

// Returns a copy of a healthy table, to damage.
fn finished_users() -> Table {
  var database = two_users()
  database.apply(:add_field("users", "plan", "free"))
  roll_out(edit database, plan)
  database.apply(:add_index("users", "by_name", on("name"), true))
  roll_out(edit database, by_name)
  database.tables["users"]
}

fn messages(table: Table) -> List<Text> { audit(table).map(finding => finding.message()) }

expect audit(finished_users()).is_empty()

test "an entry whose row is gone is orphaned" {
  var users = finished_users()
  _ = users.rows.remove(1)
  expect messages(users) == [`by_name has an orphaned entry "Ann" -> 1`]
}

test "a row that changed behind its index has an orphaned entry and a missing one" {
  var users = finished_users()
  _ = users.rows.put(1, Map.of_pairs([("name", "Amy"), ("plan", "free")]))
  expect messages(users)
    == [`by_name has an orphaned entry "Ann" -> 1`, `by_name is missing the entry "Amy" -> 1`]
}

test "a row needs each public field, and can't have an unknown one" {
  var users = finished_users()
  _ = users.rows.put(2, Map.of_pairs([("name", "Bob"), ("age", "9")]))
  expect messages(users)
    == ["row 2 has an orphaned value for age", "row 2 is missing a value for plan"]
}

test "a readable unique index can't have a value twice" {
  var users = finished_users()
  users.write(:current, 3, :put(named("Ann")))
  expect messages(users) == [`by_name has a duplicate entry "Ann" -> 3`]
}

test "every row that's a duplicate of an earlier one is reported, in the order of the entries" {
  var users = finished_users()
  for (key, name) in [(0, "Bob"), (3, "Ann"), (4, "Ann"), (5, "Amy")] {
    users.write(:current, key, :put(named(name)))
  }

  expect messages(users) == [
    `by_name has a duplicate entry "Ann" -> 3`,
    `by_name has a duplicate entry "Ann" -> 4`,
    `by_name has a duplicate entry "Bob" -> 2`,
  ]
}

test "a backfill doesn't answer for the rows that it has yet to reach" {
  var users = copy users_adding_index(3).tables["users"]
  users.sweep(by_name, 1)
  expect audit(users).is_empty()

  users.indexes["by_name"].entries.clear()
  expect audit(users) == [:missing_entry("by_name", 1, just("Ann"))]
}

test "a row above the last key needs its entry in a backfill, and can't have one in a purge" {
  var users = copy users_adding_index(3).tables["users"]
  _ = users.rows.put(3, Map.of_pairs([("name", "Cy")]))
  expect audit(users) == [:missing_entry("by_name", 3, just("Cy"))]

  users.reverse(by_name)
  for _ in 0..2 { users.advance(users.highest_key()) }
  users.write(:current, 4, :put(named("Di")))
  _ = users.indexes["by_name"].entries.put((just("Di"), 4), ())
  expect audit(users) == [:orphaned_entry("by_name", 4, just("Di"))]
}

test "what an element has before anyone may write it is orphaned" {
  var users = finished_users()
  users.indexes["by_name"] = Index {
    columns: on("name"),
    entries: users.indexes["by_name"].entries,
  }

  users.fields["plan"] = Field { default: "free" }
  expect audit(users) == [
    :orphaned_value("plan", 1),
    :orphaned_value("plan", 2),
    :orphaned_entry("by_name", 1, just("Ann")),
    :orphaned_entry("by_name", 2, just("Bob")),
  ]
}

test "a duplicate is found in an index that only one of the two versions can read" {
  var users = finished_users()
  users.write(:current, 3, :put(named("Ann")))
  users.reverse(by_name)
  users.advance(users.highest_key())
  expect audit(users) == [:duplicate_entry("by_name", 3, just("Ann"))]

  users.advance(users.highest_key())
  expect audit(users).is_empty()
}

// Returns a table with a public unique index on two columns, and two rows of acme with no email.
fn acme_users() -> Table {
  acme = cell("tenant", "acme")
  tenant_users([acme, acme], is_unique: true).tables["users"]
}

test "an entry that's wrong only in a later column is found" {
  var users = acme_users()
  _ = users.rows.put(1, Map.of_pairs([("tenant", "acme"), ("email", "")]))
  expect messages(users) == [
    `by_name has an orphaned entry "acme" null -> 1`,
    `by_name is missing the entry "acme" "" -> 1`,
  ]
}

test "entries that agree in every column are duplicates, unless they have a null" {
  var users = acme_users()
  expect audit(users).is_empty()

  for key in 1..=2 { users.write(:current, key, :update(cell("email", "null"))) }
  expect messages(users) == [`by_name has a duplicate entry "acme" "null" -> 2`]
}
