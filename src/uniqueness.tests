// A unique index refuses a commit that makes a duplicate, and its backfill reverses it for one that
// was there already. What a duplicate means for `keep` is in keeps.tests.
import ./samples {
  cell, commit_at, commit_to, indexed_users, just, named, on, roll_out, two_users, unique_names,
  users_adding_index, users_and_pets, names_in, by_name, plan,
}
import ./transcripts { check_transcript }

test "a unique index refuses a second row with a value, but lets two rows swap theirs" {
  var database = indexed_users(is_unique: true)

  expect database.apply(commit_at(5, [(3, :put(named("Ann")))])) fails Refusal.duplicate(
    "by_name",
    just("Ann"),
  )
  expect database.apply(commit_at(4, [
    (3, :put(named("Cy"))),
    (4, :put(named("Cy"))),
  ])) fails Refusal.duplicate("by_name", just("Cy"))
  database.apply(commit_at(5, [(1, :update(named("Bob"))), (2, :update(named("Ann")))]))
  database.apply(commit_at(5, [(3, :put(named("Ann"))), (2, :delete)]))
}

test "a duplicate that a delete-only server slipped in reverses a unique index" {
  var database = users_adding_index(2, is_unique: true)
  database.apply(commit_at(3, [(3, :put(named("Cy")))]))
  database.apply(commit_at(2, [(4, :put(named("Cy")))]))

  database.apply(:publish_bounded)
  database.apply(:sweep("users", by_name, 4))
  database.apply(:publish_bounded)
  expect database.tables["users"].indexes["by_name"].rollout.stage == :delete_only
}

test "a value that only an older row has is accepted, and the backfill then reverses the index" {
  var database = users_adding_index(2, is_unique: true)
  database.apply(commit_at(3, [(each(0, 3), :put(named("Bob")))]))

  database.apply(:publish_bounded)
  batch = each(1, 3)
  for _ in 0..3 by batch { database.apply(:sweep("users", by_name, batch)) }
  database.apply(:publish_bounded)
  expect database.tables["users"].indexes["by_name"].rollout.stage == :delete_only
}

test "a backfill protects the values that it has filled in, and not yet the others" {
  var database = users_adding_index(2, is_unique: true)
  database.apply(:publish_bounded)
  database.apply(:sweep("users", by_name, 1))

  version = each(3, 4)
  expect database.apply(commit_at(version, [(0, :put(named("Ann")))])) fails Refusal.duplicate(
    "by_name",
    just("Ann"),
  )
  database.apply(commit_at(version, [(0, :put(named("Bob")))]))
}

test "a write-only index refuses the value of a row that was written before, or in the same commit" {
  var database = users_adding_index(2, is_unique: true)
  database.apply(commit_at(3, [(3, :put(named("Cy")))]))
  expect database.apply(commit_at(3, [(4, :put(named("Cy")))])) fails Refusal.duplicate(
    "by_name",
    just("Cy"),
  )

  change = commit_at(3, [(1, :update(named("Ann"))), (4, :put(named("Ann")))])
  expect database.apply(change) fails Refusal.duplicate("by_name", just("Ann"))
}

test "a row may keep a duplicate value until the backfill finds it" {
  var database = users_adding_index(2, is_unique: true)
  database.apply(commit_at(3, [(3, :put(named("Ann")))]))
  database.apply(commit_at(3, [(1, :update(named("Ann")))]))
  expect database.tables["users"].indexes["by_name"].keys_starting_with(just("Ann")) == [1, 3]
}

test "a unique index refuses a duplicate in a commit that writes two tables" {
  var database = users_and_pets()
  database.apply(unique_names)
  roll_out(edit database, by_name)

  var edits: List<(Text, Int, Edit)> = [("users", 3, :put(named("Ann")))]
  edits.insert(each(0, 1), ("pets", 1, :delete))
  expect database.apply(commit_to(5, edits)) fails Refusal.duplicate("by_name", just("Ann"))
  expect names_in(database, "pets") == [(1, "Rex")]
}

test "a unique index on an added field refuses a duplicate, even one that the default makes" {
  var database = two_users()
  database.apply(:add_field("users", "plan", "free"))
  roll_out(edit database, plan)
  database.apply(commit_at(5, [(1, :update(cell("plan", "gold")))]))
  database.apply(:add_index("users", "by_plan", on("plan"), true))
  roll_out(edit database, Element { kind: :index, name: "by_plan" })

  expect database.apply(commit_at(9, [(2, :update(cell("plan", "gold")))])) fails Refusal.duplicate(
    "by_plan",
    just("gold"),
  )
  expect database.apply(commit_at(9, [(3, :put(named("Cy")))])) fails Refusal.duplicate(
    "by_plan",
    just("free"),
  )
}

test "the engine reverses a unique index when its backfill finds a duplicate" {
  check_transcript("""
    > create table users name
    created table users
    > start a
    a: started at version 1
    > a: insert users 1 name=Ann
    a: ok
    > a: insert users 2 name=Bob
    a: ok
    > a: insert users 3 name=Ann
    a: ok
    > tick 1000000000
    > want unique index users.by_name on name
    plan for index users.by_name: delete-only, write-only, backfill, public
    > settle
    tick 1000000001: version 2: index users.by_name is delete-only
    tick 1000000002: version 3: index users.by_name is write-only
    tick 1000000003: version 4: index users.by_name is backfill
    tick 1000000004: backfill of index users.by_name: 2 rows
    tick 1000000005: backfill of index users.by_name: 1 row
    tick 1000000005: reversing index users.by_name: rows 1 and 3 both have "Ann"
    tick 1000000005: version 5: index users.by_name is delete-only
    tick 1000000006: version 6: index users.by_name is purge
    tick 1000000007: purge of index users.by_name: 2 rows
    tick 1000000008: purge of index users.by_name: 1 row, done
    tick 1000000008: version 7: index users.by_name is absent
    > audit
    audit: clean
    """)
}

test "a reversal names the first two duplicates in the order of a dump" {
  check_transcript(
    """
      > create table t x y
      created table t
      > start a
      a: started at version 1
      > a: insert t 1 x=ab y=a
      a: ok
      > a: insert t 2 x=ab y=a
      a: ok
      > a: insert t 3 x=a
      a: ok
      > a: insert t 4 x=a
      a: ok
      > a: insert t 5 x=a y=z
      a: ok
      > a: insert t 6 x=a y=z
      a: ok
      > want unique index t.i on x y
      plan for index t.i: delete-only, write-only, backfill, public
      > tick 12
      tick 1: version 2: index t.i is delete-only
      tick 2: waiting for a until tick 10
      tick 10: version 3: index t.i is write-only
      tick 11: version 4: index t.i is backfill
      tick 12: backfill of index t.i: 6 rows
      tick 12: reversing index t.i: rows 5 and 6 both have "a" "z"
      tick 12: version 5: index t.i is delete-only
      """,
    batch: 6,
  )
}
