import ./samples {
  by_name, cell, commit_at, commit_to, indexed_users, just, named, names_in, unique_names, on, plan,
  roll_out, two_users, users_adding_index, users_and_pets,
}

test "a transaction commits from one version behind, but not from two" {
  var database = two_users()
  database.apply(:publish_bounded)
  database.apply(commit_at(1, [(1, :delete)]))

  database.apply(:publish_bounded)
  expect database.apply(commit_at(1, [(2, :delete)])) fails Refusal.too_far_behind(1, 3)
  expect database.tables["users"].rows.keys() == [2]
}

test "one bad edit refuses the whole commit" {
  var database = two_users()
  change = commit_at(1, [(1, :delete), (3, :put(cell("age", "9")))])
  expect database.apply(change) fails Refusal.no_column("age")
  expect database.tables["users"].rows.keys() == [1, 2]
}

test "a commit writes every table that it names" {
  var database = users_and_pets()
  database.apply(commit_to(1, [
    ("users", 1, :delete),
    ("users", 3, :put(named("Cy"))),
    ("pets", 1, :update(named("Max"))),
    ("pets", 2, :put(named("Tom"))),
  ]))
  expect names_in(database, "users") == [(2, "Bob"), (3, "Cy")]
  expect names_in(database, "pets") == [(1, "Max"), (2, "Tom")]
}

test "a bad edit to a later table leaves the earlier one alone" {
  var database = users_and_pets()
  change = commit_to(1, [("users", 1, :delete), ("pets", 1, :update(cell("age", "9")))])
  expect database.apply(change) fails Refusal.no_column("age")
  expect names_in(database, "users") == [(1, "Ann"), (2, "Bob")]
}

test "a field can be set only by a version that reads it, and never to null" {
  var database = two_users()
  database.apply(:add_field("users", "plan", "free"))
  roll_out(edit database, plan)

  upgrade = Edit.update(cell("plan", "gold"))
  expect database.apply(commit_at(4, [(1, upgrade)])) fails Refusal.no_column("plan")
  database.apply(commit_at(5, [(1, upgrade)]))
  expect database.apply(commit_at(5, [(1, :update(cell("plan", none)))])) fails Refusal.required(
    "plan"
  )
}

test "a field is indexed only while it's public, and outlasts its index" {
  var database = two_users()
  index_plan = Change.add_index("users", "by_name", on("plan"), false)
  database.apply(:add_field("users", "plan", "free"))
  expect database.apply(index_plan) fails Refusal.no_column("plan")

  roll_out(edit database, plan)
  database.apply(index_plan)
  expect database.apply(:drop("users", plan)) fails Refusal.field_is_indexed("plan", "by_name")

  database.apply(:drop("users", by_name))
  database.apply(:publish_bounded)
  database.apply(:drop("users", plan))
  expect database.apply(index_plan) fails Refusal.being_removed("plan")
}

test "names are checked" {
  var database = two_users()
  expect database.apply(:create_table("users", [])) fails Refusal.name_taken("users")
  expect database.apply(:create_table("pets", ["a", "a"])) fails Refusal.name_taken("a")
  expect database.apply(:add_field("users", "name", "")) fails Refusal.name_taken("name")
  expect database.apply(:add_field("pets", "age", "")) fails Refusal.no_table("pets")
  expect database.apply(:drop("users", by_name)) fails Refusal.no_index("by_name")
}

test "a name that's in use can't be given to a new table or index, however that differs" {
  var database = Database.new()
  database.apply(:create_table("users", ["name", "city"]))
  database.apply(:add_index("users", "by_name", on("name"), false))
  expect database.apply(:create_table("users", ["age"])) fails Refusal.name_taken("users")

  by_city = Change.add_index("users", "by_name", on("city"), false)
  expect database.apply(by_city) fails Refusal.name_taken("by_name")
}

test "a column may have two indexes, and one may have its name" {
  var database = two_users()
  database.apply(:add_index("users", "by_name", on("name"), false))
  database.apply(:add_index("users", "name", on("name"), true))
  database.apply(:drop("users", Element { kind: :index, name: "name" }))
  expect database.tables["users"].indexes.keys() == ["by_name"]
}

test "dropping a field leaves an index of the same name alone" {
  var database = two_users()
  database.apply(:add_field("users", "plan", "free"))
  database.apply(:add_index("users", "plan", on("name"), false))
  database.apply(:drop("users", plan))
  expect database.elements().map(each => each.element) == [Element { kind: :index, name: "plan" }]
}

// Does what the engine does in a tick, one row at a time.
fn Database.step(edit self) {
  for each in @elements() {
    if each.rollout.needs_sweep() { @apply(:sweep(each.table, each.element, 1)) }
  }

  @apply(:publish_bounded)
}

test "an index and a field that are dropped at any stage leave nothing behind" {
  var database = users_and_pets()
  database.apply(unique_names)
  database.apply(:add_field("users", "plan", "free"))
  for _ in 0..each(0..=6) { database.step() }
  database.apply(commit_at(database.version - each(0, 1), [(0, :put(named("Cy")))]))

  database.apply(:drop("users", by_name))
  database.apply(:drop("users", plan))
  for _ in 0..6 { database.step() }
  expect database.elements().is_empty()
  expect database.tables["users"].rows.values().map(row => row.keys())
    == [["name"], ["name"], ["name"]]
}

test "each of an index's columns is checked in order, and kept from being dropped" {
  var database = two_users()
  database.apply(:add_field("users", "plan", "free"))
  roll_out(edit database, plan)
  unknown =
    Change.add_index("users", "i", Columns { first: "name", rest: ["plan", "x", "y"] }, false)
  expect database.apply(unknown) fails Refusal.no_column("x")

  database.apply(:add_index("users", "by_name", Columns { first: "name", rest: ["plan"] }, false))
  expect database.apply(:drop("users", plan)) fails Refusal.field_is_indexed("plan", "by_name")

  database.apply(:drop("users", by_name))
  database.apply(:drop("users", plan))
  expect database.apply(unknown) fails Refusal.being_removed("plan")
}

test "keep undoes a drop, at any stage, and changes nothing else" {
  var database = users_and_pets()
  database.apply(unique_names)
  database.apply(:add_field("users", "plan", "free"))
  for _ in 0..each(1..=6) { database.step() }
  before = database

  element = each(by_name, plan)
  database.apply(:drop("users", element))
  database.apply(:keep("users", element))
  expect database.tables == before.tables and database.version == before.version
  expect database.apply(:keep("users", element)) fails Refusal.not_being_removed(element.name)
}

test "a kept field can't be indexed until it's public again" {
  var database = two_users()
  database.apply(:add_field("users", "plan", "free"))
  roll_out(edit database, plan)
  database.apply(:drop("users", plan))
  database.step()
  database.apply(:keep("users", plan))

  index_plan = Change.add_index("users", "by_plan", on("plan"), false)
  expect database.apply(index_plan) fails Refusal.no_column("plan")
  database.step()
  database.apply(index_plan)
}

// Returns a database at version 4, whose backfill has reversed its unique index at row 1. Rows 1
// and 2 are both Ann, as is any with these other keys. All have their entries, and the last key
// is 2.
fn reversed_at_first_row(other_keys: [Int]) -> Database {
  var database = two_users()
  database.apply(commit_at(1, [(2, :update(named("Ann")))]))
  database.apply(unique_names)
  for _ in 0..3 { database.apply(:publish_bounded) }
  for key in other_keys { database.apply(commit_at(4, [(key, :put(named("Ann")))])) }
  database.apply(commit_at(4, [(2, :update(named("Ann")))]))
  database.apply(:sweep("users", by_name, 1 + other_keys.count(key => key < 1)))
  database
}

fn Database.index_rollout(self) -> Rollout { @tables["users"].indexes["by_name"].rollout }

test "a reversed index can't be kept while its backfill would miss a duplicate" {
  other = each(0, 3)
  var database = reversed_at_first_row([other])
  expect database.apply(:keep("users", by_name)) fails Refusal.too_late_to_keep("by_name")
  database.apply(commit_at(4, [(2, :delete)]))
  expect database.apply(:keep("users", by_name)) fails Refusal.too_late_to_keep("by_name")

  mend = each(Edit.delete, Edit.update(named("Cy")), Edit.update(cell("name", none)))
  database.apply(commit_at(each(3, 4), [(each(1, other), mend)]))
  database.apply(:keep("users", by_name))
  database.step()
  expect database.index_rollout().stage == :public
}

test "a kept index is reversed again by a duplicate that's still ahead of its backfill" {
  var database = reversed_at_first_row([])
  database.apply(:keep("users", by_name))
  database.step()
  expect database.index_rollout().stage == :delete_only
}
