import ./samples {
  by_name, cell, commit_at, commit_to, named, names_in, on, plan, roll_out, step, two_users,
  unique_names, users_and_pets,
}

test "a transaction commits from one version behind, but not from two" {
  var database = two_users()
  database.apply(:publish_bounded)
  database.apply(commit_at(1, [(1, :delete)]))

  database.apply(:publish_bounded)
  expect database.apply(commit_at(1, [(2, :delete)])) fails Refusal.too_far_behind(1, 3)
  expect database.tables["users"].rows.keys() == [2]
}

test "one bad edit refuses the whole commit" {
  var database = two_users()
  change = commit_at(1, [(1, :delete), (3, :put(cell("age", "9")))])
  expect database.apply(change) fails Refusal.no_column("age")
  expect database.tables["users"].rows.keys() == [1, 2]
}

test "a commit writes every table that it names" {
  var database = users_and_pets()
  database.apply(commit_to(1, [
    ("users", 1, :delete),
    ("users", 3, :put(named("Cy"))),
    ("pets", 1, :update(named("Max"))),
    ("pets", 2, :put(named("Tom"))),
  ]))
  expect names_in(database, "users") == [(2, "Bob"), (3, "Cy")]
  expect names_in(database, "pets") == [(1, "Max"), (2, "Tom")]
}

test "a bad edit to a later table leaves the earlier one alone" {
  var database = users_and_pets()
  change = commit_to(1, [("users", 1, :delete), ("pets", 1, :update(cell("age", "9")))])
  expect database.apply(change) fails Refusal.no_column("age")
  expect names_in(database, "users") == [(1, "Ann"), (2, "Bob")]
}

test "a field can be set only by a version that reads it, and never to null" {
  var database = two_users()
  database.apply(:add_field("users", "plan", "free"))
  roll_out(edit database, plan)

  upgrade = Edit.update(cell("plan", "gold"))
  expect database.apply(commit_at(4, [(1, upgrade)])) fails Refusal.no_column("plan")
  database.apply(commit_at(5, [(1, upgrade)]))
  expect database.apply(commit_at(5, [(1, :update(cell("plan", none)))])) fails Refusal.required(
    "plan"
  )
}

test "a field is indexed only while it's public, and outlasts its index" {
  var database = two_users()
  index_plan = Change.add_index("users", "by_name", on("plan"), false)
  database.apply(:add_field("users", "plan", "free"))
  expect database.apply(index_plan) fails Refusal.no_column("plan")

  roll_out(edit database, plan)
  database.apply(index_plan)
  expect database.apply(:drop("users", plan)) fails Refusal.field_is_indexed("plan", "by_name")

  database.apply(:drop("users", by_name))
  database.apply(:publish_bounded)
  database.apply(:drop("users", plan))
  expect database.apply(index_plan) fails Refusal.being_removed("plan")
}

test "names are checked" {
  var database = two_users()
  expect database.apply(:create_table("users", [])) fails Refusal.name_taken("users")
  expect database.apply(:create_table("pets", ["a", "a"])) fails Refusal.name_taken("a")
  expect database.apply(:add_field("users", "name", "")) fails Refusal.name_taken("name")
  expect database.apply(:add_field("pets", "age", "")) fails Refusal.no_table("pets")
  expect database.apply(:drop("users", by_name)) fails Refusal.no_index("by_name")
}

test "a name that's in use can't be given to a new table or index, however that differs" {
  var database = Database.new()
  database.apply(:create_table("users", ["name", "city"]))
  database.apply(:add_index("users", "by_name", on("name"), false))
  expect database.apply(:create_table("users", ["age"])) fails Refusal.name_taken("users")

  by_city = Change.add_index("users", "by_name", on("city"), false)
  expect database.apply(by_city) fails Refusal.name_taken("by_name")
}

test "a column may have two indexes, and one may have its name" {
  var database = two_users()
  database.apply(:add_index("users", "by_name", on("name"), false))
  database.apply(:add_index("users", "name", on("name"), true))
  database.apply(:drop("users", Element { kind: :index, name: "name" }))
  expect database.tables["users"].indexes.keys() == ["by_name"]
}

test "dropping a field leaves an index of the same name alone" {
  var database = two_users()
  database.apply(:add_field("users", "plan", "free"))
  database.apply(:add_index("users", "plan", on("name"), false))
  database.apply(:drop("users", plan))
  expect database.elements().map(each => each.element) == [Element { kind: :index, name: "plan" }]
}

test "an index and a field that are dropped at any stage leave nothing behind" {
  var database = users_and_pets()
  database.apply(unique_names)
  database.apply(:add_field("users", "plan", "free"))
  for _ in 0..each(0..=6) { step(edit database) }
  database.apply(commit_at(database.version - each(0, 1), [(0, :put(named("Cy")))]))

  database.apply(:drop("users", by_name))
  database.apply(:drop("users", plan))
  for _ in 0..6 { step(edit database) }
  expect database.elements().is_empty()
  expect database.tables["users"].rows.values().map(row => row.keys())
    == [["name"], ["name"], ["name"]]
}

test "each of an index's columns is checked in order, and kept from being dropped" {
  var database = two_users()
  database.apply(:add_field("users", "plan", "free"))
  roll_out(edit database, plan)
  unknown =
    Change.add_index("users", "i", Columns { first: "name", rest: ["plan", "x", "y"] }, false)
  expect database.apply(unknown) fails Refusal.no_column("x")

  database.apply(:add_index("users", "by_name", Columns { first: "name", rest: ["plan"] }, false))
  expect database.apply(:drop("users", plan)) fails Refusal.field_is_indexed("plan", "by_name")

  database.apply(:drop("users", by_name))
  database.apply(:drop("users", plan))
  expect database.apply(unknown) fails Refusal.being_removed("plan")
}
