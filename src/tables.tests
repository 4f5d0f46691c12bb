import ./samples { by_name, cell, just, named, plan, users_adding_index }

fn Table.entries(self) -> List<(Text, Int)> {
  @indexes["by_name"].entries.keys().map(((values, key)) => (values.first, key))
}

test "a delete-only server adds no entry, but removes the one that a newer server wrote" {
  var users = copy users_adding_index(2).tables["users"]
  users.write(:previous, 3, :put(named("Cy")))
  users.write(:current, 4, :put(named("Di")))
  expect users.entries() == [("Di", 4)]

  users.write(:previous, 4, each(Edit.delete, Edit.update(named("Dee"))))
  expect users.entries().is_empty()
}

test "a backfill covers rows that change ahead of it and behind it" {
  var users = copy users_adding_index(3).tables["users"]
  users.sweep(by_name, 1)
  expect users.entries() == [("Ann", 1)]

  users.write(:previous, 0, :put(named("Bob")))
  users.write(:previous, 1, :update(named("Amy")))
  users.advance(users.highest_key())
  expect users.indexes["by_name"].rollout.stage == :backfill

  users.sweep(by_name, 1)
  users.advance(users.highest_key())
  expect users.indexes["by_name"].rollout.stage == :public
  expect users.entries() == [("Amy", 1), ("Bob", 0), ("Bob", 2)]
  expect users.indexes["by_name"].keys_starting_with(just("Bob")) == [0, 2]
}

test "a purge empties an index before the index is removed" {
  var users = copy users_adding_index(3).tables["users"]
  users.sweep(by_name, 9)
  users.reverse(by_name)
  users.advance(users.highest_key())
  users.advance(users.highest_key())
  users.sweep(by_name, 9)
  expect users.entries().is_empty()

  users.advance(users.highest_key())
  expect users.indexes.is_empty()
}

test "a null has no entry" {
  var users = copy users_adding_index(3).tables["users"]
  users.sweep(by_name, 9)
  users.write(:current, 1, :update(cell("name", none)))
  expect users.entries() == [("Bob", 2)]
}

// Returns a table with one row, and a field that has been through this many versions.
fn users_with_plan(versions: Int) -> Table {
  var users = Table { columns: ["name"] }
  users.write(:current, 1, :put(named("Ann")))
  users.fields["plan"] = Field { default: "free" }
  for _ in 0..versions { users.advance(users.highest_key()) }
  users
}

fn Table.plans(self) -> List<Text?> { @rows.values().map(row => copy row.get("plan")) }

test "a write-only server fills in a field that it can't read, and a delete-only one removes it" {
  var users = users_with_plan(2)
  users.write(:current, 2, :put(named("Bob")))
  expect users.plans() == [none, "free"]
  expect not users.shows(:current, "plan")

  users.write(:previous, 2, :update(named("Rob")))
  expect users.plans() == [none, none]
}

test "a lagging server keeps the value that a newer one gave a field" {
  var users = users_with_plan(3)
  users.sweep(plan, 9)
  users.advance(users.highest_key())
  expect users.plans() == ["free"]
  expect users.shows(:current, "plan") and not users.shows(:previous, "plan")

  users.write(:current, 1, :update(cell("plan", "gold")))
  users.write(:previous, 1, :update(named("Amy")))
  expect users.plans() == ["gold"]
}

test "a purge takes a field out of the rows" {
  var users = users_with_plan(3)
  users.sweep(plan, 9)
  users.reverse(plan)
  users.advance(users.highest_key())
  users.advance(users.highest_key())
  users.sweep(plan, 9)
  users.advance(users.highest_key())
  expect users.plans() == [none]
  expect users.elements().is_empty()
}
