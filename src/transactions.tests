import server/scenarios
import ./main { with_empty_folder }
import ./samples {
  cell, commit_at, commit_to, indexed_users, just, named, plan, two_users, users_and_pets,
}
import ./transcripts { check_run }

fn commit(edit database: Database, take transaction: Transaction) {
  if transaction.finish(database) is some(change) { database.apply(change) }
}

fn Transaction.keys(edit self, database: Database, query: Query) -> List<Int> {
  @select(database, "users", query).map(((key, _)) => key)
}

test "a transaction sees its own edits, and others see them once it commits" {
  var database = indexed_users(), writer = Transaction(5)
  writer.insert(database, "users", 0, named("Cy"))
  writer.update(database, "users", 0, named("Bob"))
  writer.delete(database, "users", 1)
  expect writer.keys(database, :by_index("by_name", just("Bob"))) == [0, 2]
  expect writer.keys(database, :all) == [0, 2]

  var before = Transaction(5), after = Transaction(5)
  expect before.keys(database, :all) == [1, 2]
  commit(edit database, writer)
  expect after.keys(database, :by_index("by_name", just("Bob"))) == [0, 2]
}

test "of two transactions that write one row, the second to commit is refused" {
  var database = two_users(), first = Transaction(1), second = Transaction(1)
  first.update(database, "users", 1, named("Amy"))
  second.delete(database, "users", 1)
  commit(edit database, first)
  expect commit(edit database, second) fails Refusal.conflict
}

test "a row that joins a query's answer is a conflict" {
  var database = indexed_users(), reader = Transaction(5)
  query = each(Query.by_key(3), Query.by_index("by_name", just("Cy")), Query.all)
  _ = reader.keys(database, query)
  database.apply(commit_at(5, [(3, :put(named("Cy")))]))
  expect reader.keys(database, query) fails Refusal.conflict
  expect commit(edit database, reader) fails Refusal.conflict
}

test "of two transactions that each read the table that the other writes, the second is refused" {
  var database = users_and_pets(), first = Transaction(1), second = Transaction(1)
  query = each(Query.by_key(1), Query.all)
  _ = first.select(database, "users", query)
  _ = second.select(database, "pets", query)
  first.delete(database, "pets", 1)
  second.delete(database, "users", 1)
  commit(edit database, first)
  expect commit(edit database, second) fails Refusal.conflict
}

test "a change to a row or a table that a transaction didn't read is no conflict" {
  var database = users_and_pets(), writer = Transaction(1)
  writer.update(database, "users", 1, named("Amy"))
  database.apply(commit_to(1, [("users", 2, :delete), ("pets", 1, :delete)]))
  commit(edit database, writer)
  expect database.tables["users"].rows.get(1) == Map.of_pairs([("name", "Amy")])
}

test "a backfill isn't a conflict, and the field stays hidden from the open transaction" {
  var database = two_users(), writer = Transaction(3)
  database.apply(:add_field("users", "plan", "free"))
  for _ in 0..2 { database.apply(:publish_bounded) }
  writer.update(database, "users", 1, named("Amy"))
  database.apply(:publish_bounded)
  database.apply(:sweep("users", plan, 2))
  expect writer.select(database, "users", :by_key(2)) == [(2, Map.of_pairs([("name", "Bob")]))]
  expect writer.update(database, "users", 2, cell("plan", "gold")) fails Refusal.no_column("plan")

  commit(edit database, writer)
  expect database.tables["users"].rows.get(1) == Map.of_pairs([("name", "Amy"), ("plan", "free")])
}

test "a transaction that falls two versions behind can't read or commit" {
  var database = two_users(), reader = Transaction(1)
  for _ in 0..2 { database.apply(:publish_bounded) }
  expect reader.keys(database, :all) fails Refusal.too_far_behind(1, 3)
  expect commit(edit database, reader) fails Refusal.too_far_behind(1, 3)
}

test "a row's edits add up, and one that's inserted again starts afresh" {
  var database = Database.new(), writer = Transaction(1)
  database.apply(:create_table("users", ["name", "city"]))
  database.apply(commit_at(1, [(1, :put(cell("city", "Oslo"))), (2, :put(cell("city", "Rome")))]))
  writer.update(database, "users", 1, named("Ann"))
  writer.update(database, "users", 1, cell("city", none))
  writer.delete(database, "users", 2)
  writer.insert(database, "users", 2, named("Bob"))

  expected: Answer = [(1, Map.of_pairs([("name", "Ann")])), (2, Map.of_pairs([("name", "Bob")]))]
  expect writer.select(database, "users", :all) == expected
  commit(edit database, writer)
  var reader = Transaction(1)
  expect reader.select(database, "users", :all) == expected
}

test "of two commits that cross, a later run finds the first, and nothing of an open transaction"
    with scenarios {
  with_empty_folder(() => {
    check_run(
      "db",
      """
        > create table t x
        created table t
        > create table u x
        created table u
        > start a
        a: started at version 1
        > start b
        b: started at version 1
        > a: insert t 1 x=on
        a: ok
        > a: insert u 1 x=on
        a: ok
        > a: begin
        a: began at version 1
        > b: begin
        b: began at version 1
        > a: begin
        a: refused: a transaction is already open
        > a: get t 1
        a: t 1 x="on"
        > b: get u 1
        b: u 1 x="on"
        > a: update u 1 x=off
        a: ok
        > b: update t 1 x=off
        b: ok
        > a: commit
        a: committed
        > b: commit
        b: refused: another transaction changed what this one read
        > b: commit
        b: refused: no transaction is open
        > b: begin
        b: began at version 1
        > b: delete t 1
        b: ok
        > b: abort
        b: aborted
        > a: begin
        a: began at version 1
        > a: delete t 1
        a: ok
        > a: delete u 1
        a: ok
        """,
    )

    check_run(
      "db",
      """
        > start a
        a: started at version 1
        > a: scan t
        a: t 1 x="on"
        > a: scan u
        a: u 1 x="off"
        > status
        version 1, tick 0
        table t (x): 1 row
        table u (x): 1 row
        server a: version 1, lease ends at tick 10
        """,
    )
  })
}
