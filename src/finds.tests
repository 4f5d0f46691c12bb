// What a find returns. interleavings.tests also compares random finds with scans.
import ./samples {
  by_name, cell, commit_at, indexed_users, just, named, on, roll_out, tenant_users, two_users,
}
import ./transcripts { check_transcript }

test "a find returns the rows that have the value, whatever their keys" {
  var database = two_users(), reader = Transaction(5)
  keys = [Int.min_value(), -2, 0, Int.max_value()]
  database.apply(commit_at(1, keys.map(key => (key, :put(named("An"))))))
  database.apply(:add_index("users", "by_name", on("name"), false))
  roll_out(edit database, by_name)
  expect reader.keys(database, :by_index("by_name", just("An"))) == keys
  expect reader.keys(database, :by_index("by_name", just("Ann"))) == [1]
  expect reader.keys(database, :by_index("by_name", just("A"))).is_empty()
}

test "the version before an index is public can't read it" {
  var reader = Transaction(4)
  expect reader.keys(
    indexed_users(),
    :by_index("by_name", just("Ann")),
  ) fails Refusal.unreadable_index("by_name")
}

test "a find sees a row whose columns come from its own edit and from a later commit" {
  var database = tenant_users([Cells()]), writer = Transaction(5)
  cells = [cell("tenant", "acme"), cell("email", "ann")]
  login = Query.by_index("by_name", Values { first: "acme", rest: [columns.Nullable("ann")] })
  own = each(0, 1)
  writer.update(database, "users", 1, cells[own])
  expect writer.keys(database, login).is_empty()

  change = commit_at(each(4, 5), [(1, :update(cells[1 - own]))])
  database.apply(change)
  writer.notice(database, change)
  expect writer.keys(database, login) == [1]
  expect commit(edit database, writer) fails Refusal.conflict
}

test "a repeated find follows its own edits, until another commit changes its answer" {
  check_transcript("""
    > create table jobs state
    created table jobs
    > want index jobs.i on state
    plan for index jobs.i: delete-only, write-only, backfill, public
    > settle
    tick 1: version 2: index jobs.i is delete-only
    tick 2: version 3: index jobs.i is write-only
    tick 3: version 4: index jobs.i is backfill
    tick 4: backfill of index jobs.i: 0 rows, done
    tick 4: version 5: index jobs.i is public
    > start s
    s: started at version 5
    > start o
    o: started at version 5
    > s: insert jobs 1 state=todo
    s: ok
    > s: insert jobs 2 state=todo
    s: ok
    > s: begin
    s: began at version 5
    > s: update jobs 1 state=done
    s: ok
    > s: delete jobs 2
    s: ok
    > s: find jobs.i todo
    s: no rows
    > s: insert jobs 3 state=todo
    s: ok
    > s: find jobs.i todo
    s: jobs 3 state="todo"
    > s: update jobs 3 state=done
    s: ok
    > s: update jobs 1 state=todo
    s: ok
    > s: find jobs.i todo
    s: jobs 1 state="todo"
    > o: insert jobs 8 state=held
    o: ok
    > s: find jobs.i todo
    s: jobs 1 state="todo"
    > o: insert jobs 9 state=todo
    o: ok
    > s: find jobs.i todo
    s: refused: another transaction changed what this one read
    > s: commit
    s: refused: another transaction changed what this one read
    > s: scan jobs
    s: jobs 1 state="todo"
    s: jobs 2 state="todo"
    s: jobs 8 state="held"
    s: jobs 9 state="todo"
    """)
}
