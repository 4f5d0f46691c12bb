// A unique index refuses a commit that makes a duplicate, and its backfill reverses it for one that
// was there already. What a duplicate means for `keep` is in keeps.tests.
import server/scenarios
import ./main { with_empty_folder }
import ./samples {
  by_name, cell, commit_at, commit_to, indexed_users, just, named, names_in, on, plan, roll_out,
  two_users, unique_names, users_adding_index, users_and_pets,
}
import ./transcripts { check_run, check_transcript }

test "a unique index refuses a second row with a value, but lets two rows swap theirs" {
  var database = indexed_users(is_unique: true)

  expect database.apply(commit_at(5, [(3, :put(named("Ann")))])) fails Refusal.duplicate(
    "by_name",
    just("Ann"),
  )
  expect database.apply(commit_at(4, [
    (3, :put(named("Cy"))),
    (4, :put(named("Cy"))),
  ])) fails Refusal.duplicate("by_name", just("Cy"))
  database.apply(commit_at(5, [(1, :update(named("Bob"))), (2, :update(named("Ann")))]))
  database.apply(commit_at(5, [(3, :put(named("Ann"))), (2, :delete)]))
}

test "a duplicate that a delete-only server slipped in reverses a unique index" {
  var database = users_adding_index(2, is_unique: true)
  database.apply(commit_at(3, [(3, :put(named("Cy")))]))
  database.apply(commit_at(2, [(4, :put(named("Cy")))]))

  database.apply(:publish_bounded)
  database.apply(:sweep("users", by_name, 4))
  database.apply(:publish_bounded)
  expect database.tables["users"].indexes["by_name"].rollout.stage == :delete_only
}

test "a value that only an older row has is accepted, and the backfill then reverses the index" {
  var database = users_adding_index(2, is_unique: true)
  database.apply(commit_at(3, [(each(0, 3), :put(named("Bob")))]))

  database.apply(:publish_bounded)
  batch = each(1, 3)
  for _ in 0..3 by batch { database.apply(:sweep("users", by_name, batch)) }
  database.apply(:publish_bounded)
  expect database.tables["users"].indexes["by_name"].rollout.stage == :delete_only
}

test "a backfill protects the values that it has filled in, and not yet the others" {
  var database = users_adding_index(2, is_unique: true)
  database.apply(:publish_bounded)
  database.apply(:sweep("users", by_name, 1))

  version = each(3, 4)
  expect database.apply(commit_at(version, [(0, :put(named("Ann")))])) fails Refusal.duplicate(
    "by_name",
    just("Ann"),
  )
  database.apply(commit_at(version, [(0, :put(named("Bob")))]))
}

test "a write-only index refuses the value of a row that was written before, or in the same commit" {
  var database = users_adding_index(2, is_unique: true)
  database.apply(commit_at(3, [(3, :put(named("Cy")))]))
  expect database.apply(commit_at(3, [(4, :put(named("Cy")))])) fails Refusal.duplicate(
    "by_name",
    just("Cy"),
  )

  change = commit_at(3, [(1, :update(named("Ann"))), (4, :put(named("Ann")))])
  expect database.apply(change) fails Refusal.duplicate("by_name", just("Ann"))
}

test "a row may keep a duplicate value until the backfill finds it" {
  var database = users_adding_index(2, is_unique: true)
  database.apply(commit_at(3, [(3, :put(named("Ann")))]))
  database.apply(commit_at(3, [(1, :update(named("Ann")))]))
  expect database.tables["users"].indexes["by_name"].keys_starting_with(just("Ann")) == [1, 3]
}

test "a unique index refuses a duplicate in a commit that writes two tables" {
  var database = users_and_pets()
  database.apply(unique_names)
  roll_out(edit database, by_name)

  var edits: List<(Text, Int, Edit)> = [("users", 3, :put(named("Ann")))]
  edits.insert(each(0, 1), ("pets", 1, :delete))
  expect database.apply(commit_to(5, edits)) fails Refusal.duplicate("by_name", just("Ann"))
  expect names_in(database, "pets") == [(1, "Rex")]
}

test "a unique index on an added field refuses a duplicate, even one that the default makes" {
  var database = two_users()
  database.apply(:add_field("users", "plan", "free"))
  roll_out(edit database, plan)
  database.apply(commit_at(5, [(1, :update(cell("plan", "gold")))]))
  database.apply(:add_index("users", "by_plan", on("plan"), true))
  roll_out(edit database, Element { kind: :index, name: "by_plan" })

  expect database.apply(commit_at(9, [(2, :update(cell("plan", "gold")))])) fails Refusal.duplicate(
    "by_plan",
    just("gold"),
  )
  expect database.apply(commit_at(9, [(3, :put(named("Cy")))])) fails Refusal.duplicate(
    "by_plan",
    just("free"),
  )
}

test "the engine reverses a unique index when its backfill finds a duplicate" {
  check_transcript("""
    > create table users name
    created table users
    > start a
    a: started at version 1
    > a: insert users 1 name=Ann
    a: ok
    > a: insert users 2 name=Bob
    a: ok
    > a: insert users 3 name=Ann
    a: ok
    > tick 1000000000
    > want unique index users.by_name on name
    plan for index users.by_name: delete-only, write-only, backfill, public
    > settle
    tick 1000000001: version 2: index users.by_name is delete-only
    tick 1000000002: version 3: index users.by_name is write-only
    tick 1000000003: version 4: index users.by_name is backfill
    tick 1000000004: backfill of index users.by_name: 2 rows
    tick 1000000005: backfill of index users.by_name: 1 row
    tick 1000000005: reversing index users.by_name: rows 1 and 3 both have "Ann"
    tick 1000000005: version 5: index users.by_name is delete-only
    tick 1000000006: version 6: index users.by_name is purge
    tick 1000000007: purge of index users.by_name: 2 rows
    tick 1000000008: purge of index users.by_name: 1 row, done
    tick 1000000008: version 7: index users.by_name is absent
    > audit
    audit: clean
    """)
}

test "a reversal names the first two duplicates in the order of a dump" {
  check_transcript(
    """
      > create table t x y
      created table t
      > start a
      a: started at version 1
      > a: insert t 1 x=ab y=a
      a: ok
      > a: insert t 2 x=ab y=a
      a: ok
      > a: insert t 3 x=a
      a: ok
      > a: insert t 4 x=a
      a: ok
      > a: insert t 5 x=a y=z
      a: ok
      > a: insert t 6 x=a y=z
      a: ok
      > want unique index t.i on x y
      plan for index t.i: delete-only, write-only, backfill, public
      > tick 12
      tick 1: version 2: index t.i is delete-only
      tick 2: waiting for a until tick 10
      tick 10: version 3: index t.i is write-only
      tick 11: version 4: index t.i is backfill
      tick 12: backfill of index t.i: 6 rows
      tick 12: reversing index t.i: rows 5 and 6 both have "a" "z"
      tick 12: version 5: index t.i is delete-only
      """,
    batch: 6,
  )
}

test "a backfill reverses an index for rows that agree in every column, but not for nulls" {
  check_transcript(
    """
      > create table t x y
      created table t
      > start a
      a: started at version 1
      > a: insert t 1 x=a
      a: ok
      > a: insert t 2 x=a
      a: ok
      > a: insert t 3 x=b y=p
      a: ok
      > a: insert t 4 x=b y=q
      a: ok
      > a: insert t 5 x=b y=p
      a: ok
      > want unique index t.i on x y
      plan for index t.i: delete-only, write-only, backfill, public
      > settle
      tick 1: version 2: index t.i is delete-only
      tick 2: version 3: index t.i is write-only
      tick 3: version 4: index t.i is backfill
      tick 4: backfill of index t.i: 2 rows
      tick 5: backfill of index t.i: 2 rows
      tick 6: backfill of index t.i: 1 row
      tick 6: reversing index t.i: rows 3 and 5 both have "b" "p"
      tick 6: version 5: index t.i is delete-only
      tick 7: version 6: index t.i is purge
      tick 8: purge of index t.i: 2 rows
      tick 9: purge of index t.i: 2 rows
      tick 10: purge of index t.i: 1 row, done
      tick 10: version 7: index t.i is absent
      > dump t
      t 1 x="a"
      t 2 x="a"
      t 3 x="b" y="p"
      t 4 x="b" y="q"
      t 5 x="b" y="p"
      > status
      version 7, tick 10
      table t (x y): 5 rows
      server a: version 1, lease ended at tick 1
      > audit
      audit: clean
      """,
    lease: 1,
  )
}

test "a value with several entries is refused, unless the commit takes them all away" {
  check_transcript(
    """
      > create table t a b
      created table t
      > start s
      s: started at version 1
      > s: insert t 1 a=x
      s: ok
      > s: insert t 2 a=x
      s: ok
      > s: insert t 3 a=x
      s: ok
      > want unique index t.u on a
      plan for index t.u: delete-only, write-only, backfill, public
      > tick
      tick 1: version 2: index t.u is delete-only
      > s: refresh
      s: at version 2
      > tick
      tick 2: version 3: index t.u is write-only
      > s: refresh
      s: at version 3
      > s: update t 1 b=y
      s: ok
      > s: update t 2 b=y
      s: ok
      > s: insert t -1 a=x
      s: refused: u already has "x"
      > s: begin
      s: began at version 3
      > s: delete t 1
      s: ok
      > s: insert t -1 a=x
      s: ok
      > s: commit
      s: refused: u already has "x"
      > s: begin
      s: began at version 3
      > s: delete t 1
      s: ok
      > s: update t 2 a=z
      s: ok
      > s: insert t -1 a=x
      s: ok
      > s: commit
      s: committed
      > s: update t 3 b=y
      s: ok
      > dump t
      t -1 a="x"
      t 2 a="z" b="y"
      t 3 a="x" b="y"
      t.u "x" -> -1
      t.u "x" -> 3
      t.u "z" -> 2
      > kill s
      s: killed
      > settle
      tick 3: version 4: index t.u is backfill
      tick 4: backfill of index t.u: 1 row
      tick 4: reversing index t.u: rows -1 and 3 both have "x"
      tick 4: version 5: index t.u is delete-only
      tick 5: version 6: index t.u is purge
      tick 6: purge of index t.u: 1 row
      tick 7: purge of index t.u: 1 row
      tick 8: purge of index t.u: 1 row, done
      tick 8: version 7: index t.u is absent
      > dump t
      t -1 a="x"
      t 2 a="z" b="y"
      t 3 a="x" b="y"
      > audit
      audit: clean
      """,
    lease: 2,
    batch: 1,
  )
}

test "an email is unique within its tenant, and is found by one value or both" with scenarios {
  with_empty_folder(() => {
    check_run(
      "db --lease 1",
      """
        > create table users tenant email name
        created table users
        > start a
        a: started at version 1
        > a: insert users 1 tenant=acme email=zoe@x.io name=Zoe
        a: ok
        > a: insert users 2 tenant=bolt email=zoe@x.io
        a: ok
        > a: insert users 3 tenant=acme email=ann@x.io
        a: ok
        > a: insert users 4 tenant=acme
        a: ok
        > a: insert users 5 tenant=acme
        a: ok
        > a: insert users 6 email=ann@x.io
        a: ok
        > want unique index users.login on tenant email
        plan for index users.login: delete-only, write-only, backfill, public
        > settle
        tick 1: version 2: index users.login is delete-only
        tick 2: version 3: index users.login is write-only
        tick 3: version 4: index users.login is backfill
        tick 4: backfill of index users.login: 6 rows, done
        tick 4: version 5: index users.login is public
        > a: refresh
        a: at version 5
        > a: find users.login acme
        a: users 1 email="zoe@x.io" name="Zoe" tenant="acme"
        a: users 3 email="ann@x.io" tenant="acme"
        a: users 4 tenant="acme"
        a: users 5 tenant="acme"
        > a: find users.login acme zoe@x.io
        a: users 1 email="zoe@x.io" name="Zoe" tenant="acme"
        > a: find users.login ann@x.io
        a: no rows
        > a: find users.login acme zoe@x.io Zoe
        a: refused: login has only 2 columns
        > a: insert users 7 tenant=acme email=ann@x.io
        a: refused: login already has "acme" "ann@x.io"
        > a: insert users 7 tenant=acme
        a: ok
        > a: update users 2 tenant=acme
        a: refused: login already has "acme" "zoe@x.io"
        > a: update users 4 email=ann@x.io
        a: refused: login already has "acme" "ann@x.io"
        > a: update users 6 tenant=acme
        a: refused: login already has "acme" "ann@x.io"
        > dump users
        users 1 email="zoe@x.io" name="Zoe" tenant="acme"
        users 2 email="zoe@x.io" tenant="bolt"
        users 3 email="ann@x.io" tenant="acme"
        users 4 tenant="acme"
        users 5 tenant="acme"
        users 6 email="ann@x.io"
        users 7 tenant="acme"
        users.login "acme" null -> 4
        users.login "acme" null -> 5
        users.login "acme" null -> 7
        users.login "acme" "ann@x.io" -> 3
        users.login "acme" "zoe@x.io" -> 1
        users.login "bolt" "zoe@x.io" -> 2
        > status
        version 5, tick 4
        table users (tenant email name): 7 rows
          unique index login on tenant email: public (backfill one version back)
        server a: version 5, lease ends at tick 5
        > audit
        audit: clean
        """,
    )

    check_run(
      "db",
      """
        > start a
        a: started at version 5
        > start b
        b: started at version 5
        > a: begin
        a: began at version 5
        > a: update users 1 email=ann@x.io
        a: ok
        > a: update users 3 email=zoe@x.io
        a: ok
        > a: update users 5 tenant=bolt
        a: ok
        > a: find users.login bolt
        a: users 2 email="zoe@x.io" tenant="bolt"
        a: users 5 tenant="bolt"
        > a: find users.login acme ann@x.io
        a: users 1 email="ann@x.io" name="Zoe" tenant="acme"
        > a: commit
        a: committed
        > a: begin
        a: began at version 5
        > a: find users.login bolt zoe@x.io
        a: users 2 email="zoe@x.io" tenant="bolt"
        > b: insert users 8 tenant=bolt email=bob@x.io
        b: ok
        > a: commit
        a: committed
        > a: begin
        a: began at version 5
        > a: find users.login cove
        a: no rows
        > b: insert users 9 tenant=cove
        b: ok
        > a: commit
        a: refused: another transaction changed what this one read
        > audit
        audit: clean
        """,
    )
  })
}
