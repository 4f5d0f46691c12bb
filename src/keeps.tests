// A removal can be called off until it has thrown something away.
import server/scenarios { power_loss, run_command }
import ./databases { Change, Database }
import ./main { with_empty_folder, with_users }
import ./refusals { Refusal }
import ./rollout { Rollout }
import ./rows { Edit }
import ./samples {
  by_name, cell, commit_at, named, on, plan, roll_out, step, two_users, unique_names,
  users_and_pets,
}
import ./transcripts { check_run, check_transcript }

test "an index that's kept before a version moves it stays public, and can be dropped again" {
  check_transcript("""
    > create table users city
    created table users
    > want index users.by_city on city
    plan for index users.by_city: delete-only, write-only, backfill, public
    > settle
    tick 1: version 2: index users.by_city is delete-only
    tick 2: version 3: index users.by_city is write-only
    tick 3: version 4: index users.by_city is backfill
    tick 4: backfill of index users.by_city: 0 rows, done
    tick 4: version 5: index users.by_city is public
    > start a
    a: started at version 5
    > a: insert users 1 city=Oslo
    a: ok
    > drop index users.by_city
    plan for index users.by_city: write-only, delete-only, purge, absent
    > keep index users.by_city
    index users.by_city stays public
    > tick 3
    > status
    version 5, tick 7
    table users (city): 1 row
      index by_city on city: public (backfill one version back)
    server a: version 5, lease ends at tick 14
    > a: find users.by_city Oslo
    a: users 1 city="Oslo"
    > drop index users.by_city
    plan for index users.by_city: write-only, delete-only, purge, absent
    > kill a
    a: killed
    > settle
    tick 8: version 6: index users.by_city is write-only
    tick 9: waiting for a until tick 14
    tick 14: version 7: index users.by_city is delete-only
    tick 15: version 8: index users.by_city is purge
    tick 16: purge of index users.by_city: 1 row, done
    tick 16: version 9: index users.by_city is absent
    > dump users
    users 1 city="Oslo"
    > audit
    audit: clean
    """)
}

test "a kept field has its values, and returns once the servers have caught up" {
  check_transcript("""
    > create table users name
    created table users
    > want field users.plan default free
    plan for field users.plan: delete-only, write-only, backfill, public
    > settle
    tick 1: version 2: field users.plan is delete-only
    tick 2: version 3: field users.plan is write-only
    tick 3: version 4: field users.plan is backfill
    tick 4: backfill of field users.plan: 0 rows, done
    tick 4: version 5: field users.plan is public
    > start old
    old: started at version 5
    > start new
    new: started at version 5
    > old: insert users 1 name=Ann plan=gold
    old: ok
    > old: insert users 2 name=Bob
    old: ok
    > drop field users.plan
    plan for field users.plan: write-only, delete-only, purge, absent
    > tick
    tick 5: version 6: field users.plan is write-only
    > new: refresh
    new: at version 6
    > new: update users 1 name=Anne
    new: ok
    > new: insert users 3 name=Cy
    new: ok
    > old: update users 2 plan=team
    old: ok
    > keep field users.plan
    plan for field users.plan: public
    > status
    version 6, tick 5
    table users (name): 3 rows
      field plan default "free": write-only (public one version back)
    server old: version 5, lease ends at tick 14
    server new: version 6, lease ends at tick 15
    > new: get users 1
    new: users 1 name="Anne"
    > tick
    tick 6: waiting for old until tick 14
    > old: refresh
    old: at version 6
    > tick
    tick 7: version 7: field users.plan is public
    > new: refresh
    new: at version 7
    > new: scan users
    new: users 1 name="Anne" plan="gold"
    new: users 2 name="Bob" plan="team"
    new: users 3 name="Cy" plan="free"
    > old: get users 1
    old: users 1 name="Anne"
    > audit
    audit: clean
    """)
}

test "a kept backfill resumes at the same row, with the same last key" {
  check_transcript("""
    > create table t x
    created table t
    > start a
    a: started at version 1
    > a: insert t 1 x=p
    a: ok
    > a: insert t 2 x=q
    a: ok
    > a: insert t 3 x=p
    a: ok
    > want index t.i on x
    plan for index t.i: delete-only, write-only, backfill, public
    > tick
    tick 1: version 2: index t.i is delete-only
    > a: refresh
    a: at version 2
    > tick
    tick 2: version 3: index t.i is write-only
    > a: refresh
    a: at version 3
    > tick 2
    tick 3: version 4: index t.i is backfill
    tick 4: backfill of index t.i: 2 rows
    > drop index t.i
    plan for index t.i: delete-only, purge, absent
    > tick
    tick 5: waiting for a until tick 12
    > a: insert t 9 x=p
    a: ok
    > keep index t.i
    plan for index t.i: public
    > status
    version 4, tick 5
    table t (x): 4 rows
      index i on x: backfill (write-only one version back), resumes at row 3
    server a: version 3, lease ends at tick 12
    > a: refresh
    a: at version 4
    > settle
    tick 6: backfill of index t.i: 1 row, done
    tick 6: version 5: index t.i is public
    > a: refresh
    a: at version 5
    > a: find t.i p
    a: t 1 x="p"
    a: t 3 x="p"
    a: t 9 x="p"
    > audit
    audit: clean
    """)
}

test "an element that's delete-only on its way in can be kept, while another leaves" {
  check_transcript("""
    > create table t x
    created table t
    > want index t.i on x
    plan for index t.i: delete-only, write-only, backfill, public
    > want field t.f default d
    plan for field t.f: delete-only, write-only, backfill, public
    > tick
    tick 1: version 2: field t.f is delete-only
    tick 1: version 2: index t.i is delete-only
    > drop index t.i
    plan for index t.i: purge, absent
    > drop field t.f
    plan for field t.f: purge, absent
    > keep field t.f
    plan for field t.f: write-only, backfill, public
    > settle
    tick 2: version 3: field t.f is write-only
    tick 2: version 3: index t.i is purge
    tick 3: purge of index t.i: 0 rows, done
    tick 3: version 4: field t.f is backfill
    tick 3: version 4: index t.i is absent
    tick 4: backfill of field t.f: 0 rows, done
    tick 4: version 5: field t.f is public
    > status
    version 5, tick 4
    table t (x): 0 rows
      field f default "d": public (backfill one version back)
    > audit
    audit: clean
    """)
}

test "keep refuses what's missing, isn't being removed, or has gone too far" {
  check_transcript("""
    > create table t x
    created table t
    > keep index u.i
    refused: there is no table u
    > keep field t.x
    refused: there is no required field x
    > want index t.j on x
    plan for index t.j: delete-only, write-only, backfill, public
    > drop index t.j
    index t.j is withdrawn
    > keep index t.j
    refused: there is no index j
    > want index t.i on x
    plan for index t.i: delete-only, write-only, backfill, public
    > want field t.f default d
    plan for field t.f: delete-only, write-only, backfill, public
    > keep index t.i
    refused: i isn't being removed
    > settle
    tick 1: version 2: field t.f is delete-only
    tick 1: version 2: index t.i is delete-only
    tick 2: version 3: field t.f is write-only
    tick 2: version 3: index t.i is write-only
    tick 3: version 4: field t.f is backfill
    tick 3: version 4: index t.i is backfill
    tick 4: backfill of field t.f: 0 rows, done
    tick 4: backfill of index t.i: 0 rows, done
    tick 4: version 5: field t.f is public
    tick 4: version 5: index t.i is public
    > keep field t.f
    refused: f isn't being removed
    > drop index t.i
    plan for index t.i: write-only, delete-only, purge, absent
    > drop field t.f
    plan for field t.f: write-only, delete-only, purge, absent
    > tick 2
    tick 5: version 6: field t.f is write-only
    tick 5: version 6: index t.i is write-only
    tick 6: version 7: field t.f is delete-only
    tick 6: version 7: index t.i is delete-only
    > keep index t.i
    refused: it's too late to keep i
    > tick
    tick 7: version 8: field t.f is purge
    tick 7: version 8: index t.i is purge
    > keep field t.f
    refused: it's too late to keep f
    > settle
    tick 8: purge of field t.f: 0 rows, done
    tick 8: purge of index t.i: 0 rows, done
    tick 8: version 9: field t.f is absent
    tick 8: version 9: index t.i is absent
    > keep field t.f
    refused: there is no required field f
    > audit
    audit: clean
    """)
}

test "keep undoes a drop, at any stage, and changes nothing else" {
  var database = users_and_pets()
  database.apply(unique_names)
  database.apply(:add_field("users", "plan", "free"))
  for _ in 0..each(1..=6) { step(edit database) }
  before = database

  element = each(by_name, plan)
  database.apply(:drop("users", element))
  database.apply(:keep("users", element))
  expect database.tables == before.tables and database.version == before.version
  expect database.apply(:keep("users", element)) fails Refusal.not_being_removed(element.name)
}

test "a kept field can't be indexed until it's public again" {
  var database = two_users()
  database.apply(:add_field("users", "plan", "free"))
  roll_out(edit database, plan)
  database.apply(:drop("users", plan))
  step(edit database)
  database.apply(:keep("users", plan))

  index_plan = Change.add_index("users", "by_plan", on("plan"), false)
  expect database.apply(index_plan) fails Refusal.no_column("plan")
  step(edit database)
  database.apply(index_plan)
}

// Returns a database at version 4, whose backfill has reversed its unique index at row 1. Rows 1
// and 2 are both Ann, as is any with these other keys. All have their entries, and the last key
// is 2.
fn reversed_at_first_row(other_keys: [Int]) -> Database {
  var database = two_users()
  database.apply(commit_at(1, [(2, :update(named("Ann")))]))
  database.apply(unique_names)
  for _ in 0..3 { database.apply(:publish_bounded) }
  for key in other_keys { database.apply(commit_at(4, [(key, :put(named("Ann")))])) }
  database.apply(commit_at(4, [(2, :update(named("Ann")))]))
  database.apply(:sweep("users", by_name, 1 + other_keys.count(key => key < 1)))
  database
}

fn Database.index_rollout(self) -> Rollout { @tables["users"].indexes["by_name"].rollout }

test "a reversed index can't be kept while its backfill would miss a duplicate" {
  other = each(0, 3)
  var database = reversed_at_first_row([other])
  expect database.apply(:keep("users", by_name)) fails Refusal.too_late_to_keep("by_name")
  database.apply(commit_at(4, [(2, :delete)]))
  expect database.apply(:keep("users", by_name)) fails Refusal.too_late_to_keep("by_name")

  mend = each(Edit.delete, Edit.update(named("Cy")), Edit.update(cell("name", none)))
  database.apply(commit_at(each(3, 4), [(each(1, other), mend)]))
  database.apply(:keep("users", by_name))
  step(edit database)
  expect database.index_rollout().stage == :public
}

test "a kept index is reversed again by a duplicate that's still ahead of its backfill" {
  var database = reversed_at_first_row([])
  database.apply(:keep("users", by_name))
  step(edit database)
  expect database.index_rollout().stage == :delete_only
}

test "an index that's kept while write-only becomes public in a later run" with scenarios {
  with_empty_folder(() => {
    check_run(
      "db",
      """
        > create table users tenant email
        created table users
        > want unique index users.login on tenant email
        plan for index users.login: delete-only, write-only, backfill, public
        > settle
        tick 1: version 2: index users.login is delete-only
        tick 2: version 3: index users.login is write-only
        tick 3: version 4: index users.login is backfill
        tick 4: backfill of index users.login: 0 rows, done
        tick 4: version 5: index users.login is public
        > start a
        a: started at version 5
        > a: insert users 1 tenant=acme email=ann
        a: ok
        > drop index users.login
        plan for index users.login: write-only, delete-only, purge, absent
        > tick
        tick 5: version 6: index users.login is write-only
        > a: refresh
        a: at version 6
        > a: insert users 2 tenant=acme
        a: ok
        > keep index users.login
        plan for index users.login: public
        > a: find users.login acme
        a: refused: there is no readable index login
        """,
    )

    check_run(
      "db",
      """
        > status
        version 6, tick 0
        table users (tenant email): 2 rows
          unique index login on tenant email: write-only (public one version back)
        > settle
        tick 1: version 7: index users.login is public
        > start a
        a: started at version 7
        > a: find users.login acme
        a: users 1 email="ann" tenant="acme"
        a: users 2 tenant="acme"
        > audit
        audit: clean
        """,
    )
  })
}

test "whatever interrupts a run, a keep that was printed holds" with scenarios {
  with_users(() => {
    gold = "want field users.plan default free\nsettle\nstart a\na: update users 1 plan=gold"
    expect run_command("db --lease 1", input: "{gold}\ndrop field users.plan\ntick").exit_code == 0
    first = simulate(() => run_command("db", input: "keep field users.plan\ntick"))
    power_loss()

    found = run_command("db", input: "settle\ndump users\naudit")
    expect found.exit_code == 0
    is_kept = found.stdout.contains(`users 1 name="Ann" plan="gold"`)
    expect is_kept != found.stdout.contains("field users.plan is absent")
    if first.stdout.contains("plan for field") { expect is_kept }
  })
}

test "a reversed index can be kept once a server has mended its duplicate" {
  check_transcript("""
    > create table t x
    created table t
    > start a
    a: started at version 1
    > a: insert t 1 x=p
    a: ok
    > a: insert t 2 x=p
    a: ok
    > a: insert t 3 x=q
    a: ok
    > want unique index t.u on x
    plan for index t.u: delete-only, write-only, backfill, public
    > tick
    tick 1: version 2: index t.u is delete-only
    > a: refresh
    a: at version 2
    > tick
    tick 2: version 3: index t.u is write-only
    > a: refresh
    a: at version 3
    > tick 2
    tick 3: version 4: index t.u is backfill
    tick 4: backfill of index t.u: 2 rows
    tick 4: reversing index t.u: rows 1 and 2 both have "p"
    tick 4: waiting for a until tick 12
    > keep index t.u
    refused: it's too late to keep u
    > a: update t 2 x=r
    a: ok
    > keep index t.u
    plan for index t.u: public
    > a: refresh
    a: at version 4
    > settle
    tick 5: backfill of index t.u: 1 row, done
    tick 5: version 5: index t.u is public
    > dump t
    t 1 x="p"
    t 2 x="r"
    t 3 x="q"
    t.u "p" -> 1
    t.u "q" -> 3
    t.u "r" -> 2
    > audit
    audit: clean
    """)
}

test "a kept field has its default in a row that was inserted again while it was write-only" {
  check_transcript("""
    > create table t x
    created table t
    > want field t.x default d
    refused: the name x is taken
    > want field t.f default d
    plan for field t.f: delete-only, write-only, backfill, public
    > settle
    tick 1: version 2: field t.f is delete-only
    tick 2: version 3: field t.f is write-only
    tick 3: version 4: field t.f is backfill
    tick 4: backfill of field t.f: 0 rows, done
    tick 4: version 5: field t.f is public
    > start a
    a: started at version 5
    > a: insert t 1 f=mine
    a: ok
    > a: insert t 2 f=mine
    a: ok
    > a: update t 1 f=null
    a: refused: f is required, and can't be null
    > drop field t.f
    plan for field t.f: write-only, delete-only, purge, absent
    > tick
    tick 5: version 6: field t.f is write-only
    > a: refresh
    a: at version 6
    > a: update t 1 f=new
    a: refused: there is no readable column f
    > a: update t 1 x=p
    a: ok
    > a: begin
    a: began at version 6
    > a: delete t 2
    a: ok
    > a: insert t 2 x=q
    a: ok
    > a: commit
    a: committed
    > keep field t.f
    plan for field t.f: public
    > settle
    tick 6: version 7: field t.f is public
    > a: refresh
    a: at version 7
    > a: scan t
    a: t 1 f="mine" x="p"
    a: t 2 f="d" x="q"
    > audit
    audit: clean
    """)
}
