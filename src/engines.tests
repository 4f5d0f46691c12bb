import ./transcripts { check_transcript }

test "servers interleave their transactions" {
  check_transcript("""
    > create table users name city
    created table users
    > start a
    a: started at version 1
    > start b
    b: started at version 1
    > a: insert users 1 name=Ann
    a: ok
    > a: begin
    a: began at version 1
    > a: update users 1 city="New York"
    a: ok
    > b: begin
    b: began at version 1
    > b: delete users 1
    b: ok
    > b: scan users
    b: no rows
    > a: commit
    a: committed
    > b: commit
    b: refused: another transaction changed what this one read
    > b: get users 1
    b: users 1 city="New York" name="Ann"
    > audit
    audit: clean
    """)
}

test "a refused statement leaves its transaction open, and a kill or an abort drops it" {
  check_transcript("""
    > create table users name
    created table users
    > start a
    a: started at version 1
    > a: begin
    a: began at version 1
    > a: update users 1 name=Ann
    a: refused: there is no row 1
    > a: insert users 1
    a: ok
    > a: begin
    a: refused: a transaction is already open
    > a: abort
    a: aborted
    > a: begin
    a: began at version 1
    > a: insert users 1
    a: ok
    > start a
    refused: server a is already running
    > kill a
    a: killed
    > a: commit
    a: refused: server a isn't running
    > start a
    a: started at version 1
    > a: commit
    a: refused: no transaction is open
    > a: scan users
    a: no rows
    """)
}

test "a change that's dropped before any server hears of it is withdrawn at once" {
  check_transcript("""
    > create table users name
    created table users
    > want field users.plan default free
    plan for field users.plan: delete-only, write-only, backfill, public
    > drop field users.plan
    field users.plan is withdrawn
    """)
}

test "an index is rolled out past a slow server, a late refresh and a dead server" {
  check_transcript("""
    > create table users city
    created table users
    > start a
    a: started at version 1
    > start b
    b: started at version 1
    > want index users.by_city on city
    plan for index users.by_city: delete-only, write-only, backfill, public
    > tick 2
    tick 1: version 2: index users.by_city is delete-only
    tick 2: waiting for a until tick 10, b until tick 10
    > a: refresh
    a: at version 2
    > b: refresh after 3
    b: version 2 will arrive at tick 5
    > tick 3
    tick 3: waiting for b until tick 10
    tick 5: b is at version 2
    tick 5: version 3: index users.by_city is write-only
    > a: refresh
    a: at version 3
    > a: insert users 1 city=Oslo
    a: ok
    > b: delete users 1
    b: ok
    > b: insert users 2 city=Oslo
    b: ok
    > kill b
    b: killed
    > tick 7
    tick 6: waiting for b until tick 12
    tick 12: version 4: index users.by_city is backfill
    > a: find users.by_city Oslo
    a: refused: there is no readable index by_city
    > settle
    tick 13: backfill of index users.by_city: 1 row, done
    tick 13: waiting for a until tick 15
    tick 15: version 5: index users.by_city is public
    > a: refresh
    a: at version 5
    > a: find users.by_city Oslo
    a: users 2 city="Oslo"
    > audit
    audit: clean
    """)
}

test "a server that has caught up isn't waited for, though an older refresh is still on its way" {
  check_transcript("""
    > create table users name
    created table users
    > start a
    a: started at version 1
    > a: refresh after 3
    a: version 1 will arrive at tick 3
    > want index users.by_name on name
    plan for index users.by_name: delete-only, write-only, backfill, public
    > tick
    tick 1: version 2: index users.by_name is delete-only
    > a: refresh
    a: at version 2
    > tick 2
    tick 2: version 3: index users.by_name is write-only
    tick 3: a is at version 2
    tick 3: waiting for a until tick 11
    """)
}

test "a transaction that outlasts its lease is shut out, though its server refreshed" {
  check_transcript("""
    > create table users name
    created table users
    > start a
    a: started at version 1
    > a: begin
    a: began at version 1
    > a: insert users 1
    a: ok
    > want field users.plan default free
    plan for field users.plan: delete-only, write-only, backfill, public
    > tick
    tick 1: version 2: field users.plan is delete-only
    > a: refresh
    a: at version 2
    > tick 9
    tick 2: waiting for a until tick 10
    tick 10: version 3: field users.plan is write-only
    > a: commit
    a: refused: version 1 is too far behind version 3
    > a: scan users
    a: no rows
    """)
}

test "status and dump show two changes partway through their backfills" {
  check_transcript("""
    > create table users name
    created table users
    > dump users
    no records
    > start a
    a: started at version 1
    > a: insert users 1 name=Ann
    a: ok
    > a: insert users 2
    a: ok
    > a: insert users 3 name=Cy
    a: ok
    > tick 10
    > want unique index users.by_name on name
    plan for index users.by_name: delete-only, write-only, backfill, public
    > want field users.plan default free
    plan for field users.plan: delete-only, write-only, backfill, public
    > tick 4
    tick 11: version 2: field users.plan is delete-only
    tick 11: version 2: index users.by_name is delete-only
    tick 12: version 3: field users.plan is write-only
    tick 12: version 3: index users.by_name is write-only
    tick 13: version 4: field users.plan is backfill
    tick 13: version 4: index users.by_name is backfill
    tick 14: backfill of field users.plan: 2 rows
    tick 14: backfill of index users.by_name: 2 rows
    > drop field users.plan
    plan for field users.plan: delete-only, purge, absent
    > start b
    b: started at version 4
    > b: begin
    b: began at version 4
    > kill a
    a: killed
    > status
    version 4, tick 14
    table users (name): 3 rows
      field plan default "free": backfill (write-only one version back), being removed
      unique index by_name on name: backfill (write-only one version back), resumes at row 3
    server a: killed, lease ended at tick 10
    server b: version 4, lease ends at tick 24, transaction at version 4
    > dump users
    users 1 name="Ann" plan="free"
    users 2 plan="free"
    users 3 name="Cy"
    users.by_name "Ann" -> 1
    """)
}

test "a transaction commits from one version behind, and from two can't even read" {
  check_transcript(
    """
      > create table t x
      created table t
      > start a
      a: started at version 1
      > start b
      b: started at version 1
      > a: begin
      a: began at version 1
      > a: insert t 1 x=p
      a: ok
      > b: begin
      b: began at version 1
      > b: insert t 2 x=q
      b: ok
      > want index t.i on x
      plan for index t.i: delete-only, write-only, backfill, public
      > tick
      tick 1: version 2: index t.i is delete-only
      > a: commit
      a: committed
      > a: refresh
      a: at version 2
      > b: refresh
      b: at version 2
      > tick 3
      tick 2: waiting for b until tick 3
      tick 3: version 3: index t.i is write-only
      tick 4: version 4: index t.i is backfill
      > status
      version 4, tick 4
      table t (x): 1 row
        index i on x: backfill (write-only one version back)
      server a: version 2, lease ended at tick 4
      server b: version 2, lease ended at tick 4, transaction at version 1
      > b: get t 2
      b: refused: version 1 is too far behind version 4
      > b: commit
      b: refused: version 1 is too far behind version 4
      > b: scan t
      b: refused: version 2 is too far behind version 4
      > audit
      audit: clean
      """,
    lease: 3,
  )
}

test "starting a killed server ends its old leases" {
  check_transcript("""
    > create table t x
    created table t
    > start a
    a: started at version 1
    > start b
    b: started at version 1
    > want field t.f default d
    plan for field t.f: delete-only, write-only, backfill, public
    > tick
    tick 1: version 2: field t.f is delete-only
    > a: refresh after 2
    a: version 2 will arrive at tick 3
    > kill b
    b: killed
    > tick 2
    tick 2: waiting for a until tick 10, b until tick 10
    tick 3: a is at version 2
    tick 3: waiting for b until tick 10
    > b: refresh
    b: refused: server b isn't running
    > start a
    refused: server a is already running
    > start b
    b: started at version 2
    > tick
    tick 4: version 3: field t.f is write-only
    > status
    version 3, tick 4
    table t (x): 0 rows
      field f default "d": write-only (delete-only one version back)
    server a: version 2, lease ends at tick 11
    server b: version 2, lease ends at tick 13
    > a: insert t 1 x=p
    a: ok
    > b: insert t 2 x=q
    b: ok
    > b: refresh
    b: at version 3
    > b: insert t 3 x=r
    b: ok
    > dump t
    t 1 x="p"
    t 2 x="q"
    t 3 f="d" x="r"
    > audit
    audit: clean
    """)
}
