// A removal can be called off until it has thrown something away.
import ./transcripts { check_transcript }

test "an index that's kept before a version moves it stays public, and can be dropped again" {
  check_transcript("""
    > create table users city
    created table users
    > want index users.by_city on city
    plan for index users.by_city: delete-only, write-only, backfill, public
    > settle
    tick 1: version 2: index users.by_city is delete-only
    tick 2: version 3: index users.by_city is write-only
    tick 3: version 4: index users.by_city is backfill
    tick 4: backfill of index users.by_city: 0 rows, done
    tick 4: version 5: index users.by_city is public
    > start a
    a: started at version 5
    > a: insert users 1 city=Oslo
    a: ok
    > drop index users.by_city
    plan for index users.by_city: write-only, delete-only, purge, absent
    > keep index users.by_city
    index users.by_city stays public
    > tick 3
    > status
    version 5, tick 7
    table users (city): 1 row
      index by_city on city: public (backfill one version back)
    server a: version 5, lease ends at tick 14
    > a: find users.by_city Oslo
    a: users 1 city="Oslo"
    > drop index users.by_city
    plan for index users.by_city: write-only, delete-only, purge, absent
    > kill a
    a: killed
    > settle
    tick 8: version 6: index users.by_city is write-only
    tick 9: waiting for a until tick 14
    tick 14: version 7: index users.by_city is delete-only
    tick 15: version 8: index users.by_city is purge
    tick 16: purge of index users.by_city: 1 row, done
    tick 16: version 9: index users.by_city is absent
    > dump users
    users 1 city="Oslo"
    > audit
    audit: clean
    """)
}

test "a kept field has its values, and returns once the servers have caught up" {
  check_transcript("""
    > create table users name
    created table users
    > want field users.plan default free
    plan for field users.plan: delete-only, write-only, backfill, public
    > settle
    tick 1: version 2: field users.plan is delete-only
    tick 2: version 3: field users.plan is write-only
    tick 3: version 4: field users.plan is backfill
    tick 4: backfill of field users.plan: 0 rows, done
    tick 4: version 5: field users.plan is public
    > start old
    old: started at version 5
    > start new
    new: started at version 5
    > old: insert users 1 name=Ann plan=gold
    old: ok
    > old: insert users 2 name=Bob
    old: ok
    > drop field users.plan
    plan for field users.plan: write-only, delete-only, purge, absent
    > tick
    tick 5: version 6: field users.plan is write-only
    > new: refresh
    new: at version 6
    > new: update users 1 name=Anne
    new: ok
    > new: insert users 3 name=Cy
    new: ok
    > old: update users 2 plan=team
    old: ok
    > keep field users.plan
    plan for field users.plan: public
    > status
    version 6, tick 5
    table users (name): 3 rows
      field plan default "free": write-only (public one version back)
    server old: version 5, lease ends at tick 14
    server new: version 6, lease ends at tick 15
    > new: get users 1
    new: users 1 name="Anne"
    > tick
    tick 6: waiting for old until tick 14
    > old: refresh
    old: at version 6
    > tick
    tick 7: version 7: field users.plan is public
    > new: refresh
    new: at version 7
    > new: scan users
    new: users 1 name="Anne" plan="gold"
    new: users 2 name="Bob" plan="team"
    new: users 3 name="Cy" plan="free"
    > old: get users 1
    old: users 1 name="Anne"
    > audit
    audit: clean
    """)
}

test "a kept backfill resumes at the same row, with the same last key" {
  check_transcript("""
    > create table t x
    created table t
    > start a
    a: started at version 1
    > a: insert t 1 x=p
    a: ok
    > a: insert t 2 x=q
    a: ok
    > a: insert t 3 x=p
    a: ok
    > want index t.i on x
    plan for index t.i: delete-only, write-only, backfill, public
    > tick
    tick 1: version 2: index t.i is delete-only
    > a: refresh
    a: at version 2
    > tick
    tick 2: version 3: index t.i is write-only
    > a: refresh
    a: at version 3
    > tick 2
    tick 3: version 4: index t.i is backfill
    tick 4: backfill of index t.i: 2 rows
    > drop index t.i
    plan for index t.i: delete-only, purge, absent
    > tick
    tick 5: waiting for a until tick 12
    > a: insert t 9 x=p
    a: ok
    > keep index t.i
    plan for index t.i: public
    > status
    version 4, tick 5
    table t (x): 4 rows
      index i on x: backfill (write-only one version back), resumes at row 3
    server a: version 3, lease ends at tick 12
    > a: refresh
    a: at version 4
    > settle
    tick 6: backfill of index t.i: 1 row, done
    tick 6: version 5: index t.i is public
    > a: refresh
    a: at version 5
    > a: find t.i p
    a: t 1 x="p"
    a: t 3 x="p"
    a: t 9 x="p"
    > audit
    audit: clean
    """)
}

test "an element that's delete-only on its way in can be kept, while another leaves" {
  check_transcript("""
    > create table t x
    created table t
    > want index t.i on x
    plan for index t.i: delete-only, write-only, backfill, public
    > want field t.f default d
    plan for field t.f: delete-only, write-only, backfill, public
    > tick
    tick 1: version 2: field t.f is delete-only
    tick 1: version 2: index t.i is delete-only
    > drop index t.i
    plan for index t.i: purge, absent
    > drop field t.f
    plan for field t.f: purge, absent
    > keep field t.f
    plan for field t.f: write-only, backfill, public
    > settle
    tick 2: version 3: field t.f is write-only
    tick 2: version 3: index t.i is purge
    tick 3: purge of index t.i: 0 rows, done
    tick 3: version 4: field t.f is backfill
    tick 3: version 4: index t.i is absent
    tick 4: backfill of field t.f: 0 rows, done
    tick 4: version 5: field t.f is public
    > status
    version 5, tick 4
    table t (x): 0 rows
      field f default "d": public (backfill one version back)
    > audit
    audit: clean
    """)
}

test "keep refuses what's missing, isn't being removed, or has gone too far" {
  check_transcript("""
    > create table t x
    created table t
    > keep index u.i
    refused: there is no table u
    > keep field t.x
    refused: there is no required field x
    > want index t.j on x
    plan for index t.j: delete-only, write-only, backfill, public
    > drop index t.j
    index t.j is withdrawn
    > keep index t.j
    refused: there is no index j
    > want index t.i on x
    plan for index t.i: delete-only, write-only, backfill, public
    > want field t.f default d
    plan for field t.f: delete-only, write-only, backfill, public
    > keep index t.i
    refused: i isn't being removed
    > settle
    tick 1: version 2: field t.f is delete-only
    tick 1: version 2: index t.i is delete-only
    tick 2: version 3: field t.f is write-only
    tick 2: version 3: index t.i is write-only
    tick 3: version 4: field t.f is backfill
    tick 3: version 4: index t.i is backfill
    tick 4: backfill of field t.f: 0 rows, done
    tick 4: backfill of index t.i: 0 rows, done
    tick 4: version 5: field t.f is public
    tick 4: version 5: index t.i is public
    > keep field t.f
    refused: f isn't being removed
    > drop index t.i
    plan for index t.i: write-only, delete-only, purge, absent
    > drop field t.f
    plan for field t.f: write-only, delete-only, purge, absent
    > tick 2
    tick 5: version 6: field t.f is write-only
    tick 5: version 6: index t.i is write-only
    tick 6: version 7: field t.f is delete-only
    tick 6: version 7: index t.i is delete-only
    > keep index t.i
    refused: it's too late to keep i
    > tick
    tick 7: version 8: field t.f is purge
    tick 7: version 8: index t.i is purge
    > keep field t.f
    refused: it's too late to keep f
    > settle
    tick 8: purge of field t.f: 0 rows, done
    tick 8: purge of index t.i: 0 rows, done
    tick 8: version 9: field t.f is absent
    tick 8: version 9: index t.i is absent
    > keep field t.f
    refused: there is no required field f
    > audit
    audit: clean
    """)
}
