// A backfill or a purge stops at its last key, however the table grows.
import server/scenarios
import ./main { with_users }
import ./transcripts { check_run, check_transcript }

test "a backfill visits a row that's added ahead of it, and ends though its last row is deleted" {
  check_transcript("""
    > create table t x
    created table t
    > start a
    a: started at version 1
    > a: insert t 10 x=p
    a: ok
    > a: insert t 20 x=q
    a: ok
    > a: insert t 30 x=r
    a: ok
    > want field t.f default d
    plan for field t.f: delete-only, write-only, backfill, public
    > tick
    tick 1: version 2: field t.f is delete-only
    > a: refresh
    a: at version 2
    > tick
    tick 2: version 3: field t.f is write-only
    > a: refresh
    a: at version 3
    > tick
    tick 3: version 4: field t.f is backfill
    > a: refresh
    a: at version 4
    > a: delete t 30
    a: ok
    > a: insert t 25 x=s
    a: ok
    > a: insert t 31 x=u
    a: ok
    > a: insert t 32 x=v
    a: ok
    > tick 2
    tick 4: backfill of field t.f: 2 rows
    tick 5: backfill of field t.f: 1 row, done
    tick 5: version 5: field t.f is public
    > a: refresh
    a: at version 5
    > a: scan t
    a: t 10 f="d" x="p"
    a: t 20 f="d" x="q"
    a: t 25 f="d" x="s"
    a: t 31 f="d" x="u"
    a: t 32 f="d" x="v"
    > audit
    audit: clean
    """)
}

test "the backfill of a table that was empty visits no row, not even one with the lowest key" {
  check_transcript(
    """
      > create table t x
      created table t
      > start a
      a: started at version 1
      > start old
      old: started at version 1
      > want unique index t.i on x
      plan for index t.i: delete-only, write-only, backfill, public
      > tick
      tick 1: version 2: index t.i is delete-only
      > a: refresh
      a: at version 2
      > old: refresh
      old: at version 2
      > tick
      tick 2: version 3: index t.i is write-only
      > a: refresh
      a: at version 3
      > old: refresh
      old: at version 3
      > tick
      tick 3: version 4: index t.i is backfill
      > a: refresh
      a: at version 4
      > old: insert t -9223372036854775808 x=p
      old: ok
      > a: insert t 1 x=p
      a: refused: i already has "p"
      > a: insert t 1 x=q
      a: ok
      > old: refresh
      old: at version 4
      > tick
      tick 4: backfill of index t.i: 0 rows, done
      tick 4: version 5: index t.i is public
      > dump t
      t -9223372036854775808 x="p"
      t 1 x="q"
      t.i "p" -> -9223372036854775808
      t.i "q" -> 1
      > audit
      audit: clean
      """,
    batch: 1,
  )
}

test "a duplicate above the last key reverses a unique index, whose purge has its own last key" {
  check_transcript(
    """
      > create table t x
      created table t
      > start a
      a: started at version 1
      > a: insert t 1 x=p
      a: ok
      > a: insert t 2 x=q
      a: ok
      > want unique index t.i on x
      plan for index t.i: delete-only, write-only, backfill, public
      > tick
      tick 1: version 2: index t.i is delete-only
      > a: refresh
      a: at version 2
      > tick
      tick 2: version 3: index t.i is write-only
      > a: refresh
      a: at version 3
      > tick
      tick 3: version 4: index t.i is backfill
      > a: refresh
      a: at version 4
      > a: insert t 3 x=q
      a: ok
      > tick 2
      tick 4: backfill of index t.i: 1 row
      tick 5: backfill of index t.i: 1 row
      tick 5: reversing index t.i: rows 2 and 3 both have "q"
      tick 5: version 5: index t.i is delete-only
      > a: refresh
      a: at version 5
      > tick
      tick 6: version 6: index t.i is purge
      > a: refresh
      a: at version 6
      > a: insert t 4 x=r
      a: ok
      > settle
      tick 7: purge of index t.i: 1 row
      tick 8: purge of index t.i: 1 row
      tick 9: purge of index t.i: 1 row, done
      tick 9: version 7: index t.i is absent
      > dump t
      t 1 x="p"
      t 2 x="q"
      t 3 x="q"
      t 4 x="r"
      > audit
      audit: clean
      """,
    batch: 1,
  )
}

test "rising keys delay neither a backfill nor a purge, even in a later run" with scenarios {
  with_users(() => {
    check_run(
      "db --batch 1",
      """
        > create table t x
        created table t
        > start a
        a: started at version 1
        > a: insert t 1 x=p
        a: ok
        > a: insert t 2 x=q
        a: ok
        > want index t.i on x
        plan for index t.i: delete-only, write-only, backfill, public
        > tick
        tick 1: version 2: index t.i is delete-only
        > a: refresh
        a: at version 2
        > tick
        tick 2: version 3: index t.i is write-only
        > a: refresh
        a: at version 3
        > tick
        tick 3: version 4: index t.i is backfill
        > a: refresh
        a: at version 4
        > a: insert t 3 x=r
        a: ok
        > tick
        tick 4: backfill of index t.i: 1 row
        > a: insert t 4 x=s
        a: ok
        """,
    )

    check_run(
      "db --batch 2",
      """
        > start a
        a: started at version 4
        > a: insert t 5 x=r
        a: ok
        > tick
        tick 1: backfill of index t.i: 1 row, done
        tick 1: version 5: index t.i is public
        > a: refresh
        a: at version 5
        > a: find t.i r
        a: t 3 x="r"
        a: t 5 x="r"
        > audit
        audit: clean
        > drop index t.i
        plan for index t.i: write-only, delete-only, purge, absent
        > tick
        tick 2: version 6: index t.i is write-only
        > a: refresh
        a: at version 6
        > tick
        tick 3: version 7: index t.i is delete-only
        > a: refresh
        a: at version 7
        > tick
        tick 4: version 8: index t.i is purge
        > a: refresh
        a: at version 8
        > a: insert t 6 x=u
        a: ok
        > a: insert t 7 x=v
        a: ok
        > tick 3
        tick 5: purge of index t.i: 2 rows
        tick 6: purge of index t.i: 2 rows
        tick 7: purge of index t.i: 1 row, done
        tick 7: version 9: index t.i is absent
        > dump t
        t 1 x="p"
        t 2 x="q"
        t 3 x="r"
        t 4 x="s"
        t 5 x="r"
        t 6 x="u"
        t 7 x="v"
        > audit
        audit: clean
        """,
    )
  })
}
