// An index of one or more columns has an entry for each row, whichever version writes it. The tests
// of unique indexes are in uniqueness.tests.
import ./transcripts { check_transcript }

test "values are compared column by column, and a null is no text" {
  check_transcript("""
    > create table t x y
    created table t
    > want unique index t.i on x y
    plan for index t.i: delete-only, write-only, backfill, public
    > settle
    tick 1: version 2: index t.i is delete-only
    tick 2: version 3: index t.i is write-only
    tick 3: version 4: index t.i is backfill
    tick 4: backfill of index t.i: 0 rows, done
    tick 4: version 5: index t.i is public
    > start a
    a: started at version 5
    > a: insert t 1 x=ab y=c
    a: ok
    > a: insert t 2 x=a y=bc
    a: ok
    > a: insert t 3 x="a b" y=c
    a: ok
    > a: insert t 4 x=a y="b c"
    a: ok
    > a: insert t 5 x=a y="null"
    a: ok
    > a: insert t 6 x=a y=""
    a: ok
    > a: insert t 7 x=a
    a: ok
    > a: insert t 8 x="" y=a
    a: ok
    > a: insert t 9 x=a y=""
    a: refused: i already has "a" ""
    > a: find t.i a
    a: t 2 x="a" y="bc"
    a: t 4 x="a" y="b c"
    a: t 5 x="a" y="null"
    a: t 6 x="a" y=""
    a: t 7 x="a"
    > a: find t.i a ""
    a: t 6 x="a" y=""
    > a: find t.i a b
    a: no rows
    > dump t
    t 1 x="ab" y="c"
    t 2 x="a" y="bc"
    t 3 x="a b" y="c"
    t 4 x="a" y="b c"
    t 5 x="a" y="null"
    t 6 x="a" y=""
    t 7 x="a"
    t 8 x="" y="a"
    t.i "" "a" -> 8
    t.i "a" null -> 7
    t.i "a" "" -> 6
    t.i "a" "b c" -> 4
    t.i "a" "bc" -> 2
    t.i "a" "null" -> 5
    t.i "a b" "c" -> 3
    t.i "ab" "c" -> 1
    > audit
    audit: clean
    """)
}

test "a delete-only server that changes a later column removes the entry" {
  check_transcript("""
    > create table t x y z
    created table t
    > start old
    old: started at version 1
    > start new
    new: started at version 1
    > want index t.i on z x y
    plan for index t.i: delete-only, write-only, backfill, public
    > tick
    tick 1: version 2: index t.i is delete-only
    > old: refresh
    old: at version 2
    > new: refresh
    new: at version 2
    > tick
    tick 2: version 3: index t.i is write-only
    > new: refresh
    new: at version 3
    > new: insert t 1 x=a y=b z=c
    new: ok
    > new: insert t 2 y=b z=c
    new: ok
    > new: insert t 3 x=a z=c
    new: ok
    > dump t
    t 1 x="a" y="b" z="c"
    t 2 y="b" z="c"
    t 3 x="a" z="c"
    t.i "c" null "b" -> 2
    t.i "c" "a" null -> 3
    t.i "c" "a" "b" -> 1
    > old: update t 1 y=d
    old: ok
    > old: delete t 3
    old: ok
    > dump t
    t 1 x="a" y="d" z="c"
    t 2 y="b" z="c"
    t.i "c" null "b" -> 2
    > audit
    audit: clean
    > kill old
    old: killed
    > settle
    tick 3: waiting for old until tick 11
    tick 11: version 4: index t.i is backfill
    tick 12: backfill of index t.i: 2 rows, done
    tick 12: version 5: index t.i is public
    > new: refresh
    new: at version 5
    > new: find t.i c
    new: t 1 x="a" y="d" z="c"
    new: t 2 y="b" z="c"
    > new: find t.i c a d
    new: t 1 x="a" y="d" z="c"
    > new: find t.i c b
    new: no rows
    > audit
    audit: clean
    """)
}

test "an index may have a field in a later column, whose default is a value" {
  check_transcript(
    """
      > create table t x y
      created table t
      > want field t.plan default free
      plan for field t.plan: delete-only, write-only, backfill, public
      > want index t.i on x plan
      refused: there is no readable column plan
      > settle
      tick 1: version 2: field t.plan is delete-only
      tick 2: version 3: field t.plan is write-only
      tick 3: version 4: field t.plan is backfill
      tick 4: backfill of field t.plan: 0 rows, done
      tick 4: version 5: field t.plan is public
      > want index t.i on x nope gone
      refused: there is no readable column nope
      > want unique index t.i on x plan
      plan for index t.i: delete-only, write-only, backfill, public
      > want index t.j on y
      plan for index t.j: delete-only, write-only, backfill, public
      > drop field t.plan
      refused: plan is used by the index i
      > start a
      a: started at version 5
      > a: find t.i p free more
      a: refused: there is no readable index i
      > settle
      tick 5: version 6: index t.i is delete-only
      tick 5: version 6: index t.j is delete-only
      tick 6: version 7: index t.i is write-only
      tick 6: version 7: index t.j is write-only
      tick 7: version 8: index t.i is backfill
      tick 7: version 8: index t.j is backfill
      tick 8: backfill of index t.i: 0 rows, done
      tick 8: backfill of index t.j: 0 rows, done
      tick 8: version 9: index t.i is public
      tick 8: version 9: index t.j is public
      > a: refresh
      a: at version 9
      > a: insert t 1 x=p
      a: ok
      > a: insert t 2 x=p
      a: refused: i already has "p" "free"
      > a: insert t 2 x=p plan=paid
      a: ok
      > a: find t.i p free
      a: t 1 plan="free" x="p"
      > a: find t.j p q
      a: refused: j has only 1 column
      > drop index t.i
      plan for index t.i: write-only, delete-only, purge, absent
      > settle
      tick 9: version 10: index t.i is write-only
      tick 10: version 11: index t.i is delete-only
      tick 11: version 12: index t.i is purge
      tick 12: purge of index t.i: 2 rows, done
      tick 12: version 13: index t.i is absent
      > drop field t.plan
      plan for field t.plan: write-only, delete-only, purge, absent
      > want index t.k on y plan nope
      refused: plan is being removed
      > settle
      tick 13: version 14: field t.plan is write-only
      tick 14: version 15: field t.plan is delete-only
      tick 15: version 16: field t.plan is purge
      tick 16: purge of field t.plan: 2 rows, done
      tick 16: version 17: field t.plan is absent
      > dump t
      t 1 x="p"
      t 2 x="p"
      > audit
      audit: clean
      """,
    lease: 1,
  )
}
