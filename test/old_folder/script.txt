# db/ is what this script left, with --batch 1, in a build whose sweeps had no last key.
create table t x
start a
a: insert t 1 x=p
a: insert t 2 x=q
want index t.i on x
tick 3
a: refresh
tick
a: refresh
tick
a: refresh
a: insert t 3 x=r

# The second of these ticks is saved as a snapshot, with the backfill under way.
tick 2

# With this many other rows, all that follows stays in the log.
create table u
a: insert u 1
a: insert u 2
a: insert u 3
a: insert u 4
a: insert u 5
a: insert u 6
a: insert u 7
a: insert u 8
a: insert u 9
a: insert u 10
a: insert u 11
a: insert u 12
a: insert u 13
a: insert u 14
a: insert u 15
a: insert u 16
a: insert u 17
a: insert u 18
a: insert u 19
a: insert u 20
tick
a: refresh
drop index t.i
tick
a: refresh
tick
a: refresh
tick
a: refresh

# The purge chases rows 4 and 5, while a field makes new versions.
a: insert t 4 x=s
a: insert t 5 x=t
tick 2
want field t.f default d
tick
a: refresh
tick
a: refresh
tick
a: refresh

# The field's backfill is left under way.
tick
a: insert t 6 x=u
status
dump t
