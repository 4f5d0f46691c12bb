# db/ is what this script left, with --batch 1 --lease 1, in a build whose indexes had one column.
create table t x y
start a
a: insert t 1 x=p y=same
a: insert t 2 x="" y=same
a: insert t 3 x="null"
a: insert t 4 y=same

# The settle is saved as a snapshot.
want unique index t.i on x
settle

# All that follows stays in the log, and leaves a backfill under way.
want index t.j on y
tick 4
a: refresh
a: insert t 5 x=q y=other
status
dump t
