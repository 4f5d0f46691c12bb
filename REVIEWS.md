# Reviews

## 2027-01-08, of b989302
The code is as the last review found it, so that review's bug stands. This one found two more, both about
speed, and both need a large table. No wrong answer or lost data was found.

### Bug 1: a `find` in a transaction is slowed by every row that the transaction has taken out of its answer
A transaction marks a million jobs as done. It then adds 500 more, and finds and finishes each:

    awk -v n=1000000 -v m=500 'BEGIN {
      print "create table jobs state\nwant index jobs.i on state\nsettle\nstart s\ns: begin"
      for (i = 0; i < n; i++) print "s: insert jobs " i " state=todo"
      print "s: commit\ns: begin"
      for (i = 0; i < n; i++) print "s: update jobs " i " state=done"
      for (i = n; i < n + m; i++)
        print "s: insert jobs " i " state=todo\ns: find jobs.i todo\ns: update jobs " i " state=done"
      print "s: commit"
    }' | tmp/main db > /dev/null

That should take a few seconds, since each `find` returns one row, and nobody else writes. It takes 192 s,
which is about 0.4 s for each `find`. With `m=0` it takes 3 s. With a `commit` and a `begin` after the
million updates it takes 5 s, and finds the same rows. README.md names only `scan`, `commit` and a first
`find` as slow in a long transaction.

### Bug 2: a unique index that has many entries with one value is slow to refuse a write
Start from the folder that the last review's first command leaves, in which a write-only unique index has a
million entries for "x". Then, with the default options:

    awk 'BEGIN { print "start s"; for (i = 1; i <= 100000; i++) print "s: insert t -" i " a=x" }' |
      tmp/main db > /dev/null

Each insert is rightly refused with `u already has "x"`. That should take seconds, since one entry is
enough to refuse it, and nothing is saved. It takes 236 s. The same inserts with a different value each
take 7 s, though they're all saved. No purge runs here, so check this case too once that bug is mended.

### For the owner to decide
- **A script whose lines end in a lone CR can do the wrong thing, as well as nothing.**
  `create table v a b\rstart s\rstatus\r` exits with 0, and makes a table with the columns
  `a b start s status`, which can't be dropped.
- **A value can't hold a direction mark,** such as U+200E or U+200F, which pasted Arabic or Hebrew text may
  have. The whole script is unreadable, with "a value can't hold a control character", and no escape can
  spell one.

### What was tried
- 4,000 random folders, each written by three runs drawn from this build and five earlier ones, oldest
  first. After each run, this build showed the same status and dump, and then kept elements at random and
  settled with a clean audit. Where the last two builds ran a script on a recent folder, this one printed
  the same.
- 1,950 real faults: a kill, an I/O error and a lasting full disk at each call that opens, reads, writes,
  syncs or renames a file. The run had sweeps, keeps and snapshots, and began after a finished run or a
  killed one. Every folder reopened with all that was printed, and at most one more statement.
- Folders that have had a checkpoint: cuts, flipped bits, missing files, a backup copied over them, and all
  343 mixes of the three files from seven dates. Only the known gap, a killed run's log cut short, lost rows
  without a refusal.
- Every Unicode character as a value. Each one that's accepted came back the same, and in order in its index.
- Odd folder names, a damaged or linked tables.count, closed standard streams, and a script from a pipe.
- Speed: keys that differ only in their high bits, falling keys, an emptied table, 50,000 delayed refreshes,
  300 drops and keeps, a 50 MB value, and another server's commits during a long transaction.

## 2027-01-07, of 5f1f449
One bug, which is about speed. No wrong answer or lost data was found, apart from the gaps below.

### Bug: purging a reversed unique index can take minutes, and so can every later opening
The index has to hold many entries with one value, and `--batch` has to be small. Here a million rows
share a value, and a server updates them while the index is write-only:

    awk -v n=1000000 'BEGIN {
      print "create table t a b\nstart s\ns: begin"
      for (i = 0; i < n; i++) print "s: insert t " i " a=x"
      print "s: commit\nwant unique index t.u on a\ntick\ns: refresh\ntick\ns: refresh\ns: begin"
      for (i = 0; i < n; i++) print "s: update t " i " b=y"
      print "s: commit"
    }' | tmp/main db > /dev/null
    echo settle | tmp/main db --batch 10 > /dev/null

The backfill reverses the index at once, and then it's purged. That should take a few seconds at any
batch size, since it visits each row once. With an index that isn't unique, dropping and purging the same
million entries takes 1.5 s at `--batch 1`. README.md gives 1 second to open a million rows.

Each line starts from the folder that the first command leaves. The answers were right.

| Script | `--batch` | Time |
|-|-|-|
| `settle` | 1000, the default | 2 s |
| `settle` | 10 | 124 s |
| `settle` | 1 | 18 minutes |
| `tick 100000` | 1 | 265 s |
| the same, and then a run of just `status` | | 228 s for the `status`, and 222 s for another. It took 0.6 s before the ticks |

For a quicker case, `settle` at `--batch 1` takes 1.3 s with 50,000 rows, 5.6 s with 100,000 and 18 s with
200,000.

### For the owner to decide
NOTES.md allows each of these, but they could hurt a user.
- **A killed run's reported rows can go missing, with exit code 0.** A run printed "ok" for 100 inserts and
  was killed. Two runs of `status` then showed 100 rows, and finished. With tables.0 cut to 2,000 bytes,
  the next showed 53 rows. Its only warning, on standard error, was that 14 bytes had been removed.
- **A kept field can come back as its default.** While a dropped field is write-only, a server that deletes
  a row and inserts it again can't read the field, so it can't carry the value over. After `keep`, a row
  that had `f="mine"` has the default.
- **A script whose lines end in a lone CR is one line.** If it starts with a comment, as
  `# hi\rcreate table v\rstatus\r` does, nothing is run or printed, and the exit code is 0.

### What was tried
- 10,800 random folders of four runs each, against a model written for this review: two lagging servers,
  transactions, kills, drops, keeps, reversals, and the lowest and highest keys. Every committed read and
  write agreed with it, every audit was clean, and each folder reopened as it was left.
- The open question in NOTES.md, by hand. `keep` is refused while the duplicate stands, and accepted once
  it's mended.
- Odd text and numbers: quotes, `#`, `null`, joiners, a byte order mark, CR LF, and the limits of keys and
  options.
- Files: a cut and a flipped bit at each byte in use, a missing file, links, one folder inside another, a
  folder replaced while in use, four runs at once, a closed or full output, and piping it into itself.
- 150 real kills during inserts, which lost nothing that was printed.
- A keep in a folder from the previous build. That build then refuses the folder, and leaves it intact.
- Size: a 4.5 GB snapshot, 5,000 tables, 5,000 servers, 2,000 columns, and 100 fields or indexes at once.
