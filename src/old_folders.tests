// A folder that an earlier build wrote opens as it was reported, and its changes carry on.
import server/scenarios { run_command, write_file }
import ./main { with_users }
import ./transcripts { check_run }

// The script beside this folder says what it has been through.
const old_folder: [(Str, [u8])] = embed "../test/old_folder/db/"

test "a folder whose sweeps had no last key opens as it was reported, and carries on"
    with scenarios {
  with_users(() => {
    for (name, contents) in old_folder { write_file("db/{name}", contents) }
    check_run(
      "db",
      """
        > status
        version 11, tick 0
        table t (x): 6 rows
          field f default "d": backfill (write-only one version back), resumes at row 2
        table u (): 20 rows
        > dump t
        t 1 f="d" x="p"
        t 2 x="q"
        t 3 x="r"
        t 4 x="s"
        t 5 x="t"
        t 6 f="d" x="u"
        > settle
        tick 1: backfill of field t.f: 5 rows, done
        tick 1: version 12: field t.f is public
        > audit
        audit: clean
        """,
    )

    // The next sweep has a last key.
    expect run_command("db", input: "drop field t.f\ntick 3\nstart a\na: insert t 7").exit_code == 0
    check_run(
      "db",
      """
        > settle
        tick 1: purge of field t.f: 6 rows, done
        tick 1: version 16: field t.f is absent
        > audit
        audit: clean
        """,
    )
  })
}

const one_column_folder: [(Str, [u8])] = embed "../test/one_column_folder/db/"

test "a folder whose indexes had one column opens as it was reported, and carries on"
    with scenarios {
  with_users(() => {
    for (name, contents) in one_column_folder { write_file("db/{name}", contents) }
    check_run(
      "db",
      """
        > status
        version 8, tick 0
        table t (x y): 5 rows
          unique index i on x: public
          index j on y: backfill (write-only one version back), resumes at row 2
        > dump t
        t 1 x="p" y="same"
        t 2 x="" y="same"
        t 3 x="null"
        t 4 y="same"
        t 5 x="q" y="other"
        t.i "" -> 2
        t.i "null" -> 3
        t.i "p" -> 1
        t.i "q" -> 5
        t.j "other" -> 5
        t.j "same" -> 1
        > settle
        tick 1: backfill of index t.j: 3 rows, done
        tick 1: version 9: index t.j is public
        """,
    )

    check_run(
      "db",
      """
        > start a
        a: started at version 9
        > a: find t.j same
        a: t 1 x="p" y="same"
        a: t 2 x="" y="same"
        a: t 4 y="same"
        > a: update t 4 x=""
        a: refused: i already has ""
        > audit
        audit: clean
        """,
    )
  })
}
