// How the command reads comments, spacing, line ends and unusual characters, and what it says of a
// script that it can't read. The parser's own tests are in scripts.tests.
import server/scenarios { CommandResult, run_command, write_file }
import ./main { with_empty_folder, with_users }
import ./transcripts { check_run }

test "a # inside a word is refused, and doesn't drop the rest of its line" with scenarios {
  with_users(() => {
    (line, column) = each(("a: update users 1 name=C# city=Oslo", 25), ("a: delete users 2#3", 18))
    before = run_command("db show")
    expect run_command("db", input: "start a\na: insert users 3\n{line}") == CommandResult {
      exit_code: 2,
      stderr: "steps: line 3, column {column}: a value with # needs quotes\n",
    }

    expect run_command("db show") == before
  })
}

test "a # starts a comment after a space or a tab, and is text inside quotes" with scenarios {
  script = """
    #people
    create table t lang city #two columns
      # indented
    start a\t# after a tab
    a: insert t -1 lang="C#" city=Oslo # fine
    a: scan t
    """

  with_users(() => {
    expect run_command("db", input: script) == CommandResult {
      stdout: """
        created table t
        a: started at version 1
        a: ok
        a: t -1 city="Oslo" lang="C#"

        """,
    }
  })
}

test "a table's name that runs into a key is refused" with scenarios {
  with_users(() => {
    expect run_command("db", input: "create table t\nstart a\na: insert t -1").exit_code == 0
    expect run_command("db", input: "start a\na: delete t-1\n") == CommandResult {
      exit_code: 2,
      stderr: "steps: line 2, column 12: expected a space before the key\n",
    }

    expect run_command("db", input: "start a\na: delete t -1").stdout.ends_with("a: ok\n")
  })
}

test "a repeated column, or values that run together, make a script unreadable" with scenarios {
  (script, message) = each(
    ("want index t.i on x y x", "line 2, column 23: x is given twice"),
    ("start a\na: find t.i \"p\"\"q\"", "line 3, column 16: expected a space before the value"),
  )

  with_empty_folder(() => {
    expect run_command("db", input: "create table t x y\n{script}\n")
      == CommandResult { exit_code: 2, stderr: "steps: {message}\n" }
  })
}

test "a keep without index or field makes a script unreadable" with scenarios {
  with_empty_folder(() => {
    expect run_command("db", input: "create table t x\nkeep t.i\n") == CommandResult {
      exit_code: 2,
      stderr: "steps: line 2, column 6: expected index or field\n",
    }
  })
}

test "a lone CR ends a statement" with scenarios {
  with_empty_folder(() => {
    expect run_command("db", input: "create table v a b\rstart s\rstatus\r") == CommandResult {
      stdout: """
        created table v
        s: started at version 1
        version 1, tick 0
        table v (a b): 0 rows
        server s: version 1, lease ends at tick 10

        """,
    }
  })
}

test "a lone CR ends a comment, and line ends may be mixed" with scenarios {
  script = "# hi\rcreate table v a\r# next\r\nstart s # one server\rs: insert v 1 a=x\r\r\n\ndump v"
  with_empty_folder(() => {
    expect run_command("db", input: script)
      == CommandResult { stdout: "created table v\ns: started at version 1\ns: ok\nv 1 a=\"x\"\n" }
  })
}

test "a lone CR counts toward a mistake's line, and a quoted value can't span one" with scenarios {
  script = "status\rstatus\r\n\rs: insert v 1 a=\"x\ry\"\n"
  with_empty_folder(() => {
    expect run_command("db", input: script) == CommandResult {
      exit_code: 2,
      stderr: "steps: line 4, column 19: expected a closing quote\n",
    }
  })
}

test "a direction mark is stored, compared and printed like any other character" with scenarios {
  with_empty_folder(() => {
    check_run(
      "db",
      """
        > create table t a
        created table t
        > want unique index t.u on a
        plan for index t.u: delete-only, write-only, backfill, public
        > settle
        tick 1: version 2: index t.u is delete-only
        tick 2: version 3: index t.u is write-only
        tick 3: version 4: index t.u is backfill
        tick 4: backfill of index t.u: 0 rows, done
        tick 4: version 5: index t.u is public
        > start s
        s: started at version 5
        > s: insert t 1 a="x\u{200f}"
        s: ok
        > s: insert t 2 a="x\u{200e}"
        s: ok
        > s: insert t 3 a="x\u{61c}"
        s: ok
        > s: insert t 4 a=x
        s: ok
        > s: insert t 5 a="x\u{200f}"
        s: refused: u already has "x\u{200f}"
        """,
    )

    check_run(
      "db",
      """
        > start s
        s: started at version 5
        > s: find t.u "x\u{200f}"
        s: t 1 a="x\u{200f}"
        > s: find t.u x
        s: t 4 a="x"
        > dump t
        t 1 a="x\u{200f}"
        t 2 a="x\u{200e}"
        t 3 a="x\u{61c}"
        t 4 a="x"
        t.u "x" -> 4
        t.u "x\u{61c}" -> 3
        t.u "x\u{200e}" -> 2
        t.u "x\u{200f}" -> 1
        > audit
        audit: clean
        """,
    )
  })
}

test "a direction override still makes a script unreadable" with scenarios {
  script = "create table t a\nstart s\ns: insert t 1 a=\"x\u{202e}y\"\n"
  with_empty_folder(() => {
    expect run_command("db", input: script) == CommandResult {
      exit_code: 2,
      stderr: "steps: line 3, column 19: a value can't hold a control character\n",
    }
  })
}

test "a script file may have the lowest and highest keys and escapes, but no key past those"
    with scenarios {
  script = """
    create table t x
    start a
    a: insert t 9223372036854775807 x="say \\"hi\\" \\\\ bye"
    a: insert t -9223372036854775808 x="null"
    a: insert t 0 x=null
    a: insert t 0
    a: delete t 5
    want index t.i on x
    kill a
    settle
    dump t
    audit
    """

  with_empty_folder(() => {
    write_file("script.txt", script)
    expect run_command("db script.txt --lease 1 --batch 1") == CommandResult {
      stdout: """
        created table t
        a: started at version 1
        a: ok
        a: ok
        a: ok
        a: refused: row 0 already exists
        a: refused: there is no row 5
        plan for index t.i: delete-only, write-only, backfill, public
        a: killed
        tick 1: version 2: index t.i is delete-only
        tick 2: version 3: index t.i is write-only
        tick 3: version 4: index t.i is backfill
        tick 4: backfill of index t.i: 1 row
        tick 5: backfill of index t.i: 1 row
        tick 6: backfill of index t.i: 1 row, done
        tick 6: version 5: index t.i is public
        t -9223372036854775808 x="null"
        t 0
        t 9223372036854775807 x="say \\"hi\\" \\\\ bye"
        t.i "null" -> -9223372036854775808
        t.i "say \\"hi\\" \\\\ bye" -> 9223372036854775807
        audit: clean

        """,
    }

    too_high = run_command("db", input: "start a\na: delete t 0\na: get t 9223372036854775808\n")
    expect too_high.exit_code == 2 and too_high.stdout == "" and too_high.stderr.contains("64-bit")
  })
}
