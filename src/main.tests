// The command's options and exit codes. These tests run the real main on a simulated machine, as
// those in other files do through `with_users` and `with_empty_folder`.
import bytes
import server/scenarios { CommandResult, run_command }
import ./databases { Database }
import ./samples { by_name }

const setup = """
  create table users name
  start a
  a: insert users 1 name=Ann
  a: insert users 2 name=Bob
  """

const swap = """
  start a
  a: begin
  a: update users 1 name=Bob
  a: update users 2 name=Ann
  a: commit
  """

const show = "start a\na: scan users\naudit"

// A stand-in for a faulty writer. It misspells Ann and Rex in their index entries, which are saved
// before the rows.
fn damage(_: Str) -> u8 {
  {
    var (store, database) = stores.open("db")
    var saved = bytes.encode(database)
    saved[saved.find_bytes("Ann") else panic("Ann is saved")] = 'I'
    if saved.find_bytes("Rex") is some(at) { saved[at] = 'T' }
    damaged = bytes.try_decode<Database>(saved) else panic("the layout is intact")

    // A sweep this large is saved as a snapshot.
    store.save([:sweep("users", by_name, 9)], damaged)
  } catch _ {
    return 1
  }

  0
}

// Runs a test's commands on a machine whose folder "db" has two users.
pub fn with_users(scene: fn()) {
  files: List<(Str, [u8])> = [
    ("swap", swap),
    ("show", show),
    ("leave", "start a\na: delete users 1"),
  ]
  scenarios.run(main, autostart: false, files: files, other_programs: damage, () => {
    expect run_command("db", input: setup).exit_code == 0
    scene()
  })
}

// Runs a test's commands on a machine whose folder "db" has been created, and has no tables.
pub fn with_empty_folder(scene: fn()) {
  scenarios.run(main, autostart: false, () => {
    expect run_command("db", input: "status").exit_code == 0
    scene()
  })
}

test "a script with a mistake isn't run at all" with scenarios {
  with_users(() => {
    expect run_command("db", input: "start a\na: delete users 1\na: fly") == CommandResult {
      exit_code: 2,
      stderr: "steps: line 3, column 4: expected something that a server does\n",
    }

    expect run_command("db show").stdout.contains("Ann")
  })
}

test "a script or an option that can't be used exits with 2" with scenarios {
  with_users(() => {
    expect run_command("db x")
      == CommandResult { exit_code: 2, stderr: "steps: \"x\": no such file or folder\n" }
    expect run_command("db", input: [0xff])
      == CommandResult { exit_code: 2, stderr: "steps: the script isn't UTF-8\n" }
    expect run_command("db show --lease 0").exit_code == 2
  })
}

test "--lease and --batch set the pace, and otherwise it's 10 ticks and all of a small table"
    with scenarios {
  with_users(() => {
    paced =
      run_command("db --lease 3 --batch 1", input: "start a\nwant field users.x default 1\nsettle")
    expect paced.stdout.contains("waiting for a until tick 3\n")
    expect paced.stdout.contains("backfill of field users.x: 1 row\n")

    plain = run_command("db", input: "start a\nwant field users.y default 1\nsettle")
    expect plain.stdout.contains("waiting for a until tick 10\n")
    expect plain.stdout.contains("backfill of field users.y: 2 rows, done\n")
  })
}

test "an audit reads the stored records, and exits with 1 if they disagree" with scenarios {
  with_users(() => {
    expect run_command("db", input: "want index users.by_name on name\nsettle").exit_code == 0
    expect run_command("", program: "damage").exit_code == 0
    expect run_command("db", input: "audit") == CommandResult {
      exit_code: 1,
      stdout: """
        audit: users: by_name has an orphaned entry "Inn" -> 1
        audit: users: by_name is missing the entry "Ann" -> 1

        """,
    }
  })
}

const more_tables = """
  create table pets name
  create table toys name
  start a
  a: insert pets 1 name=Rex
  want index users.by_name on name
  want index pets.by_name on name
  settle
  """

test "an audit reports every table, and a later clean one doesn't clear the exit code"
    with scenarios {
  with_users(() => {
    expect run_command("db", input: more_tables).exit_code == 0
    expect run_command("", program: "damage").exit_code == 0
    expect run_command("db", input: "audit") == CommandResult {
      exit_code: 1,
      stdout: """
        audit: users: by_name has an orphaned entry "Inn" -> 1
        audit: users: by_name is missing the entry "Ann" -> 1
        audit: pets: by_name has an orphaned entry "Tex" -> 1
        audit: pets: by_name is missing the entry "Rex" -> 1

        """,
    }

    repair = "audit\ndrop index users.by_name\ndrop index pets.by_name\nsettle\naudit"
    repaired = run_command("db", input: repair)
    expect repaired.exit_code == 1 and repaired.stdout.ends_with("audit: clean\n")
  })
}
