// These tests run the real main on a simulated machine.
import server/scenarios { CommandResult, check_all_or_nothing, check_concurrent, run_command }

const setup = """
  create table users name
  start a
  a: insert users 1 name=Ann
  a: insert users 2 name=Bob
  """

const swap = """
  start a
  a: begin
  a: update users 1 name=Bob
  a: update users 2 name=Ann
  a: commit
  """

const show = "start a\na: scan users\naudit"

// Runs a test's commands on a machine whose folder "db" has two users.
fn with_users(scene: fn()) {
  files: List<(Str, [u8])> = [
    ("swap", swap),
    ("show", show),
    ("leave", "start a\na: delete users 1"),
  ]
  scenarios.run(main, autostart: false, files: files, () => {
    expect run_command("db", input: setup).exit_code == 0
    scene()
  })
}

test "a later run finds what was committed, and not what was left open" with scenarios {
  with_users(() => {
    expect run_command("db", input: "start a\na: begin\na: delete users 1").exit_code == 0
    expect run_command("db show") == CommandResult {
      stdout: """
        a: started at version 1
        a: users 1 name="Ann"
        a: users 2 name="Bob"
        audit: clean

        """,
    }
  })
}

test "a script with a mistake isn't run at all" with scenarios {
  with_users(() => {
    expect run_command("db", input: "start a\na: delete users 1\na: fly") == CommandResult {
      exit_code: 2,
      stderr: "steps: line 3, column 4: expected something that a server does\n",
    }

    expect run_command("db show").stdout.contains("Ann")
  })
}

test "a script or an option that can't be used exits with 2" with scenarios {
  with_users(() => {
    expect run_command("db x")
      == CommandResult { exit_code: 2, stderr: "steps: \"x\": no such file or folder\n" }
    expect run_command("db", input: [0xff])
      == CommandResult { exit_code: 2, stderr: "steps: the script isn't UTF-8\n" }
    expect run_command("db show --lease 0").exit_code == 2
  })
}

test "whatever fails, a transaction is saved whole or not at all" with scenarios {
  with_users(() => check_all_or_nothing("db swap", reads: ["db show"]))
}

test "two runs on one folder don't mix" with scenarios {
  with_users(() => check_concurrent("db swap", "db leave", reads: ["db show"], busy: [
    "another process",
  ]))
}
