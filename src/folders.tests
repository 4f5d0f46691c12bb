// What a run reported is in its folder, whatever interrupts it, and damage to the files is refused.
// The tests of the log's records are in stores.tests.
import random
import server/scenarios {
  CommandResult, check_all_or_nothing, check_concurrent, power_loss, read_file_bytes, run_command,
  write_file,
}
import ./main { with_users }

test "a later run finds what was committed, and not what was left open" with scenarios {
  with_users(() => {
    expect run_command("db", input: "start a\na: begin\na: delete users 1").exit_code == 0
    expect run_command("db show") == CommandResult {
      stdout: """
        a: started at version 1
        a: users 1 name="Ann"
        a: users 2 name="Bob"
        audit: clean

        """,
    }
  })
}

test "whatever fails, a transaction is saved whole or not at all" with scenarios {
  with_users(() => check_all_or_nothing("db swap", reads: ["db show"]))
}

test "two runs on one folder don't mix" with scenarios {
  with_users(() => check_concurrent("db swap", "db leave", reads: ["db show"], busy: [
    "another process",
  ]))
}

const migrate = """
  want unique index users.by_name on name
  want field users.plan default free
  tick
  tick
  tick
  start a
  a: insert users 0 name=Cy
  tick
  a: delete users 2
  settle
  """

test "whatever interrupts a schema change, what was printed is kept and it carries on"
    with scenarios {
  with_users(() => {
    first = simulate(() => run_command("db --batch 1", input: migrate))
    power_loss()

    found = run_command("db", input: "audit\nstatus\ndump users")
    expect found.exit_code == 0
    if first.stdout.contains("plan for field") { expect found.stdout.contains("field plan") }
    if first.stdout.contains("a: ok") { expect found.stdout.contains("users 0") }
    if first.stdout.contains("is public") { expect found.stdout.contains("name: public") }

    // The second run makes whichever changes the first didn't get to.
    expect run_command("db", input: migrate).exit_code == 0
    expect run_command("db", input: "dump users\naudit").stdout == """
      users 0 name="Cy" plan="free"
      users 1 name="Ann" plan="free"
      users.by_name "Ann" -> 1
      users.by_name "Cy" -> 0
      audit: clean

      """
  })
}

test "a log that was cut short is refused, and not opened without its last rows" with scenarios {
  with_users(() => {
    log = read_file_bytes("db/tables.0") else panic("the log starts in this file")
    write_file("db/tables.0", log[..each(0, log.find_bytes("Ann") else panic("Ann is saved"))])

    found = run_command("db show")
    expect found.exit_code == 3 and found.stdout == "" and found.stderr.contains("damaged")
  })
}

test "a log that's wholly emptied is refused, until its count is removed" with scenarios {
  with_users(() => {
    write_file("db/tables.0", "")
    write_file("db/tables.1", "")
    expect run_command("db show").stderr.contains("the log is damaged: it has 0 of its 3 changes")

    _ = scenarios.main_host().edit_disk(disk => disk.files.swap_remove("db/tables.count"))
    expect run_command("db", input: "status").stdout == "version 1, tick 0\n"
  })
}

fn folder_contents() -> Map<Text, List<u8>> {
  var found = Map<Text, List<u8>>()
  scenarios.main_host().edit_disk(disk => {
    found = disk.files.filter((path, _) => path.starts_with("db/"))
  })

  found
}

// Returns a file that's cut short, has lost its end to zeros, has a wrong bit, or is out of date.
fn spoiled(edit rng: random.Rng, take file: List<u8>, older: [u8]) -> List<u8> {
  // A log is padded with zeros.
  at = rng.below(1 + (file.find_last_where(byte => byte != 0) else 0))
  match rng.below(4) {
    0 => file.truncate(at)
    1 => for edit byte in file[at..] { byte = 0 }
    2 => file[at] ^= 1
    else => return copy older
  }

  file
}

test "whatever befalls one file, a run finds all that was saved or is refused" (seed: u32)
    with scenarios {
  with_users(() => {
    var rng = random.new(u64(seed))
    older = folder_contents()
    expect run_command(["db swap", "db leave"][rng.below(2)]).exit_code == 0
    saved = run_command("db show").stdout

    files = folder_contents()
    path = files.key_at(rng.below(files.size))
    write_file(path, spoiled(edit rng, files[path], older[path]))

    // Being refused once doesn't make the loss acceptable.
    for _ in 0..2 {
      found = run_command("db show")
      if found.exit_code == 0 {
        expect found.stdout == saved
      } else {
        expect found.exit_code == 3 and found.stdout == "" and found.stderr.contains("damaged")
      }
    }
  })
}
