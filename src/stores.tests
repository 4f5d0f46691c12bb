import bytes
import error
import random
import system { FakeDisk }
import ./engines { Engine, Settings }
import ./samples { by_name, commit_at, named, on }
import ./scripts

with Fs, Disk, FileInfo, FileControl = FakeDisk.new()

// These leave an index halfway through its backfill.
fn history() -> List<Change> {
  [
    :create_table("users", ["name"]),
    commit_at(1, [(1, :put(named("Ann"))), (2, :put(named("Bob")))]),
    :add_index("users", "by_name", on("name"), true),
    :add_field("users", "plan", "free"),
    :publish_bounded,
    :publish_bounded,
    :publish_bounded,
    :sweep("users", by_name, 1),
  ]
}

// Saves each change of `history` and returns the database's bytes. It leaves the store unclosed, as
// a run that's killed does.
fn save_history(checkpoint_size: Int) -> List<u8> {
  var (store, database) = open("db")
  store.log.set_checkpoint_size(checkpoint_size)
  for change in history() {
    database.apply(change)
    store.save([change], database)
  }

  bytes.encode(database)
}

test "a backfill is found where it stopped, from the log or from a snapshot" {
  saved = save_history(each(1, 1_000_000))
  Disk.restart(each(0..3))
  (_, database) = open("db")
  expect bytes.encode(database) == saved
  expect database.tables["users"].indexes["by_name"].rollout.sweep == :resume_at(2)
}

// Runs a script without closing the store, and returns what it printed.
fn unfinished_run(script: Str, ends_with_snapshot: Bool = false) -> List<Text> {
  var (store, database) = open("db")
  var engine = Engine(database, Settings { lease: 1, batch: 1 }), lines = List<Text>()
  for statement in scripts.parse(script) {
    outcome = engine.run(statement)
    store.save(outcome.changes, engine.database)
    lines += outcome.lines
  }

  if ends_with_snapshot { store.log.append(snapshot_record(engine.database)) }
  lines
}

test "a last key survives a power cut, in the log or a snapshot, and so does having none" {
  (rows, visited) = each(("", "0 rows"), ("a: insert t 1", "1 row"))
  script = "create table t\nstart a\n{rows}\nwant field t.f default d\ntick 3\na: insert t 2"
  _ = unfinished_run(script, ends_with_snapshot: each(false, true))
  Disk.restart(each(0..3))
  expect unfinished_run("tick")[0] == "tick 1: backfill of field t.f: {visited}, done"
}

fn random_lines(edit rng: random.Rng) -> Text {
  table = if rng.below(2) == 0 { "t" } else { "u" }
  key = rng.below(8) - 4
  name = "n{rng.below(9)}"
  match rng.below(21) {
    0 => "want unique index {table}.by_name on name"
    1 => "want field {table}.plan default free"
    2 => "want index {table}.by_plan on plan"
    3 => "drop index {table}.by_name\ndrop index {table}.by_plan"
    4 => "drop field {table}.plan"
    5 => "settle"
    6..=8 => "tick"
    9 | 10 => "a: refresh"
    11 => "a: delete {table} {key}"
    12 => "a: update {table} {key} name=null plan={name}"
    13 => "want index {table}.by_both on plan name"
    14 => "want unique index {table}.by_both on name plan"
    15 => "drop index {table}.by_both"
    16 => "keep index {table}.by_name\nkeep index {table}.by_both"
    17 => "keep field {table}.plan"
    else => "a: begin\na: insert t {key} name={name}\na: insert u {key} name={name}\na: commit"
  }
}

// Expects the folder to hold these bytes of a database, runs some statements, and returns the new
// ones.
fn run_at_random(edit rng: random.Rng, expected: [u8]) -> List<u8> {
  var (store, database) = open("db")
  expect bytes.encode(database) == expected
  if rng.below(3) == 0 { store.log.set_checkpoint_size(1) }

  var script = "create table t name\ncreate table u name\nstart a"
  for _ in 0..rng.below(20) { script.add("\n{random_lines(edit rng)}") }
  var engine = Engine(database, Settings { lease: 2, batch: 1 + rng.below(3) })
  for statement in scripts.parse(script) {
    outcome = engine.run(statement)
    store.save(outcome.changes, engine.database)
  }

  // Some runs are killed before they can end.
  if rng.below(2) == 0 { store.close() }
  bytes.encode(engine.database)
}

test "each run finds the database that the last one left, at whatever stage" (seed: u32) {
  var rng = random.new(u64(seed)), saved = bytes.encode(Database.new())
  for _ in 0..10 {
    saved = run_at_random(edit rng, saved)
    Disk.restart(rng.below(9))
  }
}

// Sweeps one more row, and returns how many the store found that it had to replay.
fn sweep_in_a_new_run() -> Int {
  var (store, database) = open("db")
  replayed = store.swept
  change = Change.sweep("users", by_name, 1)
  database.apply(change)
  store.save([change], database)
  replayed
}

test "sweeps don't pile up in the log" {
  _ = save_history(1_000_000)
  expect sweep_in_a_new_run() == 1

  (store, database) = open("db")
  expect store.swept == 0
  expect database.tables["users"].indexes["by_name"].rollout.sweep == :finished
}

fn save_record(record: [u8]) {
  var (store, _) = open("db")
  store.log.append(record)
}

test "a record that can't be replayed is reported, and not skipped" {
  impossible: List<Change> = [commit_at(7, [])]
  save_record(
    each(
      copy "Sx".bytes,
      concat(["?", bytes.encode(history())]),
      copy "?".bytes,
      copy "Cx".bytes,
      concat(["C", bytes.encode(impossible)]),
    )
  )
  expect open("db") fails error.Error { cause: :damaged, .. }
}
