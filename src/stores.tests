import bytes
import error
import system { FakeDisk }
import ./samples { by_name, commit_at, named }

with Fs, Disk, FileInfo, FileControl = FakeDisk.new()

// These leave an index halfway through its backfill.
fn history() -> List<Change> {
  [
    :create_table("users", ["name"]),
    commit_at(1, [(1, :put(named("Ann"))), (2, :put(named("Bob")))]),
    :add_index("users", "by_name", "name", true),
    :add_field("users", "plan", "free"),
    :publish,
    :publish,
    :publish,
    :sweep("users", by_name, 1),
  ]
}

// Returns the database's bytes as they were when the store was closed.
fn save_history(checkpoint_size: Int) -> List<u8> {
  var (store, database) = open("db")
  store.log.set_checkpoint_size(checkpoint_size)
  for change in history() {
    database.apply(change)
    store.save([change], database)
  }

  bytes.encode(database)
}

test "a backfill is found where it stopped, from the log or from a snapshot" {
  saved = save_history(each(1, 1_000_000))
  Disk.restart(each(0..3))
  (_, database) = open("db")
  expect bytes.encode(database) == saved
  expect database.tables["users"].indexes["by_name"].rollout.sweep == :resume_at(2)
}

// Sweeps one more row, and returns how many the store found that it had to replay.
fn sweep_in_a_new_run() -> Int {
  var (store, database) = open("db")
  replayed = store.swept
  change = Change.sweep("users", by_name, 1)
  database.apply(change)
  store.save([change], database)
  replayed
}

test "sweeps don't pile up in the log" {
  _ = save_history(1_000_000)
  expect sweep_in_a_new_run() == 1

  (store, database) = open("db")
  expect store.swept == 0
  expect database.tables["users"].indexes["by_name"].rollout.sweep == :finished
}

fn save_record(record: [u8]) {
  var (store, _) = open("db")
  store.log.append(record)
}

test "a record that can't be replayed is reported, and not skipped" {
  impossible: List<Change> = [commit_at(7, [])]
  save_record(each(copy "Sx".bytes, copy "?".bytes, concat(["C", bytes.encode(impossible)])))
  expect open("db") fails error.Error { cause: :damaged, .. }
}
