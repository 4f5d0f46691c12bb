// Keeps a database in a folder, as a snapshot followed by a log of the changes made since.
//
// A log that has lost its end looks like one whose last write was torn by a power cut. So a run
// ends by noting in a file of its own how many changes the log has, and a log with fewer is
// refused.
import bytes
import error
import io
import server/wal
import ./databases { Change, Database }

// The first byte of a record says which kind it is.
const snapshot_tag: u8 = 'S'
const changes_tag: u8 = 'C'

const remedy: LogLine = "Restore a backup, or remove tables.count to go on with what's left"

pub unique type Store {
  log: wal.BlockingLog,
  count_file: Path,

  // The rows that were swept since the last snapshot that `save` wrote.
  swept: Int,

  // The database's count of changes when this run last saved it.
  saved_count: Int? = none,
}

// Opens the folder, or creates it, and keeps other runs out of it until this one ends.
pub fn open(folder: Path) -> (Store, Database) {
  var database = Database.new(), swept = 0
  log = wal.open_blocking(folder, "tables", record => replay(edit database, edit swept, record))
  count_file: Path = "{folder}/tables.count"
  check_count(count_file, database.change_count)
  (Store { log, count_file, swept }, database)
}

fn check_count(count_file: Path, found: Int) {
  noted = io.read(count_file) catch io.Error { reason: :missing, .. } { return }
  expected = noted.trim().to_int() else fail error.other("tables.count is damaged. {remedy}")
  if found < expected {
    fail error.other("the log is damaged: it has {found} of its {expected} changes. {remedy}")
  }
}

// Ends a run. One that saved nothing leaves the count as it was.
pub fn Store.close(take self) {
  if @saved_count is some(count) { io.save(@count_file, "{count}\n") }
}

// Saves changes, all or none, and returns once they're on disk. `database` already has them.
pub fn Store.save(edit self, changes: List<Change>, database: Database) {
  claim if succeeds and not changes.is_empty() { wal.BlockingLog.append returned _ }
  claim before wal.BlockingLog.append(_, record) {
    record == changes_record(changes) or record == snapshot_record(database)
  }

  if changes.is_empty() { return }

  // A sweep takes a few bytes to log and a long time to replay, so the log's size says nothing
  // about it. Once much of the database has been swept, save the result in place of the steps.
  @swept += rows_swept(changes)
  if @swept > database.tables.map((_, table) => table.rows.size).sum() / 2 {
    @log.append(snapshot_record(database))
    @swept = 0
  } else {
    @log.append(changes_record(changes))
  }

  @saved_count = database.change_count
  @log.checkpoint_if_due(put => put(snapshot_record(database)))
}

fn rows_swept(changes: [Change]) -> Int {
  changes.sum(change => if change is :sweep(_, _, row_count) { row_count } else { 0 })
}

fn changes_record(changes: List<Change>) -> List<u8> {
  var record: List<u8> = [changes_tag]
  bytes.encode_to(changes, edit record)
  record
}

fn snapshot_record(database: Database) -> List<u8> {
  var record: List<u8> = [snapshot_tag]
  bytes.encode_to(database, edit record)
  record
}

// Returns false for a record that this program can't have written.
fn replay(edit database: Database, edit swept: Int, record: [u8]) -> Bool {
  tag = record.first() else return false
  if tag == snapshot_tag {
    database = bytes.try_decode<Database>(record[1..]) else return false
    swept = 0
    return true
  }

  if tag != changes_tag { return false }
  changes = bytes.try_decode<List<Change>>(record[1..]) else return false
  for change in changes {
    database.apply(change) catch _ { return false }
  }

  swept += rows_swept(changes)
  true
}
