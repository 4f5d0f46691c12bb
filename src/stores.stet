// Keeps a database in a folder, as a snapshot followed by a log of the changes made since.
import bytes
import server/wal
import ./databases { Change, Database }

// The first byte of a record says which kind it is.
const snapshot_tag: u8 = 'S'
const changes_tag: u8 = 'C'

pub unique type Store { log: wal.BlockingLog }

// Opens the folder, or creates it, and keeps other runs out of it until this one ends.
pub fn open(folder: Path) -> (Store, Database) {
  var database = Database.new()
  log = wal.open_blocking(folder, "tables", record => replay(edit database, record))
  (Store { log }, database)
}

// Saves changes, all or none, and returns once they're on disk. `database` already has them.
pub fn Store.save(edit self, changes: List<Change>, database: Database) {
  claim if succeeds and not changes.is_empty() { wal.BlockingLog.append returned _ }

  if changes.is_empty() { return }
  var record: List<u8> = [changes_tag]
  bytes.encode_to(changes, edit record)
  @log.append(record)
  @log.checkpoint_if_due(put => put(snapshot_record(database)))
}

fn snapshot_record(database: Database) -> List<u8> {
  var record: List<u8> = [snapshot_tag]
  bytes.encode_to(database, edit record)
  record
}

// Returns false for a record that this program can't have written.
fn replay(edit database: Database, record: [u8]) -> Bool {
  tag = record.first() else return false
  if tag == snapshot_tag {
    database = bytes.try_decode<Database>(record[1..]) else return false
    return true
  }

  if tag != changes_tag { return false }
  changes = bytes.try_decode<List<Change>>(record[1..]) else return false
  for change in changes {
    database.apply(change) catch _ { return false }
  }

  true
}
