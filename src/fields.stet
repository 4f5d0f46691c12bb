// A required field that is added to a table that already has rows. Its values are kept in the rows.
import ./rollout { Rollout, View }
import ./rows { Row, Rows }

pub data Field {
  // What a row gets if it's older than the field, or its writer gives no value.
  default: Text,
  rollout: Rollout = Rollout.new(),
}

// True if the row has a value for this field where it must, and none where it mustn't.
pub spec fn Field.fits(self, name: Text, key: Int, row: Row) -> Bool {
  if row.has(name) { not @rollout.must_lack(key) } else { not @rollout.must_have(key) }
}

pub spec fn Field.is_sound(self, name: Text, rows: Rows) -> Bool {
  every key: Int {
    if rows.get(key) is some(row) { @fits(name, key, row) }
  }
}

// The value that a server with this view stores, for a row that would otherwise have `given`.
pub spec fn Field.stored_value(self, view: View, given: Text?) -> Text? {
  match @rollout.stage_in(view) {
    :absent => given
    :delete_only | :purge => none
    :write_only | :backfill | :public => given else @default
  }
}

// Does what a server with this view does to the field in a row that it stores.
pub fn Field.maintain(self, view: View, name: Str, edit row: Row) {
  stage = @rollout.stage_in(view)
  if stage.writes {
    if not row.has(name) { row[name] = @default }
  } else if stage.deletes {
    row.swap_remove(name)
  }
}
