// A required field that is added to a table that already has rows. Its values are kept in the rows.
import ./rollout { Rollout, View }
import ./rows { Row }

pub data Field {
  // What a row gets if it's older than the field, or its writer gives no value.
  default: Text,
  rollout: Rollout = Rollout.new(),
}

// Does what a server with this view does to the field in a row that it stores.
pub fn Field.maintain(self, view: View, name: Str, edit row: Row) {
  stage = @rollout.stage_in(view)
  if stage.writes {
    if not row.has(name) { row[name] = @default }
  } else if stage.deletes {
    row.swap_remove(name)
  }
}
