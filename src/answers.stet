// Answers a query from a table, either as it's stored or as some edits leave it.
import ./columns { Columns, Values }
import ./queries { Answer, Query, Sight, is_answer, keys_of }
import ./refusals { Refusal }
import ./rollout { View }
import ./rows { Edit, Row, is_ascending }
import ./tables { Table }

// Answers a query from the stored rows alone, or refuses one that this view can't ask.
pub fn committed_answer(table: Table, view: View, query: Query) -> Answer {
  claim if succeeds and table.is_sound() { is_answer(result, Sight { table, view }, query) }
  claim succeeds == query.is_readable(table, view)

  keys: List<Int> = match query {
    :by_key(key) => if table.rows.has(key) { [key] } else { [] }
    :by_index(name, leading) => {
      index = table.readable_index(view, name)
      if leading.count() > index.columns.count() {
        fail Refusal.too_many_values(name, index.columns.count())
      }

      prove every key: Int {
        Sight { table, view }.starts_with(key, index.columns, leading)
          == (table.values(key, index.columns) is some(values) and values.starts_with(leading))
      } by {
        entry_starts_alike(table, view, key, index.columns, leading)
      }

      index.keys_starting_with(leading)
    }
    :all => table.rows.keys()
  }

  prove if table.is_sound() { is_ascending(keys) } by { table.rows.is_ascending_when_valid() }
  prove if table.is_sound() {
    every key: Int { keys.has(key) == Sight { table, view }.selects(query, key) }
  }

  keys.map(key => {
    row = table.rows.get(key) else panic("no index entry outlives its row")
    (key, table.visible_part(view, row))
  })
}

// A stored row starts with some values exactly if its entry does.
proof fn entry_starts_alike(table: Table, view: View, key: Int, columns: Columns, leading: Values) {
  claim Sight { table, view }.starts_with(key, columns, leading)
    == (table.values(key, columns) is some(values) and values.starts_with(leading))
}

// Answers a query from an edited table, by looking at just the rows with these keys.
pub fn answer_among(
  take keys: List<Int>,
  table: Table,
  view: View,
  query: Query,
  edits: Map<Int, Edit>,
) -> Answer {
  spec sight = Sight { table, view, edits }
  claim if table.rows.is_valid()
      and (every key: Int {
        if sight.selects(query, key) { (old keys).has(key) }
      }) {
    is_answer(result, sight, query)
  }

  keys.sort()
  keys.dedup()
  prove every key: Int { keys.has(key) == (old keys).has(key) }
  var answer = Answer()
  for at, key in keys {
    invariant is_ascending(keys_of(answer))
    invariant every (found, _) in answer {
      every later in at..keys.size { found < keys[later] }
    }

    invariant if table.rows.is_valid() {
      every (found, row) in answer { sight.selects(query, found) and sight.shows(found, row) }
    }

    invariant if table.rows.is_valid() {
      every done in keys[..at] {
        if sight.selects(query, done) { keys_of(answer).has(done) }
      }
    }

    if selected_row(table, view, query, edits, key) is some(row) { answer.push((key, row)) }
  }

  answer
}

// Returns the visible part of the row with this key, if the query asks for it once it's edited.
fn selected_row(table: Table, view: View, query: Query, edits: Map<Int, Edit>, key: Int) -> Row? {
  claim if table.rows.is_valid() {
    (result is not none) == Sight { table, view, edits }.selects(query, key)
  }

  claim if table.rows.is_valid() and result is some(row) {
    Sight { table, view, edits }.shows(key, row)
  }

  row = if edits.get(key) is some(change) {
    try table.row_after(view, key, change)
  } else {
    try table.rows.get(key)
  }

  is_selected = match query {
    :by_key(wanted) => key == wanted
    :by_index(name, leading) =>
      table.indexes[name].columns.read(row) is some(values) and values.starts_with(leading)
    :all => true
  }

  if is_selected { table.visible_part(view, row) } else { none }
}
