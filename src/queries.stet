// What a `get`, a `find` or a `scan` asks for, and what makes an answer to it right. The code that
// answers one is in answers.stet.
import ./columns { Columns, Nullable, Values }
import ./rollout { View }
import ./rows { Edit, Row, is_ascending }
import ./tables { Table }

pub type Query = by_key(Int) | by_index(name: Text, leading: Values) | all

// True unless the query needs an index that this view can't read, or that has too few columns.
pub spec fn Query.is_readable(self, table: Table, view: View) -> Bool {
  if self is :by_index(name, leading) {
    table.indexes.get(name) is some(index)
      and index.rollout.stage_in(view) is :public
      and leading.rest.size <= index.columns.rest.size
  }
}

// Rows in the order of their keys, with just the columns that their reader may see.
pub type Answer = List<(Int, Row)>

pub fn keys_of(answer: Answer) -> List<Int> { answer.map(((key, _)) => key) }

// A table as one transaction sees it: through its version, and with its own edits, if it has any.
pub spec data Sight { table: Table, view: View, edits: Map<Int, Edit>? = none }

pub spec fn Sight.has_row(self, key: Int) -> Bool {
  is_stored = @table.rows.has(key)
  if @edits?.get(key) is some(change) { change.leaves_row(is_stored) } else { is_stored }
}

spec fn Sight.value(self, key: Int, column: Text) -> Text? {
  change = @edits?.get(key) else return @table.value(key, column)
  @table.value_after(@view, key, change, column)
}

// True if the row with this key has these values in the first few of these columns.
pub spec fn Sight.starts_with(self, key: Int, columns: Columns, leading: Values) -> Bool {
  @value(key, columns.first) == leading.first
    and leading.rest.size <= columns.rest.size
    and every at, value in leading.rest { Nullable(@value(key, columns.rest[at])) == value }
}

// True if there's a row with this key, and the query asks for it. This looks at the row itself, and
// not at any index entry.
pub spec fn Sight.selects(self, query: Query, key: Int) -> Bool {
  @has_row(key) and match query {
    :by_key(wanted) => key == wanted
    :by_index(name, leading) =>
      @table.indexes.get(name) is some(index) and @starts_with(key, index.columns, leading)
    :all => true
  }
}

// True if the row has this key's values for just the columns that can be read.
pub spec fn Sight.shows(self, key: Int, row: Row) -> Bool {
  every column: Text {
    row.get(column) == if @table.shows(@view, column) { @value(key, column) } else { none }
  }
}

// True if the answer has the rows that the query selects and no others, once each and in order.
pub spec fn is_answer(answer: Answer, sight: Sight, query: Query) -> Bool {
  keys = keys_of(answer)
  is_ascending(keys)
    and (every key: Int { keys.has(key) == sight.selects(query, key) })
    and every (key, row) in answer { sight.shows(key, row) }
}

// A find has exactly the rows that the same reader's scan shows with those leading values.
pub proof fn a_find_agrees_with_a_scan(
  found: Answer,
  scanned: Answer,
  sight: Sight,
  name: Text,
  leading: Values,
) {
  require is_answer(found, sight, :by_index(name, leading)) and is_answer(scanned, sight, :all)
  require not leading.has_null()
    and sight.table.indexes.get(name) is some(index)
    and leading.rest.size <= index.columns.rest.size
    and sight.table.shows(sight.view, index.columns.first)
    and every column in index.columns.rest { sight.table.shows(sight.view, column) }
  claim every key in keys_of(found) { keys_of(scanned).has(key) }
  claim every (key, row) in scanned {
    columns = sight.table.indexes[name].columns
    keys_of(found).has(key)
      == (row.get(columns.first) == leading.first
        and every at, value in leading.rest { row.get(columns.rest[at]) == value.text })
  }
}
