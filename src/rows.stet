// Rows, and the edits that transactions make to them.
import sorted

// A row's values by the name of their column. A column that isn't there is null.
pub type Row = Map<Text, Text>

// A table's rows by their keys.
pub type Rows = sorted.SortedMap<Int, Row>

// Values to set. None sets a column to null.
pub type Cells = Map<Text, Text?>

// An update leaves the columns that it doesn't name alone, so a server can't wipe out a field that
// only newer servers can read.
pub type Edit = put(Cells) | update(Cells) | delete

pub fn value_in(row: read Row?, column: Str) -> read Text? { (try row).get(column) }

// True if each key is less than every later one, so that none is repeated.
pub spec fn is_ascending(keys: [Int]) -> Bool {
  every later in 0..keys.size {
    every earlier in 0..later { keys[earlier] < keys[later] }
  }
}

// True if the edit gives this column a value or a null.
pub spec fn Edit.names(self, column: Text) -> Bool {
  self is :put(cells) | :update(cells) and cells.has(column)
}

// True if there is a row after the edit, given whether there was one before it.
pub spec fn Edit.leaves_row(self, had_row: Bool) -> Bool {
  match self {
    :put(_) => true
    :update(_) => had_row
    :delete => false
  }
}

// The value that the edit leaves in a column of such a row, given the one that was there.
pub spec fn Edit.leaves_value(self, column: Text, before: Text?) -> Text? {
  match self {
    :put(cells) => if cells.has(column) { cells[column] } else { none }
    :update(cells) => if cells.has(column) { cells[column] } else { before }
    :delete => none
  }
}

// Returns what the edit makes of a row. None stands for a row that doesn't exist.
pub fn Edit.applied_to(self, before: read Row?) -> Row? {
  claim (result is not none) == @leaves_row(before is not none)
  claim if result is some(row) {
    every column: Text {
      row.get(column) == @leaves_value(column, value_in(before, column))
    }
  }

  match self {
    :put(cells) => with_cells(Row(), cells)
    :update(cells) => with_cells(try before, cells)
    :delete => none
  }
}

// True if this edit leaves what the first would, followed by the second.
pub spec fn Edit.is_both(self, first: Edit, second: Edit) -> Bool {
  (every had_row: Bool {
    @leaves_row(had_row) == second.leaves_row(first.leaves_row(had_row))
  })
    and every column: Text, before: Text? {
      self is :delete
        or @leaves_value(column, before)
          == second.leaves_value(column, first.leaves_value(column, before))
    }
}

// Returns one edit that does this one and then a later one.
pub fn Edit.followed_by(self, later: Edit) -> Edit {
  claim result.is_both(self, later)

  :update(added) = later else return later
  match self {
    :put(cells) => :put(merged(cells, added))
    :update(cells) => :update(merged(cells, added))
    :delete => :delete
  }
}

fn merged(take cells: Cells, added: Cells) -> Cells {
  claim every column: Text {
    result.get(column)
      == if added.has(column) { added.get(column) } else { (old cells).get(column) }
  }

  for column, cell in added { cells[column] = cell }
  cells
}

fn with_cells(take row: Row, cells: Cells) -> Row {
  claim every column: Text {
    result.get(column) == if cells.has(column) { cells[column] } else { (old row).get(column) }
  }

  for column, cell in cells {
    if cell is some(value) { row[column] = value } else { row.swap_remove(column) }
  }

  row
}

// Spells a value as a script does.
pub fn quoted(value: Str) -> Text { "\"" + value.replace(`\`, `\\`).replace(`"`, `\"`) + "\"" }
