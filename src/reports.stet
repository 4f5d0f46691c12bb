// The words in which the engine shows rows and schemas.
import ./databases { Change, Database, Progress }
import ./rows { Row, quoted }
import ./tables { Element }
import ./transactions { Answer }

pub fn element_name(table: Str, element: Element) -> Text {
  "{element.kind.name} {table}.{element.name}"
}

// Describes a change to the schema that has just been accepted.
pub fn alteration(database: Database, change: Change) -> Text {
  match change {
    :create_table(name, _) => "created table {name}"
    :add_index(table, name, _, _) => plan(database, table, Element { kind: :index, name })
    :add_field(table, name, _) => plan(database, table, Element { kind: :field, name })
    :drop(table, element) => plan(database, table, element)
    :publish | :sweep(_, _, _) | :commit(_, _) => panic("a script can't ask for these")
  }
}

fn plan(database: Database, table: Str, element: Element) -> Text {
  name = element_name(table, element)
  rollout = database.tables[table].rollout_of(element) else return "{name} is withdrawn"
  "plan for {name}: {rollout.plan().map(stage => stage.label).join(", ")}"
}

// Describes a batch that has just been swept, given where its element stood before.
pub fn sweep(database: Database, before: Progress, row_count: Int) -> List<Text> {
  name = element_name(before.table, before.element)
  table = database.tables[before.table]
  rollout = table.rollout_of(before.element) else panic("a sweep removes no element")
  progress = "{rollout.stage.label} of {name}: {row_count.with_noun("row", "rows")}"
  if before.rollout.is_wanted and not rollout.is_wanted {
    pair = table.indexes[before.element.name].duplicates()[0]
    reason = "rows {pair.first_key} and {pair.second_key} both have {quoted(pair.value)}"
    return [progress, "reversing {name}: {reason}"]
  }

  [if rollout.sweep is :finished { "{progress}, done" } else { progress }]
}

pub fn answer(table: Str, rows: Answer) -> List<Text> {
  if rows.is_empty() { return ["no rows"] }
  rows.map(((key, row)) => row_line(table, key, row))
}

fn row_line(table: Str, key: Int, row: Row) -> Text {
  var line = "{table} {key}"
  for column in row.keys().sorted() { line.add(" {column}={quoted(row[column])}") }
  line
}
