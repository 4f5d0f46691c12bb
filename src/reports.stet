// The words in which the engine shows rows and schemas.
import ./alterations { Alteration }
import ./databases { Database, Progress }
import ./queries { Answer }
import ./rollout { Rollout }
import ./rows { Row, quoted }
import ./servers { Server }
import ./tables { Element, Table }

pub fn element_name(table: Str, element: Element) -> Text {
  "{element.kind.name} {table}.{element.name}"
}

// Describes a change to the schema that has just been accepted.
pub fn alteration(database: Database, asked: Alteration) -> Text {
  match asked {
    :create_table(name, _) => "created table {name}"
    :add_index(table, name, _, _) => plan(database, table, Element { kind: :index, name })
    :add_field(table, name, _) => plan(database, table, Element { kind: :field, name })
    :drop(table, element) | :keep(table, element) => plan(database, table, element)
  }
}

fn plan(database: Database, table: Str, element: Element) -> Text {
  name = element_name(table, element)
  rollout = database.tables[table].rollout_of(element) else return "{name} is withdrawn"
  stages = rollout.plan()
  if stages.is_empty() { return "{name} stays public" }
  "plan for {name}: {stages.map(stage => stage.label).join(", ")}"
}

// Describes a batch that has just been swept, given where its element stood before.
pub fn sweep(database: Database, before: Progress, row_count: Int) -> List<Text> {
  name = element_name(before.table, before.element)
  table = database.tables[before.table]
  rollout = table.rollout_of(before.element) else panic("a sweep removes no element")
  progress = "{rollout.stage.label} of {name}: {row_count.with_noun("row", "rows")}"
  if before.rollout.is_wanted and not rollout.is_wanted {
    pair = table.indexes[before.element.name].first_duplicate(_ => false)
      else panic("a backfill reverses an index only for a duplicate")
    reason = "rows {pair.first_key} and {pair.second_key} both have {pair.values.spelled()}"
    return [progress, "reversing {name}: {reason}"]
  }

  [if rollout.sweep is :finished { "{progress}, done" } else { progress }]
}

pub fn answer(table: Str, rows: Answer) -> List<Text> {
  if rows.is_empty() { return ["no rows"] }
  rows.map(((key, row)) => row_line(table, key, row))
}

// Lists a table's records as they're stored, with those that no server may read yet.
pub fn dump(table_name: Str, table: Table) -> List<Text> {
  var lines = table.rows.iter().map((key, row) => row_line(table_name, key, row))
  for name, index in table.indexes {
    lines += index.entries.iter()
      .map(((values, key), _) => "{table_name}.{name} {values.spelled()} -> {key}")
  }

  if lines.is_empty() { ["no records"] } else { lines }
}

pub fn status(database: Database, servers: Map<Text, Server>, now: Int) -> List<Text> {
  var lines: List<Text> = ["version {database.version}, tick {now}"]
  for name, table in database.tables { lines += table_status(name, table) }
  lines + servers.map((name, server) => server_status(name, server, now))
}

fn table_status(table_name: Str, table: Table) -> List<Text> {
  size = table.rows.size.with_noun("row", "rows")
  var lines: List<Text> = ["table {table_name} ({table.columns.join(" ")}): {size}"]
  for name, field in table.fields {
    lines.push("  field {name} default {quoted(field.default)}: {rollout_status(field.rollout)}")
  }

  for name, index in table.indexes {
    kind = if index.is_unique { "unique index" } else { "index" }
    lines.push("  {kind} {name} on {index.columns.spelled()}: {rollout_status(index.rollout)}")
  }

  lines
}

fn rollout_status(rollout: Rollout) -> Text {
  var text = Text(rollout.stage.label)
  if rollout.previous_stage != rollout.stage {
    text.add(" ({rollout.previous_stage.label} one version back)")
  }

  if rollout.needs_sweep() and rollout.sweep is :resume_at(key) and key > Int.min_value() {
    text.add(", resumes at row {key}")
  }

  if not rollout.is_wanted { text.add(", being removed") }
  text
}

fn server_status(name: Str, server: Server, now: Int) -> Text {
  state = if server.is_running { "version {server.lease.version}" } else { "killed" }
  ends = if now < server.lease.ends { "ends" } else { "ended" }
  var text = "server {name}: {state}, lease {ends} at tick {server.lease.ends}"
  if server.open_transaction() is some(open) { text.add(", transaction at version {open.version}") }
  text
}

fn row_line(table: Str, key: Int, row: Row) -> Text {
  var line = "{table} {key}"
  for column in row.keys().sorted() { line.add(" {column}={quoted(row[column])}") }
  line
}
