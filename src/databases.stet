// All that is kept in files: the tables, and the schema version that fences off old writers.
import bytes { Bytes }
import ./columns { Columns }
import ./fields { Field }
import ./indexes { Index }
import ./refusals { Refusal }
import ./rollout { Rollout, View }
import ./rows { Edit }
import ./tables { Element, Table, edits_uphold_uniqueness }

// A transaction's edits, by table and key.
pub type Writes = Map<Text, Map<Int, Edit>>

// Everything that can happen to a database.
//
// `publish_unbounded` is only found in logs from before sweeps had a last key. The sweeps that it
// begins go on to the end of the table, so that the rest of such a log replays as it first ran.
pub type Change =
  | create_table(name: Text, columns: List<Text>)
  | add_index(table: Text, name: Text, columns: Columns, is_unique: Bool)
  | add_field(table: Text, name: Text, default: Text)
  | drop(table: Text, element: Element)
  | keep(table: Text, element: Element)
  | publish_bounded
  | publish_unbounded
  | sweep(table: Text, element: Element, row_count: Size)
  | commit(version: Int, writes: Writes)

pub type Database {
  pub readonly version: Int = 1,
  pub readonly tables: Map<Text, Table> = Map(),

  // How many changes it has had, so that one which has lost some can be told apart.
  pub readonly change_count: Int = 0,
}

pub Change is Bytes {
  is_saved = true
  publish_unbounded as "publish"
}

pub Database is Bytes { is_saved = true }

// Returns whether the change makes a new schema version.
pub fn Change.is_publish(self) -> Bool { self is :publish_bounded | :publish_unbounded }

// Returns whether the change may alter this table, or how a version sees it.
pub fn Change.touches(self, table: Text) -> Bool {
  match self {
    :create_table(named, _) | :add_index(named, _, _, _) | :add_field(named, _, _) => named == table
    :drop(named, _) | :keep(named, _) | :sweep(named, _, _) => named == table
    :commit(_, writes) => writes.has(table)
    else => @is_publish()
  }
}

pub spec fn Database.is_sound(self) -> Bool {
  every _, table in @tables { table.is_sound() }
}

pub spec fn Database.upholds_uniqueness(self) -> Bool {
  every _, table in @tables { table.upholds_uniqueness() }
}

// True if a server at this version may still read and commit: it's at most one version behind.
pub spec fn Database.permits_version(self, version: Int) -> Bool {
  @version - 1 <= version <= @version
}

// The view of such a version.
pub spec fn Database.view_of(self, version: Int) -> View {
  if version == @version { :current } else { :previous }
}

// True if there's no reason to refuse a commit.
pub spec fn Database.accepts(self, version: Int, writes: Writes) -> Bool {
  view = @view_of(version)
  @permits_version(version) and every name, edits in writes {
    @tables.get(name) is some(table)
      and (every _, change in edits {
        table.allows(view, change) and not table.clears_field(change)
      })
      and not table.must_refuse_duplicate(view, edits)
  }
}

// True if there's no reason to refuse a change.
spec fn Database.allows(self, change: Change) -> Bool {
  match change {
    :create_table(name, columns) => not @tables.has(name)
      and every at, column in columns { not columns[..at].has(column) }
    :add_index(table_name, name, columns, _) => @tables.get(table_name) is some(table)
      and not table.indexes.has(name)
      and table.are_indexable(columns)
    :add_field(table_name, name, _) =>
      @tables.get(table_name) is some(table) and not table.knows(name)
    :drop(name, element) => @tables.get(name) is some(table)
      and table.rollout_of(element)?.is_wanted == true
      and (element.kind is :index
        or every _, index in table.indexes { not index.columns.has(element.name) })
    :keep(name, element) => @tables.get(name) is some(table)
      and table.rollout_of(element)?.is_wanted == false
      and table.can_keep(element)
    :sweep(name, element, _) =>
      @tables.get(name) is some(table) and table.rollout_of(element) is not none
    :commit(version, writes) => @accepts(version, writes)
    else => change.is_publish()
  }
}

// True if this database is the earlier one with all that a transaction wrote, and no other change
// to any table's rows or schema.
pub spec fn Database.has_only_writes(self, was: Database, version: Int, writes: Writes) -> Bool {
  every name: Text {
    if writes.get(name) is some(edits) {
      was.tables.has(name)
        and @tables.has(name)
        and @tables[name].has_only_edits(was.tables[name], was.view_of(version), edits)
    } else {
      identical(@tables.get(name), was.tables.get(name))
    }
  }
}

// True if every table of the earlier database is still there, with its rows and readable values.
pub spec fn Database.preserves_data_of(self, was: Database) -> Bool {
  every name, table in was.tables { @tables.has(name) and @tables[name].preserves_data_of(table) }
}

// True if each table of the earlier database has moved on by a version, with its last key.
spec fn Database.follows(self, was: Database, last_key_of: fn(Table) -> Int?) -> Bool {
  every name, table in was.tables {
    @tables.has(name) and @tables[name].follows(table, last_key_of(table))
  }
}

// True if the schema is as a change to it asked. Sweeps and commits ask nothing of it.
spec fn Database.has_carried_out(self, was: Database, change: Change) -> Bool {
  match change {
    :create_table(name, columns) => @tables.get(name) is some(table) and table.columns == columns
    :add_index(table, name, columns, is_unique) => @tables.get(table)?.indexes.get(name)
        is some(index)
      and index.columns == columns
      and index.is_unique == is_unique
      and index.rollout == Rollout.new()
    :add_field(table, name, default) => @tables.get(table)?.fields.get(name) == Field { default }
    :drop(name, element) =>
      @tables.get(name) is some(table) and table.rollout_of(element)?.is_wanted != true
    :keep(name, element) => @tables.get(name) is some(table)
      and was.tables.get(name) is some(earlier)
      and table.has_only_kept(earlier, element)
      and every other: Text {
        other == name or identical(@tables.get(other), was.tables.get(other))
      }
    :publish_bounded => @follows(was, table => table.highest_key())
    :publish_unbounded => @follows(was, _ => Int.max_value())
    :sweep(_, _, _) | :commit(_, _) => true
  }
}

// True if no table's schema has changed in a way that the change didn't ask for.
spec fn Database.has_done_only(self, was: Database, change: Change) -> Bool {
  every name, earlier in was.tables {
    @tables.get(name) is some(table) and match change {
      _ if change.is_publish() => table.preserves_definitions_of(earlier)
      :add_index(named, index, _, _) if named == name =>
        table.has_touched_only(earlier, Element { kind: :index, name: index })
      :add_field(named, field, _) if named == name =>
        table.has_touched_only(earlier, Element { kind: :field, name: field })
      :drop(named, element) | :keep(named, element) | :sweep(named, element, _) if named == name =>
        table.has_touched_only(earlier, element)
      else => table.has_schema_of(earlier)
    }
  }
}

// True if each table that the change doesn't touch is as it was, at the same version.
spec fn Database.preserves_untouched_tables(self, was: Database, change: Change) -> Bool {
  every name: Text {
    change.touches(name)
      or (@version == was.version and identical(@tables.get(name), was.tables.get(name)))
  }
}

// True if the rows and the schema differ from the earlier ones only as this change allows.
pub spec fn Database.results_from(self, was: Database, change: Change) -> Bool {
  @preserves_untouched_tables(was, change)
    and if change is :commit(version, writes) {
      @has_only_writes(was, version, writes)
    } else {
      @preserves_data_of(was) and @has_done_only(was, change)
    }
}

// Only a new version can take a field from its readers.
pub proof fn only_a_version_hides_a_field(
  was: Database,
  now: Database,
  change: Change,
  table: Text,
) {
  require change is not :commit(_, _) and not change.is_publish()
  require now.results_from(was, change) and was.tables.has(table)
  claim now.tables[table].preserves_readable_fields_of(was.tables[table])

  prove every name, field in was.tables[table].fields {
    was.tables[table].rollout_of(Element { kind: :field, name }) == field.rollout
      and if field.rollout.stage is :public {
        now.tables[table].rollout_of(Element { kind: :field, name })?.stage == field.rollout.stage
      }
  }
}

pub fn Database.new() -> Database {
  claim result.is_sound() and result.upholds_uniqueness()

  Database {}
}

// Returns the view of a server at this version, or refuses a version that may no longer be used.
pub fn Database.view_at(self, version: Int) -> View {
  claim succeeds == @permits_version(version)
  claim if succeeds { result == @view_of(version) }

  if version == @version { return :current }
  if version < @version and version + 1 == @version { return :previous }
  fail Refusal.too_far_behind(version, @version)
}

pub fn Database.table(self, name: Str) -> read Table {
  @tables.get(name) else fail Refusal.no_table(name)
}

// Where one index or field stands.
pub data Progress { table: Text, element: Element, rollout: Rollout }

pub fn Database.elements(self) -> List<Progress> {
  var found = List<Progress>()
  for name, table in @tables {
    for (element, rollout) in table.elements() {
      found.push(Progress { table: name, element, rollout })
    }
  }

  found
}

// Makes a change, or refuses it.
pub fn Database.apply(edit self, change: Change) {
  // No transaction commits from more than one version behind, and a refusal changes nothing.
  claim if succeeds and change is :commit(version, _) { (old self).permits_version(version) }
  claim if fails { identical(self, old self) }
  claim @version == old @version + if change.is_publish() { 1 } else { 0 }
  claim if succeeds { @change_count == old @change_count + 1 }

  // No change, in any order and from either version, leaves anything missing or orphaned.
  claim if (old self).is_sound() { @is_sound() }

  // Nor does any let a duplicate into a unique index that is, or may become, readable.
  claim if (old self).is_sound() and (old self).upholds_uniqueness() { @upholds_uniqueness() }

  // A change is refused exactly if there's a reason.
  claim if (old self).is_sound() { succeeds == (old self).allows(change) }

  // A commit stores all that it was given, and nothing else.
  claim if succeeds and (old self).is_sound() and change is :commit(version, writes) {
    @has_only_writes(old self, version, writes)
  }

  // No step of a schema change adds a row, loses one, or alters a value that anyone can read.
  claim if (old self).is_sound() and change is not :commit(_, _) { @preserves_data_of(old self) }

  // The schema changes as it was asked to, and in no other way.
  claim if succeeds { @has_carried_out(old self, change) }
  claim if succeeds and (old self).is_sound() { @has_done_only(old self, change) }
  claim if succeeds and (old self).is_sound() and change is :sweep(name, element, _) {
    @tables[name].reverses_only_for_duplicate((old @tables)[name], element)
  }

  // A change leaves alone the tables that it doesn't touch.
  claim if succeeds and (old self).is_sound() { @preserves_untouched_tables(old self, change) }

  // No row above its last key keeps a sweep from finishing.
  claim if succeeds and (old self).is_sound() and change is :sweep(name, element, _) {
    @tables[name].stops_at_last_key(element)
  }

  match change {
    :create_table(name, columns) => @create_table(name, columns)
    :add_index(table, name, columns, is_unique) => @add_index(table, name, columns, is_unique)
    :add_field(table, name, default) => @add_field(table, name, default)
    :drop(table, element) => @drop(table, element)
    :keep(table, element) => @keep(table, element)
    :publish_bounded => @publish(table => table.highest_key())
    :publish_unbounded => @publish(_ => Int.max_value())
    :sweep(table, element, row_count) => @sweep(table, element, row_count)
    :commit(version, writes) => @commit(version, writes)
  }

  @change_count += 1
}

fn Database.create_table(edit self, name: Str, columns: [Text]) {
  if @tables.has(name) { fail Refusal.name_taken(name) }
  var seen = Set<Text>()
  for column in columns {
    if not seen.add(column) { fail Refusal.name_taken(column) }
  }

  @tables[name] = Table { columns: copy columns }
}

fn Database.add_index(edit self, table_name: Str, name: Str, columns: Columns, is_unique: Bool) {
  table = @table(table_name)
  if table.indexes.has(name) { fail Refusal.name_taken(name) }
  check_indexable(table, columns.first)
  for column in columns.rest { check_indexable(table, column) }
  @tables[table_name].indexes[name] = Index { columns, is_unique }
}

fn check_indexable(table: Table, column: Str) {
  if not table.shows(:current, column) { fail Refusal.no_column(column) }
  if table.fields.get(column) is some(field) and not field.rollout.is_wanted {
    fail Refusal.being_removed(column)
  }
}

fn Database.add_field(edit self, table_name: Str, name: Str, default: Str) {
  table = @table(table_name)
  if table.columns.has(name) or table.fields.has(name) { fail Refusal.name_taken(name) }
  @tables[table_name].fields[name] = Field { default }
}

fn Database.drop(edit self, table_name: Str, element: Element) {
  table = @table(table_name)
  rollout = table.rollout_of(element) else fail no_element(element)
  if not rollout.is_wanted { fail Refusal.being_removed(element.name) }
  for name, index in table.indexes {
    if element.kind is :field and index.columns.has(element.name) {
      fail Refusal.field_is_indexed(element.name, name)
    }
  }

  @tables[table_name].reverse(element)
}

fn Database.keep(edit self, table_name: Str, element: Element) {
  rollout = @table(table_name).rollout_of(element) else fail no_element(element)
  if rollout.is_wanted { fail Refusal.not_being_removed(element.name) }
  @tables[table_name].keep(element)
}

// Makes the next schema version, in which each element that is ready takes one step. That is safe
// at any time. Waiting for lagging servers only spares their transactions.
fn Database.publish(edit self, last_key_of: fn(Table) -> Int?) {
  claim @follows(old self, last_key_of)

  for _, edit table in @tables { table.advance(last_key_of(table)) }
  @version += 1
}

fn Database.sweep(edit self, table_name: Str, element: Element, row_count: Size) {
  if @table(table_name).rollout_of(element) is none { fail no_element(element) }
  @tables[table_name].sweep(element, row_count)
}

fn Database.commit(edit self, version: Int, writes: Writes) {
  claim if (old self).is_sound() { @is_sound() }
  claim if (old self).is_sound() and (old self).upholds_uniqueness() { @upholds_uniqueness() }
  claim if succeeds { (old self).permits_version(version) }
  claim if fails { identical(self, old self) }
  claim if (old self).is_sound() { succeeds == (old self).accepts(version, writes) }
  claim if succeeds and (old self).is_sound() { @has_only_writes(old self, version, writes) }

  view = @view_at(version)
  for table_name, edits in writes {
    table = @table(table_name)
    for _, change in edits { check_edit(table, view, change) }
    table.check_unique(view, edits)
  }

  prove every table_name, edits in writes {
    @tables.has(table_name)
      and every _, change in edits { @tables[table_name].allows(view, change) }
  }

  prove if @is_sound() {
    every table_name, edits in writes { not @tables[table_name].must_refuse_duplicate(view, edits) }
  }

  for table_name, edits in writes {
    invariant if (old self).is_sound() { @is_sound() }
    invariant every name: Text {
      if _rest.has(name) or not writes.has(name) {
        identical(@tables.get(name), (old @tables).get(name))
      }
    }

    invariant if (old self).is_sound() {
      every name, made in writes {
        if not _rest.has(name) {
          @tables.has(name) and @tables[name].has_only_edits((old @tables)[name], view, made)
        }
      }
    }

    @tables[table_name].write_all(view, edits)
  }

  spec was_unique = (old self).is_sound() and (old self).upholds_uniqueness()
  prove every name, _ in writes {
    if was_unique { @tables[name].upholds_uniqueness() }
  } by {
    edits_uphold_uniqueness((old @tables)[name], @tables[name], view, writes[name])
  }
}

// Refuses an edit that names a column that its writer can't read, or clears a required field.
pub fn check_edit(table: Table, view: View, change: Edit) {
  claim succeeds == (table.allows(view, change) and not table.clears_field(change))

  if change is :put(cells) | :update(cells) {
    for column, cell in cells {
      if not table.shows(view, column) { fail Refusal.no_column(column) }
      if cell is none and table.fields.has(column) { fail Refusal.required(column) }
    }
  }
}

fn no_element(element: Element) -> Refusal {
  match element.kind {
    :index => :no_index(element.name)
    :field => :no_field(element.name)
  }
}
