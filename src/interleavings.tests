// Runs long random scripts of three servers and two tables, and holds each line of output against
// the model.
import bytes
import random
import ./columns { Values }
import ./databases { Database }
import ./engines { Engine, Settings }
import ./model { Operation, Users, columns_of }
import ./scripts

const lease = 4
const table_names: List<Text> = ["t", "u"]

// Few enough that operations often meet, with both ends of the range among them.
const keys = [Int.min_value(), -2, -1, 0, 1, Int.max_value()]

// The two indexes that a trial asks for, of which the second has the field, and how many values it
// gives a column. With more columns it takes fewer values for rows to meet.
data Mix { indexes: List<Text>, names: Int, plans: Int, teams: Int }

const one_column = Mix { indexes: ["by_name", "by_plan"], names: 7, plans: 5, teams: 2 }

const several_columns = [
  Mix { indexes: ["by_team_name", "by_name_plan_team"], names: 3, plans: 2, teams: 2 },
  Mix { indexes: ["by_name_team", "by_plan_team_name"], names: 2, plans: 2, teams: 2 },
]

// A schema version as a server read it, and the tick at which it did.
data Reading { version: Int, tick: Int }

// An operation, and what it printed.
data Step { table: Text, operation: Operation, seen: List<Text> }

data Open { reading: Reading, commits_before: Int, history: List<Step> = [] }

data Actor {
  reading: Reading,
  is_running: Bool = true,
  open: Open? = none,
  delayed: List<(Int, Reading)> = [],
}

// A backfill or a purge that's under way. It has no last key if it began on an empty table.
data Walk { next_key: Int = Int.min_value(), last_key: Int? }

fn Walk.will_visit(self, key: Int) -> Bool { @last_key is some(last) and @next_key <= key <= last }

// An element that's being removed, and what it was doing when that was planned.
data Removal {
  // Its stage at that time, and each that it has had since.
  stages: List<Text>,
  was_due: Bool,
  walk: Walk?,
  is_for_duplicate: Bool = false,
}

type Trial {
  engine: Engine,
  batch: Int,
  mix: Mix,
  replayed: Database = Database.new(),
  tables: Map<Text, Users> = Map(),
  actors: Map<Text, Actor> = Map(),
  now: Int = 0,
  commits: Int = 0,
  walks: Map<Text, Walk> = Map(),
  removals: Map<Text, Removal> = Map(),

  // Each element's stage in each version, from version 1.
  stages: List<Map<Text, Text>> = [Map()],

  // The elements that have nothing to wait for but the next version.
  due: Set<Text> = Set(),
}

fn Trial.version(self) -> Int { @stages.size }

fn Trial.reading(self) -> Reading { Reading { version: @version(), tick: @now } }

fn Trial.readable(self, version: Int, table: Str) -> List<Text> {
  public = @stages[version - 1].filter((_, stage) => stage == "public").keys()
  public.filter_map(element => Text(try element.strip_prefix("{table}.")))
}

fn Trial.stage(self, element: Str, versions_back: Int = 0) -> Text {
  @stages[@version() - 1 - versions_back].get(element) else "absent"
}

// Returns the stages that are still to come for an element that servers know of, if it's wanted.
fn Trial.way_to_public(self, element: Str) -> List<Text> {
  match @stage(element)[..] {
    "delete-only" => ["write-only", "backfill", "public"]
    "write-only" if @stage(element, versions_back: 1) != "public" => ["backfill", "public"]
    "write-only" | "backfill" => ["public"]
    else => []
  }
}

fn Trial.is_changing(self) -> Bool {
  not @due.is_empty()
    or @stages[@version() - 1].any((_, stage) => stage == "backfill" or stage == "purge")
}

fn Trial.run(edit self, source: Str) -> List<Text> {
  outcome = @engine.run(scripts.parse(source)[0])
  for change in outcome.changes {
    @replayed.apply(change) catch _ { panic("it didn't replay") }
  }

  outcome.lines
}

fn Trial.ask(edit self, server: Str, source: Str) -> List<Text> {
  @run("{server}: {source}").map(line => Text(line.trim_prefix("{server}: ")))
}

// Checks that work is shut out exactly if it's two versions behind, and only after its lease.
fn Trial.is_shut_out(self, reading: Reading, reply: [Text]) -> Bool {
  is_behind = reading.version < @version() - 1
  expect reply[0].contains("too far behind") == is_behind
  if is_behind { expect @now >= reading.tick + lease }
  is_behind
}

// Whatever commits has to have seen what it would see if it ran alone at that moment.
fn Trial.commit(edit self, open: Open, reply: [Text]) {
  if @is_shut_out(open.reading, reply) { return }
  if reply[0].contains("another transaction") {
    expect @commits > open.commits_before
    return
  }

  var tables = @tables
  for step in open.history {
    expected = tables[step.table].run(step.operation, @readable(open.reading.version, step.table))
    if not step.seen[0].contains("already has") { expect step.seen == expected }
  }

  if reply[0].words().list() is ["refused:", index, "already", "has", _, ..] {
    expect open.history.any(step => tables[step.table].violates(index))
  } else {
    @tables = tables
    @commits += 1
  }
}

fn Trial.operate(edit self, server: Str, table: Str, operation: Operation) {
  reply = @ask(server, operation.source(table))
  step = Step { table, operation, seen: reply }
  actor = @actors[server]
  if actor.open is some(open) {
    if @is_shut_out(open.reading, reply) { return }
    if reply[0].contains("another transaction") {
      expect @commits > open.commits_before
    } else if edit @actors[server].open is some(record) {
      record.history.push(step)
    }
  } else {
    @commit(Open { reading: actor.reading, commits_before: @commits, history: [step] }, reply)
  }
}

// Returns whether a lease on an old version is still running, even a dead server's.
fn Trial.has_laggard(self) -> Bool {
  @actors.any((_, actor) => {
    var readings = actor.delayed.map(((_, reading)) => reading)
    readings.retain(reading => reading.version >= actor.reading.version)
    readings.push(actor.reading)
    if actor.open is some(open) { readings.push(open.reading) }
    readings.any(reading => reading.version < @version() and @now < reading.tick + lease)
  })
}

// Returns the keys of an element's table, in order.
fn Trial.keys_for(self, element: Str) -> List<Int> {
  @tables[element.cut('.').0].by_key.keys().sorted()
}

// In every tick, each sweep does a batch of the rows up to its last key, and is done if that leaves
// none.
fn Trial.check_sweeps(edit self, lines: [Text]) {
  var expected = List<Text>()
  for element, walk in replace(edit @walks, Map()) {
    ahead = @keys_for(element).filter(key => walk.will_visit(key))
    count = min(ahead.size, @batch).with_noun("row", "rows")
    rest = ahead.get(@batch).map(next_key => Walk { ..walk, next_key })
    if lines.any(line => line.contains("reversing index {element}:")) {
      expected.push("{element}: {count}")
      @removals[element] = Removal {
        stages: ["backfill"],
        was_due: rest is none,
        walk: rest,
        is_for_duplicate: true,
      }
    } else if rest is some(onward) {
      expected.push("{element}: {count}")
      @walks[element] = onward
    } else {
      expected.push("{element}: {count}, done")
    }
  }

  // Such a line is "tick 4: backfill of index t.by_name: 2 rows".
  printed =
    lines.filter(line => line.contains(" of ")).map(line => line.words().list()[5..].join(" "))
  expect printed.sorted() == expected.sorted()
}

fn Trial.tick(edit self) -> List<Text> {
  lines = @run("tick")
  @check_sweeps(lines)
  @now += 1
  for _, edit actor in @actors {
    if not actor.is_running { continue }
    for (arrives, reading) in actor.delayed {
      is_newer = (reading.version, reading.tick) > (actor.reading.version, actor.reading.tick)
      if arrives == @now and is_newer { actor.reading = reading }
    }

    actor.delayed.retain(((arrives, _)) => arrives > @now)
  }

  var moved = Map<Text, Text>()
  for line in lines {
    match line.words().list() {
      [_, _, "version", _, _, element, "is", stage] => moved[element] = stage
      [_, _, "waiting", ..] => { expect @has_laggard() and not @due.is_empty() }
      [_, _, "backfill" | "purge", "of", _, element, _, _, "done"] =>
        @due.add(element.trim_suffix(":"))
      [_, _, "reversing", _, element, ..] => {
        (table, some(index)) = element.trim_suffix(":").cut('.') else panic("it names its table")
        expect @tables[table].violates(index)
        @due.add("{table}.{index}")
      }
      else => {}
    }
  }

  // All that is due moves in the first tick in which no lease stands in its way, and not before.
  expect Set.of(moved.keys()) == if @has_laggard() { Set() } else { @due }
  if not moved.is_empty() { @record_version(moved) }
  lines
}

// Takes note of a new version, given the stages that it announced.
fn Trial.record_version(edit self, moved: Map<Text, Text>) {
  var stages = @stages[@version() - 1]
  for element, stage in moved {
    if stage == "public" {
      expect not @removals.has(element) and @way_to_public(element) == ["public"]
    }

    if stage == "backfill" { expect @way_to_public(element) == ["backfill", "public"] }
    if edit @removals.get(element) is some(removal) { removal.stages.push(stage) }
    if stage == "absent" { @removals.swap_remove(element) }
    stages[element] = stage
    if stage != "delete-only" and stage != "write-only" { @due.swap_remove(element) }
    if stage == "backfill" or stage == "purge" {
      @walks[element] = Walk { last_key: @keys_for(element).max() }
    }
  }

  @stages.push(stages)
}

// Asks for a change to the schema, and returns whether the engine planned it.
fn Trial.request(edit self, source: Str) -> Bool {
  match @run(source)[0].words().list() {
    ["plan", "for", _, element, ..] => {
      @due.add(element.trim_suffix(":"))
      @walks.swap_remove(element.trim_suffix(":"))
      return true
    }
    [_, element, "is", "withdrawn"] => @due.swap_remove(element)
    else => {}
  }

  false
}

fn Trial.want_index(edit self, table: Str, index: Str, is_unique: Bool) {
  kind = if is_unique { "unique index" } else { "index" }
  if @request("want {kind} {table}.{index} on {columns_of(index).join(" ")}") {
    @tables[table].is_unique[index] = is_unique
  }
}

fn Trial.want_plan(edit self, table: Str, default: Str) {
  if @request("want field {table}.plan default {default}") {
    @tables[table].default_plan = default
    for _, edit user in @tables[table].by_key { user.plan = none }
  }
}

fn kind_of(name: Str) -> Str {
  if name == "plan" { "field" } else { "index" }
}

fn Trial.drop(edit self, table: Str, name: Str) {
  element = "{table}.{name}"
  removal = Removal {
    stages: [@stage(element)],
    was_due: @due.has(element),
    walk: @walks.get(element),
  }

  if @request("drop {kind_of(name)} {element}") { @removals[element] = removal }
}

fn Trial.is_too_late(self, table: Str, name: Str, removal: Removal) -> Bool {
  if removal.stages.size > 1 { return removal.stages != ["public", "write-only"] }
  by_key = @tables[table].by_key.filter((key, _) => removal.walk?.will_visit(key) != true)
  removal.is_for_duplicate and Users { ..@tables[table], by_key }.violates(name)
}

// Returns what a keep should print, and takes note of one that should be accepted.
fn Trial.expect_keep(edit self, table: Str, name: Str) -> Text {
  element = "{table}.{name}"
  removal = @removals.get(element) else {
    if @stage(element) != "absent" or @due.has(element) {
      return "refused: {name} isn't being removed"
    }

    return "refused: there is no {if name == "plan" { "required field" } else { "index" }} {name}"
  }

  if @is_too_late(table, name, removal) { return "refused: it's too late to keep {name}" }
  if removal.walk is some(walk) { @walks[element] = walk }
  if removal.stages.size == 1 and not removal.was_due { @due.swap_remove(element) }
  @removals.swap_remove(element)

  stages = @way_to_public(element)
  if stages.is_empty() { return "{kind_of(name)} {element} stays public" }
  "plan for {kind_of(name)} {element}: {stages.join(", ")}"
}

fn Trial.keep(edit self, table: Str, name: Str) {
  expected = @expect_keep(table, name)
  records = @run("dump {table}")
  expect @run("keep {kind_of(name)} {table}.{name}") == [expected]
  expect @run("dump {table}") == records
}

fn Trial.keep_any(edit self, edit rng: random.Rng) {
  @keep(table_names[rng.below(table_names.size)], (@mix.indexes + ["plan"])[rng.below(3)])
}

fn Trial.alter(edit self, edit rng: random.Rng) {
  table = table_names[rng.below(table_names.size)]
  is_unique = rng.below(2) == 0
  default = "p{rng.below(2)}"
  match rng.below(9) {
    0 | 1 => @want_index(table, @mix.indexes[0], is_unique)
    2 | 3 => @want_plan(table, default)
    4 | 5 => @want_index(table, @mix.indexes[1], is_unique)
    6 => @drop(table, @mix.indexes[0])
    7 => @drop(table, @mix.indexes[1])
    else => @drop(table, "plan")
  }
}

fn Mix.random_value(self, edit rng: random.Rng, column: Str) -> Text {
  match column {
    "name" => "n{rng.below(@names)}"
    "team" => "t{rng.below(@teams)}"
    else => "p{rng.below(@plans)}"
  }
}

// Now and then it has a value too many.
fn Mix.random_find(self, edit rng: random.Rng, index: Str) -> Operation {
  values = columns_of(index).map(column => @random_value(edit rng, column))
  if rng.below(12) == 0 { return :find(index, values + ["more"]) }
  :find(index, values[..1 + rng.below(values.size)])
}

fn Mix.random_operation(self, edit rng: random.Rng) -> Operation {
  key = keys[rng.below(keys.size)]
  name: Text? = if rng.below(6) == 0 { none } else { @random_value(edit rng, "name") }
  team: Text? = if rng.below(6) == 0 { none } else { @random_value(edit rng, "team") }
  match rng.below(11) {
    0 | 1 => :insert(key, name, team)
    2 | 3 => :rename(key, name)
    4 => :set_plan(key, @random_value(edit rng, "plan"))
    5 => :delete(key)
    6 => :get(key)
    7 => @random_find(edit rng, @indexes[0])
    8 => @random_find(edit rng, @indexes[1])
    9 => :set_team(key, team)
    else => :scan
  }
}

fn Trial.act(edit self, server: Str, edit rng: random.Rng) {
  if @actors.get(server)?.is_running != true {
    _ = @run("start {server}")
    @actors[server] = Actor { reading: @reading() }
    return
  }

  match rng.below(40) {
    0 => {
      _ = @run("kill {server}")
      @actors[server].is_running = false
    }
    1..=6 => {
      _ = @ask(server, "refresh")
      @actors[server].reading = @reading()
    }
    7..=9 => {
      delay = 1 + rng.below(6)
      _ = @ask(server, "refresh after {delay}")
      @actors[server].delayed.push((@now + delay, @reading()))
    }
    10..=16 => if @actors[server].open.take() is some(open) {
      reply = @ask(server, "commit")
      @commit(open, reply)
    } else {
      _ = @ask(server, "begin")
      @actors[server].open = Open { reading: @actors[server].reading, commits_before: @commits }
    }
    else =>
      @operate(server, table_names[rng.below(table_names.size)], @mix.random_operation(edit rng))
  }
}

fn as_list(values: Values) -> List<Text?> {
  var list: List<Text?> = [values.first]
  for value in values.rest {
    list.push(if value.is_set { value.text } else { none })
  }

  list
}

// Looks at the stored records directly, as well as through the engine's own audit.
fn Trial.check_records(edit self) {
  expect @run("audit") == ["audit: clean"]
  expect @engine.database.version == @version()

  for table, users in @tables {
    stored = @engine.database.tables[table]
    readable = @readable(@version(), table)
    expect stored.rows.keys() == users.by_key.keys().sorted()
    for name, index in stored.indexes {
      right = users.entries(name)
      expect index.entries.keys().all(((values, key)) => right.has((as_list(values), key)))
      if readable.has(name) {
        expect index.entries.size == right.size and not users.violates(name)
      }
    }
  }
}

fn new_trial(batch: Int, mix: Mix) -> Trial {
  var trial = Trial { engine: Engine(Database.new(), Settings { lease, batch }), batch, mix }
  for table in table_names {
    _ = trial.run("create table {table} name team")
    trial.tables[table] = Users { table }
  }

  trial
}

fn check_interleaving(seed: u32, mix: Mix) {
  var rng = random.new(u64(seed)), trial = new_trial(1 + rng.below(3), mix)
  for _ in 0..4000 {
    match rng.below(20) {
      0 => trial.alter(edit rng)
      1..=5 => _ = trial.tick()
      6 => trial.keep_any(edit rng)
      else => trial.act("s{rng.below(3)}", edit rng)
    }

    trial.check_records()
  }

  // Every change comes to an end, and the saved changes rebuild the same database.
  _ = trial.run("settle")
  expect trial.engine.database.elements().all(each => each.rollout.stage is :public)
  expect trial.run("audit") == ["audit: clean"]
  expect bytes.encode(trial.replayed) == bytes.encode(trial.engine.database)
}

test "random interleavings keep every rule" (seed: u32) { check_interleaving(seed, one_column) }

test "random interleavings keep every rule for indexes of several columns" (seed: u32) {
  check_interleaving(seed, several_columns[Int(seed) % several_columns.size])
}

// The scripts above seldom keep an element in the few ticks that its backfill takes.
test "elements that are often dropped, reversed and kept keep every rule" (seed: u32) {
  var rng = random.new(u64(seed))
  for _ in 0..20 {
    mix = several_columns[rng.below(several_columns.size)]
    var trial = new_trial(1 + rng.below(2), mix)
    for server in ["s0", "s1"] { trial.act(server, edit rng) }
    for key in keys {
      name: Text? = if rng.below(3) == 0 { none } else { mix.random_value(edit rng, "name") }
      trial.operate("s0", "t", :insert(key, name, mix.random_value(edit rng, "team")))
    }

    trial.want_index("t", mix.indexes[0], is_unique: true)
    trial.want_plan("t", "p0")
    for _ in 0..150 {
      name = [mix.indexes[0], "plan"][rng.below(2)]
      match rng.below(20) {
        0 => trial.drop("t", name)
        1..=7 => trial.keep("t", name)
        8..=11 => _ = trial.tick()
        else => trial.act("s{rng.below(2)}", edit rng)
      }

      trial.check_records()
    }
  }
}

// A wait is reported once in a statement, and so more often when each tick is one.
fn without_waits(lines: [Text]) -> List<Text> { lines.filter(line => not line.contains("waiting")) }

test "many ticks at once, or a settle, do what they do one at a time" (seed: u32) {
  var rng = random.new(u64(seed)), trial = new_trial(2, one_column)
  for _ in 0..200 {
    if rng.below(5) == 0 { trial.alter(edit rng) } else { trial.act("s{rng.below(3)}", edit rng) }
    if rng.below(5) == 0 { trial.keep_any(edit rng) }
    if rng.below(8) > 0 { continue }

    var twin = copy trial.engine, lines = List<Text>()
    count = rng.below(10)
    at_once = twin.run(if count == 0 { :settle } else { :tick(count) }).lines
    for _ in 0..count { lines += trial.tick() }
    while count == 0 and trial.is_changing() { lines += trial.tick() }
    expect without_waits(at_once) == without_waits(lines)
    expect twin.run(:status).lines == trial.run("status")
  }
}

// Returns whether a line of a scan has these values in the first few of these columns.
fn shows_leading(line: Str, columns: [Text], values: [Text]) -> Bool {
  for at, value in values {
    if not line.contains(" {columns[at]}=\"{value}\"") { return false }
  }

  true
}

fn Trial.run_all(edit self, sources: [Str]) {
  for source in sources { _ = @run(source) }
}

// Returns a trial in which table t has its field and both indexes, all public, and no server runs.
fn indexed_trial(mix: Mix) -> Trial {
  var trial = new_trial(1, mix)
  trial.run_all(["want field t.plan default p0", "settle"])
  for index in mix.indexes { trial.want_index("t", index, is_unique: false) }
  trial.run_all(["settle"])
  trial
}

// Expects what server a found to be the lines of its own scan that have those values. A copy of the
// trial does the scan, which would make every later commit a conflict.
fn check_against_scan(take trial: Trial, find: Operation, found: [Text]) {
  :find(index, values) = find else panic("it's a find")
  expected = trial.ask("a", "scan t").filter(line => shows_leading(line, columns_of(index), values))
  expect found.filter(line => line != "no rows") == expected
}

// The model checks what a transaction saw only if it commits. This one's rows are changed under it.
test "a find agrees with its reader's scan, even in a transaction that can't commit" (seed: u32) {
  mix = several_columns[Int(seed) % several_columns.size]
  var rng = random.new(u64(seed)), trial = indexed_trial(mix)
  trial.run_all(["want field t.more default m", "start a", "start b"])

  for step in 0..400 {
    if step % 20 == 0 {
      trial.run_all(["a: abort", "a: refresh", "b: refresh", "a: begin"])
    }

    if rng.below(40) == 0 { _ = trial.run("tick") }
    operation = mix.random_operation(edit rng)
    if operation is not :scan {
      _ = trial.ask(["a", "b"][rng.below(2)], operation.source("t"))
    }

    before = trial
    find = mix.random_find(edit rng, mix.indexes[rng.below(2)])
    found = trial.ask("a", find.source("t"))
    if not found[0].starts_with("refused") { check_against_scan(before, find, found) }
  }
}

// Server c has no transaction and the same version as a, so it sees what a reads from the table.
test "a repeated find is refused exactly while its committed answer differs from the first" (
  seed: u32,
) {
  mix = several_columns[Int(seed) % several_columns.size]
  var rng = random.new(u64(seed)), trial = indexed_trial(mix)
  trial.run_all(["start a", "start b", "start c"])

  for _ in 0..20 {
    trial.run_all(["a: abort", "a: refresh", "b: refresh", "c: refresh", "a: begin"])
    finds = mix.indexes.map(index => mix.random_find(edit rng, index))
    var first_answers = Map<Text, List<Text>>()
    for _ in 0..30 {
      operation = mix.random_operation(edit rng)
      if rng.below(5) == 0 {
        _ = trial.run(
          ["tick", "tick", "want field t.more default m", "drop field t.more"][rng.below(4)]
        )
      } else if operation is not :scan | :find(_, _) {
        _ = trial.ask(["a", "b"][rng.below(2)], operation.source(["t", "t", "u"][rng.below(3)]))
      }

      find = finds[rng.below(finds.size)]
      source = find.source("t")
      committed = trial.ask("c", source)
      found = trial.ask("a", source)
      if committed[0].starts_with("refused") {
        expect found == committed
      } else if first_answers.get_or_insert(source, committed) != committed {
        expect found == ["refused: another transaction changed what this one read"]
      } else {
        check_against_scan(trial, find, found)
      }
    }
  }
}
