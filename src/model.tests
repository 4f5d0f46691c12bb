// A slow, plain account of what a script should see. Each table has the columns `name` and `team`,
// a field `plan` and no indexes. All that it knows of stages is what the engine has announced.

pub type Operation =
  | insert(key: Int, name: Text?, team: Text?)
  | rename(key: Int, name: Text?)
  | set_team(key: Int, team: Text?)
  | set_plan(key: Int, plan: Text)
  | delete(key: Int)
  | get(key: Int)
  | find(index: Text, values: List<Text>)
  | scan

pub fn Operation.source(self, table: Str) -> Text {
  match self {
    :insert(key, name, team) =>
      "insert {table} {key} name={name else "null"} team={team else "null"}"
    :rename(key, name) => "update {table} {key} name={name else "null"}"
    :set_team(key, team) => "update {table} {key} team={team else "null"}"
    :set_plan(key, plan) => "update {table} {key} plan={plan}"
    :delete(key) => "delete {table} {key}"
    :get(key) => "get {table} {key}"
    :find(index, values) => "find {table}.{index} {values.join(" ")}"
    :scan => "scan {table}"
  }
}

// An index is named for its columns, as in by_team_name.
pub fn columns_of(index: Str) -> List<Text> {
  index.trim_prefix("by_").split('_').map(column => Text(column))
}

// `plan` is none until a script sets it.
pub data User { name: Text?, team: Text?, plan: Text? = none }

pub data Users {
  table: Text,
  by_key: Map<Int, User> = Map(),
  default_plan: Text = "",

  // Whether each index was unique when it was last asked for.
  is_unique: Map<Text, Bool> = Map(),
}

// Carries out an operation with nobody else about, for a server that may read these elements.
pub fn Users.run(edit self, operation: Operation, readable: [Text]) -> List<Text> {
  sees_plan = readable.has("plan")
  match operation {
    :insert(key, _, _) if @by_key.has(key) => return ["refused: row {key} already exists"]
    :rename(key, _) | :set_team(key, _) | :set_plan(key, _) | :delete(key)
        if not @by_key.has(key) => {
      return ["refused: there is no row {key}"]
    }
    :set_plan(_, _) if not sees_plan => return ["refused: there is no readable column plan"]
    :find(index, _) if not readable.has(index) => {
      return ["refused: there is no readable index {index}"]
    }
    :find(index, values) if values.size > columns_of(index).size => {
      return ["refused: {index} has only {columns_of(index).size.with_noun("column", "columns")}"]
    }
    :insert(key, name, team) => @by_key[key] = User { name, team }
    :rename(key, name) => @by_key[key].name = name
    :set_team(key, team) => @by_key[key].team = team
    :set_plan(key, plan) => @by_key[key].plan = plan
    :delete(key) => _ = @by_key.swap_remove(key)
    :get(wanted) => return @show(sees_plan, (key, _) => key == wanted)
    :find(index, values) => return @show(sees_plan, (_, user) => @has_leading(user, index, values))
    :scan => return @show(sees_plan, (_, _) => true)
  }

  ["ok"]
}

pub fn Users.plan_of(self, user: User) -> Text { user.plan else @default_plan }

fn Users.values_of(self, user: User, index: Str) -> List<Text?> {
  columns_of(index).map(column => match column[..] {
    "name" => user.name
    "team" => user.team
    else => some(@plan_of(user))
  })
}

fn Users.has_leading(self, user: User, index: Str, values: [Text]) -> Bool {
  @values_of(user, index)[..values.size] == values.map(value => some(copy value))
}

// Returns the values and the key of each entry that a complete index would have.
pub fn Users.entries(self, index: Str) -> List<(List<Text?>, Int)> {
  @by_key
    .map((key, user) => (@values_of(user, index), key))
    .filter(((values, _)) => values[0] is not none)
}

// Returns whether the index is meant to be unique, and two rows agree in all its columns, with no
// null.
pub fn Users.violates(self, index: Str) -> Bool {
  whole = @entries(index).map(((values, _)) => values).filter(values => not values.has(none))
  @is_unique.get(index) == true and Set.of(whole).size < whole.size
}

fn Users.show(self, sees_plan: Bool, matches: fn(Int, User) -> Bool) -> List<Text> {
  var lines = List<Text>()
  for key in @by_key.keys().sorted() {
    user = @by_key[key]
    if not matches(key, user) { continue }
    var line = "{@table} {key}"
    if user.name is some(name) { line.add(" name=\"{name}\"") }
    if sees_plan { line.add(" plan=\"{@plan_of(user)}\"") }
    if user.team is some(team) { line.add(" team=\"{team}\"") }
    lines.push(line)
  }

  if lines.is_empty() { ["no rows"] } else { lines }
}
