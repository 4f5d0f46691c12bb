// A slow, plain account of what a script should see. Each table has a column `name`, a field
// `plan` and no indexes. All that it knows of stages is what the engine has announced.

pub type Operation =
  | insert(key: Int, name: Text?)
  | rename(key: Int, name: Text?)
  | set_plan(key: Int, plan: Text)
  | delete(key: Int)
  | get(key: Int)
  | find_name(Text)
  | find_plan(Text)
  | scan

pub fn Operation.source(self, table: Str) -> Text {
  match self {
    :insert(key, name) => "insert {table} {key} name={name else "null"}"
    :rename(key, name) => "update {table} {key} name={name else "null"}"
    :set_plan(key, plan) => "update {table} {key} plan={plan}"
    :delete(key) => "delete {table} {key}"
    :get(key) => "get {table} {key}"
    :find_name(name) => "find {table}.by_name {name}"
    :find_plan(plan) => "find {table}.by_plan {plan}"
    :scan => "scan {table}"
  }
}

// `plan` is none until a script sets it.
pub data User { name: Text?, plan: Text? = none }

pub data Users {
  table: Text,
  by_key: Map<Int, User> = Map(),
  default_plan: Text = "",

  // Whether each index was unique when it was last asked for.
  is_unique: Map<Text, Bool> = Map(),
}

// Carries out an operation with nobody else about, for a server that may read these elements.
pub fn Users.run(edit self, operation: Operation, readable: [Text]) -> List<Text> {
  sees_plan = readable.has("plan")
  match operation {
    :insert(key, _) if @by_key.has(key) => return ["refused: row {key} already exists"]
    :rename(key, _) | :set_plan(key, _) | :delete(key) if not @by_key.has(key) => {
      return ["refused: there is no row {key}"]
    }
    :set_plan(_, _) if not sees_plan => return ["refused: there is no readable column plan"]
    :find_name(_) if not readable.has("by_name") => {
      return ["refused: there is no readable index by_name"]
    }
    :find_plan(_) if not readable.has("by_plan") => {
      return ["refused: there is no readable index by_plan"]
    }
    :insert(key, name) => @by_key[key] = User { name }
    :rename(key, name) => @by_key[key].name = name
    :set_plan(key, plan) => @by_key[key].plan = plan
    :delete(key) => _ = @by_key.swap_remove(key)
    :get(wanted) => return @show(sees_plan, (key, _) => key == wanted)
    :find_name(name) => return @show(sees_plan, (_, user) => user.name == name)
    :find_plan(plan) => return @show(sees_plan, (_, user) => @plan_of(user) == plan)
    :scan => return @show(sees_plan, (_, _) => true)
  }

  ["ok"]
}

pub fn Users.plan_of(self, user: User) -> Text { user.plan else @default_plan }

// Returns the value and the key of each entry that a complete index would have.
pub fn Users.entries(self, index: Str) -> List<(Text, Int)> {
  @by_key.filter_map((key, user) => {
    (if index == "by_name" { try user.name } else { @plan_of(user) }, key)
  })
}

// Returns whether the index is meant to be unique, and two rows have the same value for it.
pub fn Users.violates(self, index: Str) -> Bool {
  values = @entries(index).map(((value, _)) => value)
  @is_unique.get(index) == true and Set.of(values).size < values.size
}

fn Users.show(self, sees_plan: Bool, matches: fn(Int, User) -> Bool) -> List<Text> {
  var lines = List<Text>()
  for key in @by_key.keys().sorted() {
    user = @by_key[key]
    if not matches(key, user) { continue }
    var line = "{@table} {key}"
    if user.name is some(name) { line.add(" name=\"{name}\"") }
    if sees_plan { line.add(" plan=\"{@plan_of(user)}\"") }
    lines.push(line)
  }

  if lines.is_empty() { ["no rows"] } else { lines }
}
