// Sorts a transaction's edits to one table by what they do to one column, so that a find needn't
// look at them all.
import ./rows { Edit }

// A cleared column is null, unless it's a required field, which then has its default.
pub type Effect = sets(Text) | clears | ignores

fn effect_of(change: Edit, column: Str) -> Effect {
  :put(cells) | :update(cells) = change else return :ignores
  cell = cells.get(column) else return if change is :put(_) { :clears } else { :ignores }
  if cell is some(value) { :sets(value) } else { :clears }
}

pub type Lookup { keys: Map<Effect, Set<Int>> = Map() }

// True if the lookup has the key of each of these edits, under its effect on the column.
pub spec fn Lookup.covers(self, column: Text, edits: Map<Int, Edit>) -> Bool {
  every key, change in edits { @has(effect_of(change, column), key) }
}

spec fn Lookup.has(self, effect: Effect, key: Int) -> Bool {
  @keys.get(effect) is some(keys) and keys.has(key)
}

// True if this lookup has the edit, and is as the earlier one was for every other row.
pub spec fn Lookup.has_recorded(self, was: Lookup, column: Text, key: Int, change: Edit) -> Bool {
  @has(effect_of(change, column), key) and every effect: Effect, other: Int {
    other == key or @has(effect, other) == was.has(effect, other)
  }
}

pub fn Lookup.new(column: Text, edits: Map<Int, Edit>) -> Lookup {
  claim result.covers(column, edits)

  var lookup = Lookup {}
  for key, change in edits { lookup.record(column, key, none, change) }
  lookup
}

// Takes note of a row's edit, in place of any earlier one.
pub fn Lookup.record(edit self, column: Text, key: Int, earlier: read Edit?, change: Edit) {
  claim @has_recorded(old self, column, key, change)

  if earlier is some(was) { @keys[effect_of(was, column)].swap_remove(key) }
  @keys.get_or_insert(effect_of(change, column), Set()).add(key)
}

pub fn Lookup.keys_with(self, effect: Effect) -> List<Int> {
  claim every key: Int { result.has(key) == @has(effect, key) }

  if @keys.get(effect) is some(keys) { keys.keys() } else { [] }
}
