// A secondary index on one column. Its entries are records of their own, which stay right only if
// each writer keeps them so.
import sorted
import ./rollout { Rollout, View }
import ./rows { Row, Rows, is_ascending, value_in }

pub data Index {
  column: Text,
  is_unique: Bool = false,
  rollout: Rollout = Rollout.new(),

  // A value and a key for each row whose column isn't null.
  entries: sorted.SortedMap<(Text, Int), ()> = sorted.SortedMap.new(),
}

// True if any entry with this key matches the row, and there is one if there must be.
pub spec fn Index.fits(self, key: Int, row: read Row?) -> Bool {
  every value: Text {
    if @entries.has((value, key)) {
      value_in(row, @column) == value and not @rollout.must_lack(key)
    } else {
      not (value_in(row, @column) == value and @rollout.must_have(key))
    }
  }
}

pub spec fn Index.is_sound(self, rows: Rows) -> Bool {
  @entries.is_valid() and every key: Int { @fits(key, rows.get(key)) }
}

// True if the index will be sound once this key has this row.
pub spec fn Index.is_sound_but_for(self, rows: Rows, key: Int, row: read Row?) -> Bool {
  @entries.is_valid()
    and @fits(key, row)
    and every other: Int { other == key or @fits(other, rows.get(other)) }
}

// True unless the index is unique, and vouches for two rows that have the same value.
pub spec fn Index.keeps_unique(self, rows: Rows) -> Bool {
  every key: Int, other: Int, value: Text {
    if @is_unique
        and key != other
        and @rollout.vouches_for(key)
        and @rollout.vouches_for(other)
        and value_in(rows.get(key), @column) == value {
      value_in(rows.get(other), @column) != value
    }
  }
}

// True if two entries have the same value.
pub spec fn Index.has_shared_value(self) -> Bool {
  not every value: Text, key: Int, other: Int {
    key == other or not (@entries.has((value, key)) and @entries.has((value, other)))
  }
}

// True if the indexes differ at most in their entries.
pub spec fn Index.is_defined_as(self, other: Index) -> Bool {
  @column == other.column and @is_unique == other.is_unique and @rollout == other.rollout
}

// Does what a server with this view does to the index when it changes a row.
pub fn Index.maintain(edit self, view: View, key: Int, before: read Row?, after: read Row?) {
  claim if (old @entries).is_valid() and (old self).fits(key, before) { @fits(key, after) }
  claim @is_defined_as(old self)
  claim if (old @entries).is_valid() { @entries.is_valid() }
  claim if (old @entries).is_valid() {
    every other: Int, value: Text {
      @entries.has((value, other))
        == if other != key {
          (old @entries).has((value, other))
        } else if @rollout.stage_in(view).writes and value_in(after, @column) == value {
          true
        } else if @rollout.stage_in(view).deletes and value_in(before, @column) == value {
          false
        } else {
          (old @entries).has((value, other))
        }
    }
  }

  stage = @rollout.stage_in(view)
  if stage.deletes and value_in(before, @column) is some(value) {
    _ = @entries.remove((value, key))
  }

  if stage.writes and value_in(after, @column) is some(value) { _ = @entries.put((value, key), ()) }
}

// Returns the keys of the entries with this value, in order.
pub fn Index.keys_with(self, value: Str) -> List<Int> {
  claim if @entries.is_valid() {
    every key: Int { result.has(key) == @entries.has((Text(value), key)) }
  }

  claim if @entries.is_valid() { is_ascending(result) }

  first = (Text(value), Int.min_value())
  last = (Text(value), Int.max_value())
  matching = @entries.iter().at_least(first).at_most(last)
  prove if @entries.is_valid() { sorted.is_ascending(matching.entries()) } by {
    matching.is_ascending_when_valid()
  }

  prove if @entries.is_valid() {
    every entry in matching.entries() { entry.key.0 == value }
  }

  matching.map(((_, key), _) => key)
}

// Two rows that have the same value.
pub data Duplicate { value: Text, first_key: Int, second_key: Int }

pub fn Index.duplicates(self) -> List<Duplicate> {
  claim if @entries.is_valid() { result.is_empty() == not @has_shared_value() }

  var found = List<Duplicate>(), last: (Text, Int)? = none
  spec all = @entries.entries()
  for entry in @entries.iter() {
    invariant if @entries.is_valid() {
      done = all.size - _rest.entries().size
      0 <= done <= all.size
        and identical(_rest.entries(), all[done..])
        and (if done == 0 { last is none } else { last == all[done - 1].key })
        and found.is_empty() == every at in 1..done { all[at - 1].key.0 != all[at].key.0 }
    }

    if last is some((value, first_key)) and value == entry.key.0 {
      found.push(Duplicate { value, first_key, second_key: entry.key.1 })
    }

    last = entry.key
  }

  // The entries are in order, so those that share a value are side by side.
  prove if @entries.is_valid() { sorted.is_ascending(all) }

  prove if @entries.is_valid() {
    every later in 0..all.size {
      every earlier in 0..later {
        if all[earlier].key.0 == all[later].key.0 { all[later - 1].key.0 == all[later].key.0 }
      }
    }
  }

  prove if @entries.is_valid() {
    every at in 1..all.size {
      (value, key) = all[at - 1].key
      other = all[at].key.1
      if all[at].key.0 == value {
        key != other and @entries.has((value, key)) and @entries.has((value, other))
      }
    }
  }

  found
}
