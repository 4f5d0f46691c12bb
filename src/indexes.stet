// A secondary index on one or more columns. Its entries are records of their own, which stay right
// only if each writer keeps them so.
part duplicates

import bytes { Bytes }
import sorted
import ./columns { Columns, Values, matches_are_adjacent, values_in }
import ./rollout { Rollout, View }
import ./rows { Row, Rows, is_ascending }

pub data Index {
  columns: Columns,
  is_unique: Bool = false,
  rollout: Rollout = Rollout.new(),

  // The values and the key of each row whose first column isn't null.
  entries: sorted.SortedMap<(Values, Int), ()> = sorted.SortedMap.new(),
}

pub Index is Bytes { columns as "column" }

// True if any entry with this key matches the row, and there is one if there must be.
pub spec fn Index.fits(self, key: Int, row: read Row?) -> Bool {
  every values: Values {
    if @entries.has((values, key)) {
      values_in(row, @columns) == values and not @rollout.must_lack(key)
    } else {
      not (values_in(row, @columns) == values and @rollout.must_have(key))
    }
  }
}

pub spec fn Index.is_sound(self, rows: Rows) -> Bool {
  @entries.is_valid() and every key: Int { @fits(key, rows.get(key)) }
}

// True if the index will be sound once this key has this row.
pub spec fn Index.is_sound_but_for(self, rows: Rows, key: Int, row: read Row?) -> Bool {
  @entries.is_valid()
    and @fits(key, row)
    and every other: Int { other == key or @fits(other, rows.get(other)) }
}

// True unless the index is unique, and vouches for two rows that are duplicates.
pub spec fn Index.upholds_uniqueness(self, rows: Rows) -> Bool {
  every key: Int, other: Int, values: Values {
    if @is_unique
        and key != other
        and not values.has_null()
        and @rollout.vouches_for(key)
        and @rollout.vouches_for(other)
        and values_in(rows.get(key), @columns) == values {
      values_in(rows.get(other), @columns) != values
    }
  }
}

// True if the indexes have the same columns, uniqueness, stages and progress.
pub spec fn Index.differs_only_in_entries(self, other: Index) -> Bool {
  identical(@columns, other.columns) and @is_unique == other.is_unique and @rollout == other.rollout
}

// Does what a server with this view does to the index when it changes a row.
pub fn Index.maintain(edit self, view: View, key: Int, before: read Row?, after: read Row?) {
  claim if (old @entries).is_valid() and (old self).fits(key, before) { @fits(key, after) }
  claim @differs_only_in_entries(old self)
  claim if (old @entries).is_valid() { @entries.is_valid() }
  claim if (old @entries).is_valid() {
    every other: Int, values: Values {
      @entries.has((values, other))
        == if other != key {
          (old @entries).has((values, other))
        } else if @rollout.stage_in(view).writes and values_in(after, @columns) == values {
          true
        } else if @rollout.stage_in(view).deletes and values_in(before, @columns) == values {
          false
        } else {
          (old @entries).has((values, other))
        }
    }
  }

  stage = @rollout.stage_in(view)
  wanted: Values? = if stage.writes { @columns.read(after) } else { none }
  if stage.deletes and @columns.read(before) is some(values) and wanted != values {
    _ = @entries.remove((values, key))
  }

  if wanted is some(values) { _ = @entries.put((values, key), ()) }
}

// A change to one key's entries leaves the other rows' as right as they were.
pub proof fn Index.fits_other_rows(self, was: Index, rows: Rows, key: Int) {
  require was.is_sound(rows) and @differs_only_in_entries(was)
  require every other: Int, values: Values {
    other == key or @entries.has((values, other)) == was.entries.has((values, other))
  }

  claim every other: Int { other == key or @fits(other, rows.get(other)) }
}

// Returns whether a row that isn't ignored has an entry with just these values. It stops at the
// first, since even a unique index may have any number of them before it's public.
pub fn Index.holds(self, values: Values, is_ignored: fn(Int) -> Bool) -> Bool {
  claim if @entries.is_valid() {
    result == any key: Int { @entries.has((values, key)) and not is_ignored(key) }
  }

  first = (values, Int.min_value())
  last = (values, Int.max_value())
  matching = @entries.iter().at_least(first).at_most(last)
  prove if @entries.is_valid() {
    every entry in matching.entries() {
      entry.key.0 == values and @entries.has((values, entry.key.1))
    }
  }

  matching.any(((_, key), _) => not is_ignored(key))
}

// Returns the keys of the entries that start with these values, in order.
pub fn Index.keys_starting_with(self, leading: Values) -> List<Int> {
  claim if @entries.is_valid() {
    every key: Int {
      result.has(key)
        == any values: Values { @entries.has((values, key)) and values.starts_with(leading) }
    }
  }

  claim is_ascending(result)

  var keys = List<Int>()
  onward = @entries.iter().at_least((leading, Int.min_value()))
  spec all = onward.entries()
  prove if @entries.is_valid() { sorted.is_ascending(all) }
  prove if @entries.is_valid() {
    every values: Values, key: Int {
      if @entries.has((values, key)) and values.starts_with(leading) {
        any entry in all { entry.key == (values, key) }
      }
    }
  }

  prove every later in 0..all.size {
    every earlier in 0..later {
      if @entries.is_valid() { all[earlier].key < all[later].key }
    }
  }

  // The entries that match come first, so none is passed over by stopping at one that doesn't.
  prove every later in 0..all.size {
    every earlier in 0..later {
      if @entries.is_valid() {
        leading <= all[earlier].key.0 and all[earlier].key.0 <= all[later].key.0
      }
    }
  }

  prove every later in 0..all.size {
    every earlier in 0..later {
      if @entries.is_valid() and all[later].key.0.starts_with(leading) {
        all[earlier].key.0.starts_with(leading)
      }
    }
  } by {
    // The earlier entry sorts between the leading values and a match for them.
    matches_are_adjacent(leading, all[earlier].key.0, all[later].key.0)
  }

  for entry in onward {
    invariant if @entries.is_valid() {
      keys.size <= all.size
        and identical(_rest.entries(), all[keys.size..])
        and every at, key in keys { all[at].key.1 == key and all[at].key.0.starts_with(leading) }
    }

    if not entry.key.0.starts_with(leading) { break }
    keys.push(entry.key.1)
  }

  prove if @entries.is_valid() {
    every at, entry in all {
      if entry.key.0.starts_with(leading) { at < keys.size and keys.has(entry.key.1) }
    }
  }

  prove if @entries.is_valid() {
    every at, key in keys { @entries.has((all[at].key.0, key)) }
  }

  keys.sort()
  keys.dedup()
  keys
}
