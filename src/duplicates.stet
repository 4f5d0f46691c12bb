// Finds the duplicates among an index's entries. The checks that keep them out of a unique index
// are in uniqueness.stet.
part of indexes

// Two rows that have the same values, none of which is null.
pub data Duplicate { values: Values, first_key: Int, second_key: Int }

// True if two entries are duplicates: they have the same values, and none of those is null.
pub spec fn Index.has_duplicate(self) -> Bool {
  not every values: Values, key: Int, other: Int {
    key == other
      or values.has_null()
      or not (@entries.has((values, key)) and @entries.has((values, other)))
  }
}

// True if two duplicates are both for rows that aren't ahead of the sweep.
pub spec fn Index.has_passed_duplicate(self) -> Bool {
  not every values: Values, key: Int, other: Int {
    key == other
      or values.has_null()
      or @rollout.is_ahead(key)
      or @rollout.is_ahead(other)
      or not (@entries.has((values, key)) and @entries.has((values, other)))
  }
}

// Returns the first duplicate in the order of the entries, passing over any row that's ignored.
pub fn Index.first_duplicate(self, is_ignored: fn(Int) -> Bool) -> Duplicate? {
  claim if @entries.is_valid() and result is some(pair) {
    pair.counts(is_ignored)
      and @entries.has((pair.values, pair.first_key))
      and @entries.has((pair.values, pair.second_key))
  }

  claim if @entries.is_valid() and result is none {
    every values: Values, key: Int, other: Int {
      key == other
        or values.has_null()
        or is_ignored(key)
        or is_ignored(other)
        or not (@entries.has((values, key)) and @entries.has((values, other)))
    }
  }

  first_among(@entries.iter(), is_ignored)
}

// Returns them all, in the order of their entries. Each row is paired with the one before it, so
// there's at most one for each entry.
pub fn Index.duplicates(self) -> List<Duplicate> {
  claim if @entries.is_valid() { result.is_empty() == not @has_duplicate() }

  var found = List<Duplicate>(), next = @first_duplicate(_ => false)
  for _ in 0..@entries.size {
    pair = next else break
    found.push(pair)
    next = first_among(@entries.iter().at_least((pair.values, pair.second_key)), _ => false)
  }

  found
}

// The entries are in order, so each need only be compared with the last that counted.
fn first_among(entries: sorted.Iter<(Values, Int), ()>, is_ignored: fn(Int) -> Bool) -> Duplicate? {
  spec all = entries.entries()
  spec is_in_order = entries.is_valid() and not entries.is_reversed() and sorted.is_ascending(all)
  claim if is_in_order and result is some(pair) {
    pair.counts(is_ignored)
      and (any entry in all { entry.key == (pair.values, pair.first_key) })
      and any entry in all { entry.key == (pair.values, pair.second_key) }
  }

  claim if is_in_order and result is none {
    every entry in all {
      every other in all {
        if counts(entry.key, is_ignored)
            and counts(other.key, is_ignored)
            and entry.key.0 == other.key.0 {
          entry.key.1 == other.key.1
        }
      }
    }
  }

  var last: (Values, Int)? = none
  spec var done = 0
  spec var last_at = -1
  for entry in entries {
    invariant if is_in_order {
      -1 <= last_at < done <= all.size
        and identical(_rest.entries(), all[done..])
        and (if last_at < 0 {
          last is none
        } else {
          last == all[last_at].key and counts(all[last_at].key, is_ignored)
        })
        and every at in last_at + 1..done { not counts(all[at].key, is_ignored) }
    }

    invariant if is_in_order {
      every later in 0..done {
        every earlier in 0..later {
          if counts(all[earlier].key, is_ignored) and counts(all[later].key, is_ignored) {
            all[earlier].key.0 != all[later].key.0
          }
        }
      }
    }

    spec done += 1
    if entry.key.0.has_null() or is_ignored(entry.key.1) { continue }
    if last is some((values, first_key)) and values == entry.key.0 {
      return Duplicate { values, first_key, second_key: entry.key.1 }
    }

    last = entry.key
    spec last_at = done - 1
  }

  none
}

// True if the entry has no null, and its row isn't ignored.
spec fn counts(entry: (Values, Int), is_ignored: fn(Int) -> Bool) -> Bool {
  not entry.0.has_null() and not is_ignored(entry.1)
}

// True if the pair is of two different rows, which both count.
spec fn Duplicate.counts(self, is_ignored: fn(Int) -> Bool) -> Bool {
  @first_key != @second_key
    and counts((@values, @first_key), is_ignored)
    and counts((@values, @second_key), is_ignored)
}
