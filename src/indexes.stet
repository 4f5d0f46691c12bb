// A secondary index on one column. Its entries are records of their own, which stay right only if
// each writer keeps them so.
import sorted
import ./rollout { Rollout, View }
import ./rows { Row, value_in }

pub data Index {
  column: Text,
  is_unique: Bool = false,
  rollout: Rollout = Rollout.new(),

  // A value and a key for each row whose column isn't null.
  entries: sorted.SortedMap<(Text, Int), ()> = sorted.SortedMap.new(),
}

// Does what a server with this view does to the index when it changes a row.
pub fn Index.maintain(edit self, view: View, key: Int, before: read Row?, after: read Row?) {
  stage = @rollout.stage_in(view)
  if stage.deletes and value_in(before, @column) is some(value) {
    _ = @entries.remove((value, key))
  }

  if stage.writes and value_in(after, @column) is some(value) { _ = @entries.put((value, key), ()) }
}

// Returns the keys of the entries with this value, in order.
pub fn Index.keys_with(self, value: Str) -> List<Int> {
  first = (Text(value), Int.min_value())
  last = (Text(value), Int.max_value())
  @entries.iter().at_least(first).at_most(last).map(((_, key), _) => key)
}

// Two rows that have the same value.
pub data Duplicate { value: Text, first_key: Int, second_key: Int }

pub fn Index.duplicates(self) -> List<Duplicate> {
  var found = List<Duplicate>(), last: (Text, Int)? = none
  for entry in @entries.iter() {
    if last is some((value, first_key)) and value == entry.key.0 {
      found.push(Duplicate { value, first_key, second_key: entry.key.1 })
    }

    last = entry.key
  }

  found
}
