// The three checks that keep duplicates out of a unique index:
//
// - `check_unique` refuses a commit that would make one.
// - `batch_has_duplicate` has a backfill reverse the index for one that was there already.
// - `would_miss_duplicate` refuses a `keep` if the backfill would then never meet one.
part of tables

// True if the column is here to stay, so that no backfill or purge will change it.
pub spec fn Table.is_indexable(self, column: Text) -> Bool {
  @columns.has(column)
    or (@fields.get(column) is some(field)
      and field.rollout.stage is :public
      and field.rollout.is_wanted)
}

pub spec fn Table.are_indexable(self, columns: Columns) -> Bool {
  every column: Text {
    if columns.has(column) { @is_indexable(column) }
  }
}

// True if no unique index has let a duplicate through, and no field's sweep can make one.
pub spec fn Table.upholds_uniqueness(self) -> Bool {
  every _, index in @indexes {
    @are_indexable(index.columns) and index.upholds_uniqueness(@rows)
  }
}

pub fn Table.check_unique(self, view: View, edits: Map<Int, Edit>) {
  claim if @is_sound() { fails == @must_refuse_duplicate(view, edits) }

  for name, index in @indexes {
    if not (index.is_unique and index.rollout.stage_in(view).writes) { continue }
    if @duplicate_made_by(view, index, edits) is some(value) { fail Refusal.duplicate(name, value) }
  }
}

// Returns whether the index is unique, and a row with one of these keys is a duplicate in it.
fn batch_has_duplicate(index: Index, rows: Rows, keys: [Int]) -> Bool {
  claim if index.entries.is_valid() and result { index.is_unique and index.has_duplicate() }
  claim if index.is_unique and index.entries.is_valid() and not result {
    every key in keys {
      every other: Int {
        if values_in(rows.get(key), index.columns) is some(values)
            and not values.has_null()
            and index.entries.has((values, key))
            and index.entries.has((values, other)) {
          other == key
        }
      }
    }
  }

  index.is_unique and keys.any(key => {
    index.columns.read(rows.get(key)) is some(values)
      and not values.has_null()
      and index.holds(values, other => other == key)
      and index.entries.has((values, key))
  })
}

// Returns whether a backfill that resumed would miss a duplicate, since neither row is ahead of it.
// One that reversed its index has passed the row at which it did.
fn would_miss_duplicate(index: Index) -> Bool {
  claim if index.entries.is_valid() {
    result
      == (index.is_unique and index.rollout.stage is :backfill and index.has_passed_duplicate())
  }

  index.is_unique
    and index.rollout.stage is :backfill
    and index.first_duplicate(key => index.rollout.is_ahead(key)) is not none
}

// True if the edits give a row new values, with no null, which another row has too. That other row
// has to be one that they also write, or else have its entry in the index.
spec fn Table.makes_duplicate(self, view: View, index: Index, edits: Map<Int, Edit>) -> Bool {
  any key, change in edits {
    @values_after(view, key, change, index.columns) is some(values)
      and not values.has_null()
      and @values(key, index.columns) != values
      and ((any other, made in edits {
        other != key and @values_after(view, other, made, index.columns) == values
      })
        or any entry in index.entries.entries() {
          entry.key.0 == values and not edits.has(entry.key.1)
        })
  }
}

// True if a unique index has to refuse the edits. One that their writer doesn't write yet can't.
pub spec fn Table.must_refuse_duplicate(self, view: View, edits: Map<Int, Edit>) -> Bool {
  any _, index in @indexes {
    index.is_unique
      and index.rollout.stage_in(view) is :write_only | :backfill | :public
      and @makes_duplicate(view, index, edits)
  }
}

// Returns values that these edits would give to a row while the index has them for another. A row
// that keeps its values is let through, since a duplicate that's older than the index is for the
// backfill to find.
fn Table.duplicate_made_by(self, view: View, index: Index, edits: Map<Int, Edit>) -> Values? {
  claim if @rows.is_valid() and index.entries.is_valid() {
    (result is not none) == @makes_duplicate(view, index, edits)
  }

  var holders = Map<Values, Int>(), gained = List<Values>()
  for key, change in edits {
    invariant every _, count in holders { count >= 1 }
    invariant if @rows.is_valid() {
      every values: Values {
        holders.has(values) == any done, made in edits {
          not _rest.has(done) and @values_after(view, done, made, index.columns) == values
        }
      }
    }

    invariant if @rows.is_valid() {
      every done, made in edits {
        if not _rest.has(done) and @values_after(view, done, made, index.columns) is some(values) {
          holders.has(values)
            and (holders[values] > 1) == any other, also in edits {
              other != done
                and not _rest.has(other)
                and @values_after(view, other, also, index.columns) == values
            }
        }
      }
    }

    invariant if @rows.is_valid() {
      every values: Values {
        gained.has(values) == any done, made in edits {
          not _rest.has(done)
            and @values_after(view, done, made, index.columns) == values
            and not values.has_null()
            and @values(done, index.columns) != values
        }
      }
    }

    after = @row_after(view, key, change)
    values = index.columns.read(after) else continue
    holders.increment(values)
    if not values.has_null() and index.columns.read(@rows.get(key)) != values {
      gained.push(values)
    }
  }

  for at, values in gained {
    invariant if index.entries.is_valid() {
      every checked in gained[..at] {
        holders.get(checked) == 1 and every key: Int {
          if index.entries.has((checked, key)) { edits.has(key) }
        }
      }
    }

    if holders[values] > 1 or index.holds(values, key => edits.has(key)) { return values }
  }

  prove if @rows.is_valid() and index.entries.is_valid() {
    every key, change in edits {
      if @values_after(view, key, change, index.columns) is some(values)
          and not values.has_null()
          and @values(key, index.columns) != values {
        gained.has(values) and holders.get(values) == 1
      }
    }
  }

  none
}

// Edits that no unique index has to refuse can't make a duplicate among the rows that it vouches
// for.
pub proof fn edits_uphold_uniqueness(was: Table, now: Table, view: View, edits: Map<Int, Edit>) {
  require was.is_sound() and was.upholds_uniqueness() and not was.must_refuse_duplicate(view, edits)
  require now.has_only_edits(was, view, edits)
  claim now.upholds_uniqueness()

  prove every _, index in was.indexes { index.upholds_uniqueness(now.rows) } by {
    edits_uphold_index_uniqueness(was, now, view, edits, index)
  }
}

proof fn edits_uphold_index_uniqueness(
  was: Table,
  now: Table,
  view: View,
  edits: Map<Int, Edit>,
  index: Index,
) {
  require was.rows.is_valid() and index.is_sound(was.rows) and index.upholds_uniqueness(was.rows)
  require now.has_only_edits(was, view, edits)
  require not (index.is_unique
    and index.rollout.stage_in(view).writes
    and was.makes_duplicate(view, index, edits))
  claim index.upholds_uniqueness(now.rows)

  // A row that gains values has them to itself, among those that the index vouches for.
  prove every key: Int, other: Int, values: Values {
    if index.is_unique
        and key != other
        and not values.has_null()
        and index.rollout.vouches_for(other)
        and now.values(key, index.columns) == values
        and was.values(key, index.columns) != values {
      now.values(other, index.columns) != values
    }
  }
}

// A step that preserves every readable value can't make a duplicate.
proof fn same_data_upholds_uniqueness(was: Table, now: Table, index: Index) {
  require now.preserves_data_of(was)
    and was.are_indexable(index.columns)
    and index.upholds_uniqueness(was.rows)
  claim index.upholds_uniqueness(now.rows)

  prove every key: Int {
    identical(now.values(key, index.columns), was.values(key, index.columns))
  }
}
