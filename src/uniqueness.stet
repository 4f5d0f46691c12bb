// The two checks that keep an index unique: one in its backfill, and one on each commit.
part of tables

// True if the column is here to stay, so that no backfill or purge will change it.
pub spec fn Table.is_settled(self, column: Text) -> Bool {
  @columns.has(column)
    or (@fields.get(column) is some(field)
      and field.rollout.stage is :public
      and field.rollout.is_wanted)
}

// True if no unique index has let a duplicate through, and no field's sweep can make one.
pub spec fn Table.keeps_unique(self) -> Bool {
  every _, index in @indexes { @is_settled(index.column) and index.keeps_unique(@rows) }
}

fn has_duplicate(index: Index, rows: Rows, keys: [Int]) -> Bool {
  claim if index.entries.is_valid() and result { index.is_unique and index.has_shared_value() }
  claim if index.is_unique and index.entries.is_valid() and not result {
    every key in keys {
      every other: Int {
        if value_in(rows.get(key), index.column) is some(value)
            and index.entries.has((value, key))
            and index.entries.has((value, other)) {
          other == key
        }
      }
    }
  }

  index.is_unique and keys.any(key => {
    value_in(rows.get(key), index.column) is some(value) and index.keys_with(value).size > 1
  })
}

// True if the edits give a row a new value, which another row has too. That other row has to be
// one that they also write, or else have its entry in the index.
pub spec fn Table.has_clash(self, view: View, index: Index, edits: Map<Int, Edit>) -> Bool {
  any key, change in edits {
    @value_after(view, key, change, index.column) is some(value)
      and @value(key, index.column) != value
      and ((any other, made in edits {
        other != key and @value_after(view, other, made, index.column) == value
      })
        or any entry in index.entries.entries() {
          entry.key.0 == value and not edits.has(entry.key.1)
        })
  }
}

// True if a unique index has to refuse the edits. One that their writer doesn't write yet can't.
pub spec fn Table.is_duplicate(self, view: View, edits: Map<Int, Edit>) -> Bool {
  any _, index in @indexes {
    index.is_unique
      and index.rollout.stage_in(view) is :write_only | :backfill | :public
      and @has_clash(view, index, edits)
  }
}

// Edits that no unique index has to refuse can't make a duplicate among the rows that it vouches
// for.
pub proof fn edits_keep_unique(was: Table, now: Table, view: View, edits: Map<Int, Edit>) {
  require was.is_sound() and was.keeps_unique() and not was.is_duplicate(view, edits)
  require now.has_only_edits(was, view, edits)
  claim now.keeps_unique()

  prove every _, index in was.indexes { index.keeps_unique(now.rows) } by {
    edits_keep_index_unique(was, now, view, edits, index)
  }
}

proof fn edits_keep_index_unique(
  was: Table,
  now: Table,
  view: View,
  edits: Map<Int, Edit>,
  index: Index,
) {
  require was.rows.is_valid() and index.is_sound(was.rows) and index.keeps_unique(was.rows)
  require now.has_only_edits(was, view, edits)
  require not (index.is_unique
    and index.rollout.stage_in(view).writes
    and was.has_clash(view, index, edits))
  claim index.keeps_unique(now.rows)

  // A row that gains a value has it to itself, among those that the index vouches for.
  prove every key: Int, other: Int, value: Text {
    if index.is_unique
        and key != other
        and index.rollout.vouches_for(other)
        and now.value(key, index.column) == value
        and was.value(key, index.column) != value {
      now.value(other, index.column) != value
    }
  }
}

// Returns a value that these edits would give to a row while the index has it for another. A row
// that keeps its value is let through, since a duplicate that's older than the index is for the
// backfill to find.
pub fn Table.clash(self, view: View, index: Index, edits: Map<Int, Edit>) -> Text? {
  claim if @rows.is_valid() and index.entries.is_valid() {
    (result is not none) == @has_clash(view, index, edits)
  }

  var holders = Map<Text, Int>(), gained = List<Text>()
  for key, change in edits {
    invariant every _, count in holders { count >= 1 }
    invariant if @rows.is_valid() {
      every value: Text {
        holders.has(value) == any done, made in edits {
          not _rest.has(done) and @value_after(view, done, made, index.column) == value
        }
      }
    }

    invariant if @rows.is_valid() {
      every done, made in edits {
        if not _rest.has(done) and @value_after(view, done, made, index.column) is some(value) {
          holders.has(value)
            and (holders[value] > 1) == any other, also in edits {
              other != done
                and not _rest.has(other)
                and @value_after(view, other, also, index.column) == value
            }
        }
      }
    }

    invariant if @rows.is_valid() {
      every value: Text {
        gained.has(value) == any done, made in edits {
          not _rest.has(done)
            and @value_after(view, done, made, index.column) == value
            and @value(done, index.column) != value
        }
      }
    }

    after = @row_after(view, key, change)
    value = value_in(after, index.column) else continue
    holders.increment(value)
    if value_in(@rows.get(key), index.column) != value { gained.push(value) }
  }

  for at, value in gained {
    invariant if index.entries.is_valid() {
      every checked in gained[..at] {
        holders.get(checked) == 1 and every key: Int {
          if index.entries.has((checked, key)) { edits.has(key) }
        }
      }
    }

    if holders[value] > 1 or index.keys_with(value).any(key => not edits.has(key)) { return value }
  }

  prove if @rows.is_valid() and index.entries.is_valid() {
    every key, change in edits {
      if @value_after(view, key, change, index.column) is some(value)
          and @value(key, index.column) != value {
        gained.has(value) and holders.get(value) == 1
      }
    }
  }

  none
}
