// The columns of an index, and the values that a row has in them.
import bytes { Bytes }
import ./rows { Row, quoted, value_in }

// One or more columns, in order.
pub data Columns { first: Text, rest: List<Text> = [] }

// A value for each of those. Only the first can't be null. They sort column by column.
pub data Values { first: Text, rest: List<Nullable> = [] }

// A `Text?` that can be sorted, with null first.
pub data Nullable { is_set: Bool, text: Text }

Values is Ordered
Nullable is Ordered

// An older folder has a plain text for each of these, since its indexes had one column. Its
// entries stay in order, as values with no rest sort by their first.
pub Columns is Bytes {
  version = 2
  fn upgrade(take old: Text) -> Columns { Columns { first: old } }
}

pub Values is Bytes {
  version = 2
  fn upgrade(take old: Text) -> Values { Values { first: old } }
}

pub fn Nullable.new(take value: Text?) -> Nullable {
  Nullable { is_set: value is not none, text: value else "" }
}

pub fn Columns.count(self) -> Int { 1 + @rest.size }

pub fn Columns.has(self, column: Str) -> Bool { @first == column or @rest.has(column) }

// Returns the leading columns that these values are for.
pub fn Columns.leading(self, values: Values) -> Columns {
  Columns { first: @first, rest: @rest[..values.rest.size] }
}

pub fn Columns.spelled(self) -> Text { ([@first] + @rest).join(" ") }

// What a row has in these columns. It's none if the first is null, or there's no row.
pub spec fn values_in(row: read Row?, columns: Columns) -> Values? {
  opaque
  Values {
    first: try value_in(row, columns.first),
    rest: columns.rest.map(column => Nullable(value_in(row, column))),
  }
}

pub fn Columns.read(self, row: read Row?) -> Values? {
  claim result == values_in(row, self)

  Values {
    first: try value_in(row, @first),
    rest: @rest.map(column => Nullable(value_in(row, column))),
  }
}

pub fn Values.count(self) -> Int { 1 + @rest.size }

// Values with a null among them are never duplicates.
pub fn Values.has_null(self) -> Bool { @rest.any(value => not value.is_set) }

// Returns whether these are the leading values, followed by none or more.
pub fn Values.starts_with(self, leading: Values) -> Bool {
  @first == leading.first and @rest.starts_with(leading.rest)
}

// Whatever sorts between some leading values and a match for them is a match too.
pub proof fn matches_are_adjacent(leading: Values, between: Values, later: Values) {
  claim if leading <= between and between <= later and later.starts_with(leading) {
    between.starts_with(leading)
  }
}

// Spells the values as a script does.
pub fn Values.spelled(self) -> Text {
  var text = quoted(@first)
  for value in @rest {
    text.add(if value.is_set { " {quoted(value.text)}" } else { " null" })
  }

  text
}
