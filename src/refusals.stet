// The reasons for which the engine turns a statement down. A refused statement changes nothing.
import ./columns { Values }

pub type Refusal =
  | too_far_behind(version: Int, current: Int)
  | no_table(Text)
  | no_column(Text)
  | no_index(Text)
  | no_field(Text)
  | unreadable_index(Text)
  | too_many_values(index: Text, column_count: Int)
  | no_row(Int)
  | row_exists(Int)
  | conflict
  | not_running(Text)
  | already_running(Text)
  | in_transaction
  | no_transaction
  | name_taken(Text)
  | being_removed(Text)
  | not_being_removed(Text)
  | too_late_to_keep(Text)
  | field_is_indexed(field: Text, index: Text)
  | required(Text)
  | duplicate(index: Text, values: Values)

pub fn Refusal.message(self) -> Text {
  match self {
    :too_far_behind(version, current) => "version {version} is too far behind version {current}"
    :no_table(name) => "there is no table {name}"
    :no_column(name) => "there is no readable column {name}"
    :no_index(name) => "there is no index {name}"
    :no_field(name) => "there is no required field {name}"
    :unreadable_index(name) => "there is no readable index {name}"
    :too_many_values(index, count) => "{index} has only {count.with_noun("column", "columns")}"
    :no_row(key) => "there is no row {key}"
    :row_exists(key) => "row {key} already exists"
    :conflict => "another transaction changed what this one read"
    :in_transaction => "a transaction is already open"
    :no_transaction => "no transaction is open"
    :not_running(name) => "server {name} isn't running"
    :already_running(name) => "server {name} is already running"
    :name_taken(name) => "the name {name} is taken"
    :being_removed(name) => "{name} is being removed"
    :not_being_removed(name) => "{name} isn't being removed"
    :too_late_to_keep(name) => "it's too late to keep {name}"
    :field_is_indexed(field, index) => "{field} is used by the index {index}"
    :required(name) => "{name} is required, and can't be null"
    :duplicate(index, values) => "{index} already has {values.spelled()}"
  }
}
