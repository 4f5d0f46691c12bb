// What a script can ask of the schema. It has no way to ask for a version or a sweep, since only
// the engine decides on those.
import ./columns { Columns }
import ./databases { Change }
import ./tables { Element }

pub type Alteration =
  | create_table(name: Text, columns: List<Text>)
  | add_index(table: Text, name: Text, columns: Columns, is_unique: Bool)
  | add_field(table: Text, name: Text, default: Text)
  | drop(table: Text, element: Element)
  | keep(table: Text, element: Element)

// Returns the change that carries it out, and is saved in the log.
pub fn Alteration.change(self) -> Change {
  match self {
    :create_table(name, columns) => :create_table(name, columns)
    :add_index(table, name, columns, is_unique) => :add_index(table, name, columns, is_unique)
    :add_field(table, name, default) => :add_field(table, name, default)
    :drop(table, element) => :drop(table, element)
    :keep(table, element) => :keep(table, element)
  }
}
