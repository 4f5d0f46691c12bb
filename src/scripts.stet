// Reads a script, which has one statement on each line.
import scan { Scanner }
import ./alterations { Alteration }
import ./columns { Columns, Nullable, Values }
import ./queries { Query }
import ./rows { Cells }
import ./tables { Element, Kind }

// A length of time on the script's clock.
pub type Ticks = Int where 1 <= it <= 1_000_000_000

pub type Statement =
  | alter(Alteration)
  | start(server: Text)
  | kill(server: Text)
  | act(server: Text, action: Action)
  | tick(Ticks)
  | settle
  | status
  | audit
  | dump(table: Text)

// What a server can do.
pub type Action = refresh(delay: Ticks?) | begin | commit | abort | access(table: Text, Access)

pub type Access = select(Query) | insert(Int, Cells) | update(Int, Cells) | delete(Int)

pub data SyntaxError { line: Int, column: Int, message: Text }

const max_index_columns = 16

const name_bytes = ascii_set_where(c => c is 'a'..='z' | 'A'..='Z' | '0'..='9' | '_')

const bare_bytes = ascii_set_where(c => {
  c is 'a'..='z' | 'A'..='Z' | '0'..='9' | '_' | '-' | '+' | '.' | '@' | ':' | '/'
})

const quote_or_hash = ascii_set(`"#`)

pub fn parse(script: Str) -> List<Statement> {
  var statements = List<Statement>()
  source = with_lf_ends(script)
  for index, line in source.lines() {
    var input = scan.new(line, scan.Comments { line: "#" })
    {
      if line.has('#') { check_comment_start(line) }
      if input.skip_to_token() is none { continue }
      statements.push(statement(edit input))
      input.expect_end()
    } catch e {
      fail SyntaxError { line: index + 1, column: e.column, message: e.message }
    }
  }

  statements
}

// LF, CR LF and a lone CR each end one line, but `lines` knows only the first two.
fn with_lf_ends(script: Str) -> Text { script.replace("\r\n", "\n").replace("\r", "\n") }

// The scanner takes the first # outside quotes for a comment, so refuse one that can't start one.
fn check_comment_start(line: Str) {
  var input = scan.new(line)
  loop {
    _ = input.eat_until_one_of(quote_or_hash)
    if not input.eat(`"`) { break }

    // Reading the statement will report this mistake, or an earlier one.
    _ = rest_of_quoted(edit input) catch _ { return }
  }

  if input.peek_byte() == '#' and not is_set_apart(line, input.offset()) {
    fail input.error("a value with # needs quotes")
  }
}

// Returns whether this offset is at the start of the line, or comes after a space or a tab.
fn is_set_apart(line: Str, at: Size) -> Bool { at == 0 or line[at - 1] is ' ' | '\t' }

fn statement(edit input: Scanner) -> Statement {
  start = input.offset()
  word = name(edit input, "a statement")
  if input.eat_token(":") { return :act(word, action(edit input)) }

  match word[..] {
    "create" => :alter(new_table(edit input))
    "want" => :alter(wanted(edit input))
    "drop" => {
      (table, element) = element(edit input)
      :alter(:drop(table, element))
    }
    "keep" => {
      (table, element) = element(edit input)
      :alter(:keep(table, element))
    }
    "start" => :start(name(edit input, "a server"))
    "kill" => :kill(name(edit input, "a server"))
    "tick" => :tick(if input.skip_to_token() is none { 1 } else { ticks(edit input) })
    "settle" => :settle
    "status" => :status
    "audit" => :audit
    "dump" => :dump(name(edit input, "a table"))
    else => fail input.error_at(start, "expected a statement")
  }
}

fn new_table(edit input: Scanner) -> Alteration {
  keyword(edit input, "table")
  table = name(edit input, "a table")
  var columns = List<Text>()
  while input.skip_to_token() is not none { columns.push(name(edit input, "a column")) }
  :create_table(table, columns)
}

fn wanted(edit input: Scanner) -> Alteration {
  is_unique = input.eat_keyword("unique", name_bytes)
  start = token_start(edit input)
  (table, element) = element(edit input)
  match element.kind {
    :index => {
      keyword(edit input, "on")
      :add_index(table, element.name, index_columns(edit input), is_unique)
    }
    :field => {
      if is_unique { fail input.error_at(start, "only an index can be unique") }
      keyword(edit input, "default")
      :add_field(table, element.name, spaced_value(edit input))
    }
  }
}

fn index_columns(edit input: Scanner) -> Columns {
  var columns = Columns { first: name(edit input, "a column") }
  while input.skip_to_token() is not none {
    start = input.offset()
    column = name(edit input, "a column")
    if columns.has(column) { fail input.error_at(start, "{column} is given twice") }
    if columns.count() == max_index_columns {
      fail input.error_at(start, "an index can have at most {max_index_columns} columns")
    }

    columns.rest.push(column)
  }

  columns
}

// Reads "index users.by_name" or "field users.plan".
fn element(edit input: Scanner) -> (Text, Element) {
  start = token_start(edit input)
  kind = Kind.from_name(input.eat_word(name_bytes))
    else fail input.error_at(start, "expected index or field")
  table = name(edit input, "a table")
  input.expect_token(".")
  (table, Element { kind, name: name(edit input, "a name") })
}

fn action(edit input: Scanner) -> Action {
  start = token_start(edit input)
  match input.eat_word(name_bytes) {
    "refresh" =>
      :refresh(if input.eat_keyword("after", name_bytes) { ticks(edit input) } else { none })
    "begin" => :begin
    "commit" => :commit
    "abort" => :abort
    "insert" => :access(name(edit input, "a table"), :insert(key(edit input), cells(edit input)))
    "update" => :access(name(edit input, "a table"), :update(key(edit input), cells(edit input)))
    "delete" => :access(name(edit input, "a table"), :delete(key(edit input)))
    "get" => :access(name(edit input, "a table"), :select(:by_key(key(edit input))))
    "scan" => :access(name(edit input, "a table"), :select(:all))
    "find" => {
      table = name(edit input, "a table")
      input.expect_token(".")
      :access(table, :select(:by_index(name(edit input, "an index"), leading_values(edit input))))
    }
    else => fail input.error_at(start, "expected something that a server does")
  }
}

fn cells(edit input: Scanner) -> Cells {
  var found = Cells()
  while input.skip_to_token() is not none {
    start = input.offset()
    column = name(edit input, "a column")
    if found.has(column) { fail input.error_at(start, "{column} is given twice") }
    input.expect_token("=")

    // Otherwise "name= city=Oslo" would take "city" for the name.
    if input.peek_byte() is some(next) and next.is_space() { fail input.error("expected a value") }
    found[column] = if input.eat_keyword("null", bare_bytes) { none } else { value(edit input) }
  }

  found
}

fn value(edit input: Scanner) -> Text {
  start = token_start(edit input)
  if input.eat(`"`) { return rest_of_quoted(edit input) }
  word = input.eat_word(bare_bytes)
  if word.is_empty() or word == "null" { fail input.error_at(start, "expected a value") }
  word
}

fn leading_values(edit input: Scanner) -> Values {
  var values = Values { first: spaced_value(edit input) }
  while input.skip_to_token() is not none { values.rest.push(Nullable(spaced_value(edit input))) }
  values
}

// Reads a value that's a word of its own. Otherwise the mistyped name "t.i-1" would find "-1".
fn spaced_value(edit input: Scanner) -> Text {
  start = token_start(edit input)
  text = value(edit input)
  if not is_set_apart(input.text, start) {
    fail input.error_at(start, "expected a space before the value")
  }

  text
}

// Hebrew and Arabic text needs the three direction marks, which act only as an unseen letter would.
fn is_allowed_in_value(c: Char) -> Bool {
  not c.is_unsafe_to_print() or c is '\u{200e}' | '\u{200f}' | '\u{61c}'
}

fn rest_of_quoted(edit input: Scanner) -> Text {
  var text = ""
  loop {
    text.add(input.eat_chars_while(c => c is not '"' | '\\' and is_allowed_in_value(c)))
    if input.eat(`"`) { return text }
    if input.eat(`\"`) {
      text.add(`"`)
    } else if input.eat(`\\`) {
      text.add(`\`)
    } else {
      fail input.error(match input.peek_byte() {
        none => "expected a closing quote"
        some('\\') => `expected \" or \\`
        else => "a value can't hold a control character"
      })
    }
  }
}

fn key(edit input: Scanner) -> Int {
  start = token_start(edit input)
  number = input.eat_word(bare_bytes).to_int()
    else fail input.error_at(start, "expected a 64-bit whole number")

  // Otherwise the mistyped name "t-1" would be row -1 of t.
  if not is_set_apart(input.text, start) {
    fail input.error_at(start, "expected a space before the key")
  }

  number
}

fn ticks(edit input: Scanner) -> Ticks {
  start = token_start(edit input)
  if input.eat_word(bare_bytes).to_int() is some(number) and Ticks.of(number) is some(count) {
    return count
  }

  fail input.error_at(start, "expected a number of ticks from 1 to 1000000000")
}

fn name(edit input: Scanner, expected: Str) -> Text {
  word = input.eat_word(name_bytes)
  if word.is_empty() { fail input.error("expected {expected}") }
  word
}

fn keyword(edit input: Scanner, word: Str) {
  if not input.eat_keyword(word, name_bytes) { fail input.error("expected the word {word}") }
}

fn token_start(edit input: Scanner) -> Size {
  _ = input.skip_to_token()
  input.offset()
}
