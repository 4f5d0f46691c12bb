import random
import ./rows { quoted }
import ./samples { by_name, cell, just, named, on }

fn mistake_in(script: Str) -> Text {
  _ = parse(script) catch e { return "{e.line}:{e.column}: {e.message}" }
  "none"
}

test "statements about the schema" {
  expect parse("create table users name city") == [:alter(:create_table("users", ["name", "city"]))]
  expect parse("want unique index users.by_name on name")
    == [:alter(:add_index("users", "by_name", on("name"), true))]
  expect parse(`want field users.plan default ""`) == [:alter(:add_field("users", "plan", ""))]
  expect parse("drop index users.by_name") == [:alter(:drop("users", by_name))]
  expect parse("keep index users.by_name") == [:alter(:keep("users", by_name))]
}

test "an index has 1 to 16 different columns" {
  expect parse("want index t.i on z x y # three")
    == [:alter(:add_index("t", "i", Columns { first: "z", rest: ["x", "y"] }, false))]
  expect mistake_in("want index t.i on") == "1:18: expected a column"
  expect mistake_in("want index t.i on x y x") == "1:23: x is given twice"
  expect mistake_in("want index t.i on x y y") == "1:23: y is given twice"

  widest = "want index t.i on a b c d e f g h i j k l m n o p"
  expect mistake_in(widest) == "none"
  expect mistake_in("{widest} q") == "1:51: an index can have at most 16 columns"
}

test "statements of servers" {
  expect parse("a: refresh after 3") == [:act("a", :refresh(3))]
  expect parse("keep: begin") == [:act("keep", :begin)]
  expect parse(`a: insert users -1 name="A # b"`)
    == [:act("a", :access("users", :insert(-1, named("A # b"))))]
  expect parse("a: update users 1 name=null")
    == [:act("a", :access("users", :update(1, cell("name", none))))]
  expect parse(`a: find users.by_name "null"`)
    == [:act("a", :access("users", :select(:by_index("by_name", just("null")))))]
}

test "a find has one or more values, and none is a bare null" {
  leading = Values { first: "a b", rest: [Nullable("c"), Nullable("null")] }
  expect parse(`a: find t.i "a b" c "null" # three`)
    == [:act("a", :access("t", :select(:by_index("i", leading))))]
  expect mistake_in("a: find t.i") == "1:12: expected a value"
  expect mistake_in("a: find t.i null") == "1:13: expected a value"
  expect mistake_in("a: find t.i p null") == "1:15: expected a value"
}

test "blank lines and comments are skipped" {
  expect parse("# first\n\n  tick # once\r\ntick 5\n") == [:tick(1), :tick(5)]
}

test "a mistake is reported with its place" {
  expect mistake_in("tick\nfly") == "2:1: expected a statement"
  expect mistake_in("tick 0") == "1:6: expected a number of ticks from 1 to 1000000000"
  expect mistake_in("a: get t 9223372036854775808") == "1:10: expected a 64-bit whole number"
  expect mistake_in("a: insert t 1 x=1 x=2") == "1:19: x is given twice"
  expect mistake_in("a: insert t 1 x= y") == "1:17: expected a value"
  expect mistake_in(`a: insert t 1 x="y`) == "1:19: expected a closing quote"
  expect mistake_in("a: insert t 1 x=\"\t\"") == "1:18: a value can't hold a control character"
  expect mistake_in("want field t.x default null") == "1:24: expected a value"
  expect mistake_in("want unique field t.x default 1") == "1:13: only an index can be unique"
  expect mistake_in("audit users") != "none"
}

test "a # that's outside quotes and follows no space or tab is reported where it stands" {
  (before, after) = each(
    ("a: insert t 1 x=", "fff"),
    ("a: insert t 1 x=null", ""),
    (`a: insert t 1 x="é #\"\\"`, " y=2"),
    (`a: insert t 1 x=" #" y=C`, " # a comment"),
    ("want field t.f default C", ""),
    ("a: find t.i C", ""),
    ("create table t x", " y"),
    ("a: ins", "ert t 1"),
    ("tick", "5"),
    ("tick\u{c}", ""),
    ("\u{c}", ""),
  )

  expect mistake_in("{before}#{after}")
    == "1:{before.char_count() + 1}: a value with # needs quotes"
}

test "a # after a space is a comment, even if it was meant for the value" {
  expect parse("a: insert users 1 name=Issue #42")
    == [:act("a", :access("users", :insert(1, named("Issue"))))]
}

test "a key needs a space or a tab just before it" {
  head = "a: {each("insert", "update", "delete", "get")} t"
  key = each("-1", "+1")
  for gap in ["", "\u{c}", " \u{c}"] {
    expect mistake_in("{head}{gap}{key}")
      == "1:{head.size + gap.size + 1}: expected a space before the key"
  }

  expect parse("{head}\t{key}") == parse("{head} {key}")
}

test "a default, or a value to find, needs a space or a tab just before it" {
  head = each("want field t.f default", "a: find t.i", `a: find t.i "p"`)
  word = each("-1", `"q"`)
  for gap in ["", "\u{c}", " \u{c}"] {
    expect mistake_in("{head}{gap}{word}")
      == "1:{head.size + gap.size + 1}: expected a space before the value"
  }

  expect parse("{head}\t{word}") == parse("{head} {word}")
}

// The characters that README.md says a value can't hold.
fn is_forbidden(c: Char) -> Bool {
  Int(c) is 0..=0x1f | 0x7f..=0x9f | 0x2028..=0x202e | 0x2066..=0x2069 | 0x10fe80..=0x10feff
}

test "a quoted value can hold every character but the forbidden ones" {
  var allowed = ""
  for code in 0..=0x10ffff {
    c = Char.of(u32(code)) else continue
    if not is_forbidden(c) {
      allowed.push_char(c)
    } else if c is '\n' | '\r' {
      expect mistake_in("a: find t.i \"x{c}\"") == "1:15: expected a closing quote"
    } else {
      expect mistake_in("a: find t.i \"x{c}\"") == "1:15: a value can't hold a control character"
    }
  }

  expect parse("want field t.f default {quoted(allowed)}")
    == [:alter(:add_field("t", "f", allowed))]
}

test "a direction mark needs quotes" {
  mark = each("\u{200e}", "\u{200f}", "\u{61c}")
  line = "a: insert t 1 x=word"
  at = each(0..=line.size)
  expect parse(line[..at] + mark + line[at..]) fails SyntaxError { .. }
}

test "a printed value reads back" (text: Text) {
  line = "a: insert users 1 name={quoted(text)}"
  if text.chars.any(is_forbidden) {
    expect parse(line) fails SyntaxError { .. }
  } else {
    expect parse(line) == [:act("a", :access("users", :insert(1, named(text))))]
  }
}

test "a damaged line is read or refused, without a panic" (position: u8, added: Text) {
  line = `a: update users 1 name="A\"n" city=Oslo plan=null`
  at = Int(position) % line.size
  _ = mistake_in(line[..at] + added + line[at + 1..])
}

const sample_lines: List<Text> = [
  "create table t x y",
  "want unique index t.i on x",
  "want index t.i on x y z",
  "want field t.f default d",
  "drop field t.f",
  "keep field t.f",
  "start a",
  "kill a",
  "tick 12",
  "settle",
  "status",
  "audit",
  "dump t",
  "a: refresh after 12",
  "a: begin",
  "a: commit",
  "a: abort",
  `a: insert t -12 x="A\"\\" y=Oslo`,
  `a: update t +12 x=null y="C#"`,
  "a: delete t -12",
  "a: get t -12",
  "a: scan t",
  "a: find t.i Oslo",
  `a: find t.i Oslo "C#" -1`,
]

const typos: List<Text> = ["", "#", "#", "#", " ", "\t", "\r", "\u{c}", `"`, `\`, "-", "1", "x"]

// Returns a statement in which a few characters have been added, replaced or left out.
fn mistyped_line(edit rng: random.Rng) -> Text {
  var line = sample_lines[rng.below(sample_lines.size)]
  for _ in 0..=rng.below(3) {
    at = rng.below(line.size + 1)
    replaced = if at < line.size { rng.below(2) } else { 0 }
    line = line[..at] + typos[rng.below(typos.size)] + line[at + replaced..]
  }

  line
}

// A typo may be a CR, which ends any comment before it.
fn may_end_in_comment(text: Str) -> Bool {
  line = text.cut_last('\r').1 else text
  line.starts_with("#") or line.contains(" #") or line.contains("\t#")
}

// No statement can hold a control character, so one that's accepted hasn't been read.
test "nothing in a line is ignored but spacing and a comment" (seed: u32) {
  var rng = random.new(u64(seed))
  for _ in 0..100 {
    line = mistyped_line(edit rng)
    for at in 0..=line.size {
      marked = line[..at] + "\u{1}" + line[at..]
      if mistake_in(marked) == "none" { expect may_end_in_comment(line[..at]) }
    }
  }
}

test "a comment changes no statement, whatever it holds" (seed: u32) {
  var rng = random.new(u64(seed))
  for _ in 0..100 {
    line = mistyped_line(edit rng)
    statements = parse(line) catch _ { continue }
    for blank in [" ", "\t"] {
      comment = mistyped_line(edit rng).replace("\r", "")
      expect parse("{line}{blank}#{comment}") == statements
    }
  }
}

fn key_of(access: Access) -> Int? {
  match access {
    :select(:by_key(key)) | :insert(key, _) | :update(key, _) | :delete(key) => key
    :select(_) => none
  }
}

test "a statement about one row has a whole word for its table, and the next for its key" (
  seed: u32,
) {
  var rng = random.new(u64(seed))
  for _ in 0..1000 {
    line = mistyped_line(edit rng)
    statements = parse(line) catch _ { continue }
    if statements is [:act(_, :access(table, access))] and key_of(access) is some(key) {
      (_, some(action)) = line.cut(':') else panic("it names its server")
      words = action.words().list()
      expect words[1] == table and words[2].to_int() == key
    }
  }
}

const line_ends: List<Text> = ["\n", "\r\n", "\r"]

// Other programs end a line at each of these.
const false_ends: List<Text> = ["\u{b}", "\u{c}", "\u{1e}", "\u{85}", "\u{2028}", "\u{2029}"]

// Returns a line without its end. It may be blank, or have a comment or a mistake.
fn any_line(edit rng: random.Rng) -> Text {
  sample = sample_lines[rng.below(sample_lines.size)]
  match rng.below(12) {
    0 | 1 => ""
    2 => "# {sample}"
    3 => "{sample} # \"why"
    4 => `a: find t.i "open`
    5 => mistyped_line(edit rng).replace("\r", "")
    else => sample
  }
}

// What a script should come to: each line's statement, or else the first mistake.
fn parse_each(lines: [Text]) -> List<Statement> {
  var statements = List<Statement>()
  for at, line in lines {
    statements += parse(line) catch e { fail SyntaxError { ..e, line: at + 1 } }
  }

  statements
}

test "a script reads as its lines do alone, whatever mix of ends they have" (seed: u32) {
  var rng = random.new(u64(seed))
  for _ in 0..100 {
    var lines = List<Text>(), script = ""
    for left in reverse 0..rng.below(8) {
      line = any_line(edit rng)
      lines.push(line)
      script.add(line)

      // An LF straight after a CR would be part of the same end.
      ends = line_ends.filter(end => end != "\n" or not script.ends_with("\r"))
      if left > 0 or rng.below(2) == 0 { script.add(ends[rng.below(ends.size)]) }
    }

    if rng.below(4) == 0 { script = "\u{feff}{script}" }
    statements = parse_each(lines) catch e {
      expect mistake_in(script) == "{e.line}:{e.column}: {e.message}"
      continue
    }

    expect parse(script) == statements
  }
}

test "nothing else ends a line" {
  other = each(false_ends)
  expect parse("# hi{other}status").is_empty()
  expect mistake_in("status{other}status").starts_with("1:")
  expect mistake_in("# hi{other}\nfly") == "2:1: expected a statement"
}
