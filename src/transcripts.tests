// A transcript is a script with its output: each line that starts with "> " is a statement, and the
// lines below it are what it prints.
import server/scenarios { CommandResult, run_command }
import ./databases { Database }
import ./engines { BatchSize, Engine, Settings }
import ./scripts { Ticks }

data Exchange { source: Text, printed: List<Text> = [] }

fn exchanges_in(transcript: Str) -> List<Exchange> {
  var exchanges = List<Exchange>()
  for line in transcript.lines() {
    if line.strip_prefix("> ") is some(source) {
      exchanges.push(Exchange { source })
    } else {
      exchanges[exchanges.size - 1].printed.push(line)
    }
  }

  exchanges
}

// Checks a transcript against an engine with an empty database, and no files.
pub fn check_transcript(transcript: Str, lease: Ticks = 10, batch: BatchSize = 2) {
  var engine = Engine(Database.new(), Settings { lease, batch })
  for expected in exchanges_in(transcript) {
    var printed = List<Text>()
    for statement in scripts.parse(expected.source) { printed += engine.run(statement).lines }
    expect Exchange { source: expected.source, printed } == expected
  }
}

// Checks a transcript against one run of the command, which has to succeed. It's for a test about
// files, inside `with_users` or `with_empty_folder` from main.tests.
pub fn check_run(arguments: Str, transcript: Str) {
  exchanges = exchanges_in(transcript)
  script = exchanges.map(each => each.source).join("\n")
  printed = exchanges.flat_map(each => each.printed).join("\n")
  expect run_command(arguments, input: script) == CommandResult { stdout: printed + "\n" }
}
