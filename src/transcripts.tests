// A transcript is a script with its output: each line that starts with "> " is a statement.
import ./databases { Database }
import ./engines { BatchSize, Engine, Settings }
import ./scripts

// Runs the statements on an empty database, and expects the rest of the transcript back. A lease
// lasts 10 ticks.
pub fn check_transcript(transcript: Str, batch: BatchSize = 2) {
  var engine = Engine(Database.new(), Settings { lease: 10, batch }), lines = List<Text>()
  for line in transcript.lines() {
    source = line.strip_prefix("> ") else continue
    lines.push(line)
    for statement in scripts.parse(source) { lines += engine.run(statement).lines }
  }

  expect lines.join("\n") == transcript
}
