// steps FOLDER [SCRIPT]
//
// Runs a script against the database in a folder.
import cli
import io
import system
import ./engines { BatchSize, Engine, Settings }
import ./scripts { Statement, SyntaxError, Ticks }
import ./stores { Store }

// Runs a script of transactions and schema changes against the tables that are kept in FOLDER.
data Options {
  folder: cli.File,         // where the tables are kept. It's created if it's missing
  script: cli.File?,        // the script to run, if not standard input
  lease: Ticks = 10,        // wait this many ticks for a server after it last read the schema
  batch: BatchSize = 1000,  // backfill or purge this many rows in a tick
}

Options is cli.Cli { folder as "FOLDER", script as "SCRIPT" }

const audit_failed: u8 = 1
const bad_script: u8 = 2
const run_failed: u8 = 3

type NotText {}

fn read_script(file: cli.File?) -> List<Statement> {
  source = io.reader_or_stdin(file?.path()).read_all()
  scripts.parse(source.utf8() else fail NotText {})
}

// Returns whether every audit was clean. If a save fails, the engine's memory is ahead of the
// files, so the run has to end.
fn run(options: Options, statements: [Statement]) -> Bool {
  // Each statement's changes are saved, and nothing is printed until that has succeeded.
  claim before Store.save(_, changes, _) {
    last Engine.run returned outcome and identical(changes, outcome.changes)
  }

  claim before io.write_stdout(_) {
    Store.save.calls.size == Engine.run.calls.size and Store.save never failed
  }

  var (store, database) = stores.open(options.folder.path())
  var engine = Engine(database, Settings { lease: options.lease, batch: options.batch })
  var is_clean = true
  for statement in statements {
    outcome = engine.run(statement)
    store.save(outcome.changes, engine.database)

    // This isn't buffered, so a kill can keep at most one saved statement from being reported.
    if not outcome.lines.is_empty() { io.write_stdout(outcome.lines.join("\n") + "\n") }
    if outcome.has_findings { is_clean = false }
  }

  store.close()
  is_clean
}

fn report(exit_code: u8, message: Str) -> u8 {
  io.report(exit_code, "steps: {system.unquoted_line(message)}")
}

fn main() -> u8 {
  options = cli.read<Options>("steps") catch e { return cli.report(e) }
  statements = read_script(options.script) catch e {
    return report(bad_script, match e {
      SyntaxError(mistake) => "line {mistake.line}, column {mistake.column}: {mistake.message}"
      NotText(_) => "the script isn't UTF-8"
      io.Error(reason) => "{reason}"
    })
  }

  is_clean = run(options, statements) catch e { return report(run_failed, "{e}") }
  if is_clean { 0 } else { audit_failed }
}
