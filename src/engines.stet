// Runs a script's statements against a database and its servers. It reaches no file: each statement
// returns what to save and what to print.
part pacing

import ./audits { Finding, audit }
import ./databases { Change, Database }
import ./refusals { Refusal }
import ./reports
import ./scripts { Access, Action, Statement, Ticks }
import ./servers { Lease, Server }
import ./transactions { Transaction }

pub type BatchSize = Int where it >= 1
pub data Settings { lease: Ticks, batch: BatchSize }

// The lines may be printed only once the changes are saved.
pub data Outcome { changes: List<Change> = [], lines: List<Text> = [], has_findings: Bool = false }

pub type Engine {
  pub readonly database: Database,
  settings: Settings,
  servers: Map<Text, Server> = Map(),
  now: Int = 0,

  // What the statement that is running has done so far.
  outcome: Outcome = Outcome {},
}

// True if every lease that hasn't ended is on a version that can still commit.
pub spec fn Engine.honors_leases(self) -> Bool {
  every _, server in @servers { not server.lags(@database.version - 1, @now) }
}

// True if the database and every open transaction are as the claims about transactions suppose.
pub spec fn Engine.is_sound(self) -> Bool {
  @database.is_sound()
    and @database.upholds_uniqueness()
    and every _, server in @servers { server.has_valid_caches(@database) }
}

// How many of the database's changes aren't waiting in the outcome.
spec fn Engine.changes_returned(self) -> Int { @database.change_count - @outcome.changes.size }

pub fn Engine.new(take database: Database, settings: Settings) -> Engine {
  claim result.honors_leases()
  claim if (old database).is_sound() and (old database).upholds_uniqueness() { result.is_sound() }

  Engine { database, settings }
}

pub fn Engine.run(edit self, statement: Statement) -> Outcome {
  // No server is left behind while its lease lasts.
  claim if (old self).honors_leases() { @honors_leases() }

  // Every open transaction's caches stay valid, so that its finds are exact.
  claim if (old self).is_sound() { @is_sound() }

  // It returns as many changes to be saved as it made.
  claim (old self).changes_returned() + result.changes.size == @database.change_count

  @perform(statement) catch refusal {
    speaker = if statement is :act(server, _) { "{server}: " } else { "" }
    @say("{speaker}refused: {refusal.message()}")
  }

  replace(edit @outcome, Outcome {})
}

fn Engine.perform(edit self, statement: Statement) {
  claim if (old self).is_sound() { @is_sound() }

  match statement {
    :alter(alteration) => {
      @apply(alteration.change())
      @say(reports.alteration(@database, alteration))
    }
    :start(name) => @start(name)
    :kill(name) => {
      @check_running(name)
      @servers[name].kill()
      @say("{name}: killed")
    }
    :act(name, action) => {
      @check_running(name)
      for line in @act(name, action) { @say("{name}: {line}") }
    }
    :audit => @audit()
    :tick(count) => @pass_time(@now + count)
    :settle => @pass_time(none)
    :status => @outcome.lines = reports.status(@database, @servers, @now)
    :dump(name) => @outcome.lines = reports.dump(name, @database.table(name))
  }
}

// Every change to the database goes through here, so that it's saved and transactions notice it.
fn Engine.apply(edit self, change: Change) {
  claim @changes_returned() == (old self).changes_returned()
  claim if (old self).is_sound() { @is_sound() }
  claim if succeeds { identical(@outcome.changes, old @outcome.changes + [change]) }
  claim has_same_leases(@servers, old @servers)

  @database.apply(change)
  prove every _, server in @servers {
    if (old self).is_sound() { server.has_valid_caches_but_for(@database, change) }
  } by {
    server.misses_nothing(old @database, @database, change)
  }

  notify(edit @servers, @database, change)
  @outcome.changes.push(change)
}

spec fn has_same_leases(now: Map<Text, Server>, was: Map<Text, Server>) -> Bool {
  now.size == was.size and every at in 0..now.size {
    now.key_at(at) == was.key_at(at) and now.value_at(at).has_leases_of(was.value_at(at))
  }
}

fn notify(edit servers: Map<Text, Server>, database: Database, change: Change) {
  claim has_same_leases(servers, old servers)
  claim if database.is_sound()
      and (every _, server in old servers { server.has_valid_caches_but_for(database, change) }) {
    every _, server in servers { server.has_valid_caches(database) }
  }

  for _, edit server in servers { server.notice(database, change) }
}

fn Engine.say(edit self, take line: Text) { @outcome.lines.push(line) }

// True if the lease is on the current version, and has its whole length still to run.
spec fn Engine.is_fresh(self, lease: Lease) -> Bool {
  lease.version == @database.version and lease.ends - @now == @settings.lease
}

fn Engine.new_lease(self) -> Lease {
  Lease { version: @database.version, ends: @now + @settings.lease }
}

fn Engine.is_running(self, name: Str) -> Bool {
  @servers.get(name) is some(server) and server.is_running
}

fn Engine.check_running(self, name: Str) {
  if not @is_running(name) { fail Refusal.not_running(name) }
}

// Starting a killed server again tells the engine that the old one is gone, and ends its leases.
fn Engine.start(edit self, name: Str) {
  claim if succeeds { @is_fresh(@servers[name].lease) }

  if @is_running(name) { fail Refusal.already_running(name) }
  @servers[name] = Server(@new_lease())
  @say("{name}: started at version {@database.version}")
}

fn Engine.act(edit self, name: Str, action: Action) -> List<Text> {
  claim @changes_returned() == (old self).changes_returned()
  claim if (old self).is_sound() { @is_sound() }
  claim if (old self).honors_leases() { @honors_leases() }

  // A server changes nothing while it's working more than one version behind.
  claim if (old @servers).get(name) is some(server)
      and server.working_version() < old @database.version - 1 {
    identical(@database, old @database)
  }

  // A refresh, even a delayed one, takes out a whole lease, unless the server had a later one.
  claim if action is :refresh(_)
      and (old @servers).get(name) is some(server)
      and server.lease.version <= @database.version
      and server.lease.ends <= @now + @settings.lease {
    any lease in @servers[name].leases() { @is_fresh(lease) }
  }

  match action {
    :refresh(none) => {
      @servers[name].refresh(@new_lease())
      ["at version {@database.version}"]
    }
    :refresh(some(delay)) => {
      @servers[name].refresh_later(@new_lease(), @now + delay)
      ["version {@database.version} will arrive at tick {@now + delay}"]
    }
    :begin => {
      @servers[name].begin()
      ["began at version {@servers[name].lease.version}"]
    }
    :commit => {
      @commit(@servers[name].end())
      ["committed"]
    }
    :abort => {
      _ = @servers[name].end()
      ["aborted"]
    }
    :access(table, access) => @access(name, table, access)
  }
}

// Outside a transaction, a statement is a transaction of its own.
fn Engine.access(edit self, name: Str, table: Str, access: Access) -> List<Text> {
  claim if (old self).is_sound() { @is_sound() }
  claim before access_in(transaction, database, _, _) {
    if (old self).is_sound() { transaction.has_valid_caches(database) }
  }

  if edit @servers[name].open_transaction() is some(open) {
    return access_in(edit open, @database, table, access)
  }

  var transaction = Transaction(@servers[name].lease.version)
  lines = access_in(edit transaction, @database, table, access)
  @commit(transaction)
  lines
}

fn access_in(
  edit transaction: Transaction,
  database: Database,
  table: Str,
  access: Access,
) -> List<Text> {
  match access {
    :select(query) => return reports.answer(table, transaction.select(database, table, query))
    :insert(key, cells) => transaction.insert(database, table, key, cells)
    :update(key, cells) => transaction.update(database, table, key, cells)
    :delete(key) => transaction.delete(database, table, key)
  }

  ["ok"]
}

fn Engine.commit(edit self, take transaction: Transaction) {
  claim @changes_returned() == (old self).changes_returned()
  claim if (old self).is_sound() { @is_sound() }

  if transaction.finish(@database) is some(change) { @apply(change) }
}

fn Engine.audit(edit self) {
  // It reports every finding in every table.
  claim @outcome.has_findings == any _, table in @database.tables { not audit(table).is_empty() }
  claim every name, table in @database.tables {
    every finding in audit(table) { @outcome.lines.has(audit_line(name, finding)) }
  }

  var lines = List<Text>()
  for name, table in @database.tables {
    lines += audit(table).map(finding => audit_line(name, finding))
  }

  @outcome.has_findings = not lines.is_empty()
  @outcome.lines = if lines.is_empty() { ["audit: clean"] } else { lines }
}

fn audit_line(table: Str, finding: Finding) -> Text { "audit: {table}: {finding.message()}" }
