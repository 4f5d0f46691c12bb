// An application server: the schema version that it knows, and the leases that it holds.
import ./databases { Change, Database }
import ./refusals { Refusal }
import ./transactions { Transaction, nothing_goes_unnoticed }

// The engine's promise that a version can still commit before the tick `ends`.
pub data Lease { version: Int, ends: Int }

// True if the lease is on a version before this one, and hasn't ended.
spec fn Lease.lags(self, version: Int, now: Int) -> Bool { @version < version and now < @ends }

// A schema that has been read, and is still on its way to the server.
data Refresh { lease: Lease, arrives: Int }

pub type Server {
  pub readonly lease: Lease,
  pub readonly is_running: Bool = true,
  incoming: List<Refresh> = [],
  transaction: Transaction? = none,

  // The lease that the open transaction began under. Nobody tells the engine about a kill, so this
  // outlasts one, as the server's other leases do.
  transaction_lease: Lease? = none,
}

// Returns false for a refresh that a later version has overtaken, which the server will never use.
fn Server.may_use(self, refresh: Refresh) -> Bool { refresh.lease.version >= @lease.version }

// True if any of the server's leases lags.
pub spec fn Server.lags(self, version: Int, now: Int) -> Bool {
  @lease.lags(version, now)
    or (@transaction_lease is some(lease) and lease.lags(version, now))
    or any refresh in @incoming { @may_use(refresh) and refresh.lease.lags(version, now) }
}

// The version of the open transaction, or if there's none, of the server.
pub spec fn Server.working_version(self) -> Int { @transaction?.version else @lease.version }

// True if the servers differ at most in their transactions.
pub spec fn Server.has_leases_of(self, other: Server) -> Bool {
  identical(self, Server { ..other, transaction: @transaction })
}

pub spec fn Server.has_valid_caches(self, database: Database) -> Bool {
  if @transaction is some(open) { open.has_valid_caches(database) }
}

pub spec fn Server.has_valid_caches_but_for(self, database: Database, change: Change) -> Bool {
  if @transaction is some(open) { open.has_valid_caches_but_for(database, change) }
}

pub proof fn Server.misses_nothing(self, was: Database, now: Database, change: Change) {
  require was.is_sound()
    and now.is_sound()
    and @has_valid_caches(was)
    and now.results_from(was, change)
  claim @has_valid_caches_but_for(now, change)

  if @transaction is some(open) { nothing_goes_unnoticed(open, was, now, change) }
}

pub fn Server.new(lease: Lease) -> Server { Server { lease } }

// Takes a lease, unless it was overtaken by a later one. A server never goes back a version.
pub fn Server.refresh(edit self, lease: Lease) {
  claim @lease.version >= old @lease.version

  // An open transaction keeps its version and its lease.
  claim identical(self, Server { ..old self, lease: @lease })

  if (lease.version, lease.ends) > (@lease.version, @lease.ends) { @lease = lease }
}

pub fn Server.refresh_later(edit self, lease: Lease, arrives: Int) {
  @incoming.push(Refresh { lease, arrives })
}

// Takes the refreshes that are due, and returns whether there were any.
pub fn Server.receive(edit self, now: Int) -> Bool {
  claim every version: Int {
    if @lags(version, now) { (old self).lags(version, now) }
  }

  if not @is_running { return false }
  due = @incoming.filter(refresh => refresh.arrives <= now)
  @incoming.retain(refresh => refresh.arrives > now)
  for refresh in due { @refresh(refresh.lease) }
  not due.is_empty()
}

pub fn Server.kill(edit self) {
  // Nobody tells the engine, so every lease stands.
  claim every version: Int, now: Int { @lags(version, now) == (old self).lags(version, now) }

  @is_running = false
  @transaction = none
}

pub fn Server.begin(edit self) {
  claim if succeeds {
    @transaction?.version == @lease.version and @transaction_lease == @lease
  }

  if @transaction is not none { fail Refusal.in_transaction }
  @transaction = Transaction(@lease.version)
  @transaction_lease = @lease
}

pub fn Server.open_transaction(self) -> edit Transaction? { @transaction }

// Tells the open transaction, if there is one, of a change that the database has just had.
pub fn Server.notice(edit self, database: Database, change: Change) {
  claim if database.is_sound() and (old self).has_valid_caches_but_for(database, change) {
    @has_valid_caches(database)
  }

  claim @has_leases_of(old self)

  if edit @transaction is some(open) { open.notice(database, change) }
}

// Hands over the open transaction, to be committed or dropped.
pub fn Server.end(edit self) -> Transaction {
  transaction = @transaction.take() else fail Refusal.no_transaction
  @transaction_lease = none
  transaction
}

pub fn Server.leases(self) -> List<Lease> {
  claim every lease: Lease {
    result.has(lease)
      == (lease == @lease
        or @transaction_lease == lease
        or any refresh in @incoming { @may_use(refresh) and refresh.lease == lease })
  }

  var leases = @incoming.filter(refresh => @may_use(refresh)).map(refresh => refresh.lease)
  leases.push(@lease)
  if @transaction_lease is some(lease) { leases.push(lease) }
  leases
}

// Returns the tick until which this server keeps the engine from going past the current version.
pub fn Server.holds_until(self, current_version: Int, now: Int) -> Int? {
  claim (result is not none) == @lags(current_version, now)

  // Nobody waits for a server that has caught up, along with its transaction.
  claim if result is not none {
    @lease.version < current_version
      or (@transaction_lease is some(lease) and lease.version < current_version)
  }

  leases = @leases()
  var latest = now
  for at, lease in leases {
    invariant (latest > now) == any seen in leases[..at] { seen.lags(current_version, now) }

    if lease.version < current_version { latest = max(latest, lease.ends) }
  }

  if latest > now { latest } else { none }
}

// Returns the next tick at which a refresh arrives or a lease ends.
pub fn Server.next_event(self, now: Int) -> Int? {
  ticks = @incoming.map(refresh => refresh.arrives) + @leases().map(lease => lease.ends)
  ticks.filter(tick => tick > now).min()
}
