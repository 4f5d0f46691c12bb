// The engine's own work as time passes: it sweeps rows, and decides when to publish a version.
part of engines

// Lets time pass until the tick `end`, or if there's none, until every schema change is over.
fn Engine.pass_time(edit self, end: Int?) {
  claim @changes_returned() == (old self).changes_returned()
  claim if (old self).is_sound() { @is_sound() }
  claim if (old self).honors_leases() { @honors_leases() }

  var is_stuck = false, last_wait = ""
  while if end is some(last) { @now < last } else { @is_changing() } {
    // Each tick keeps the first two claims. The prover can find that out, but slowly.
    invariant @changes_returned() == (old self).changes_returned()
    invariant if (old self).is_sound() { @is_sound() }

    // After a tick in which nothing could be done, skip to the next at which something might be.
    @now = if is_stuck { @next_event(end) } else { @now + 1 }
    @deliver_refreshes()
    has_swept = @sweep()
    is_due = @is_version_due()
    laggards = @laggards()
    can_publish = is_due and laggards.is_empty()
    is_stuck = not has_swept and not can_publish

    wait = if is_due { laggards.join(", ") } else { "" }
    if not wait.is_empty() and wait != last_wait { @note("waiting for {wait}") }
    last_wait = wait
    if can_publish { @publish() }
  }
}

fn Engine.note(edit self, line: Str) { @say("tick {@now}: {line}") }

fn Engine.is_changing(self) -> Bool {
  @is_version_due() or @database.elements().any(each => each.rollout.needs_sweep())
}

fn Engine.is_version_due(self) -> Bool { @database.elements().any(each => each.rollout.is_ready()) }

// Describes the servers that a new version would leave two behind while their leases last.
fn Engine.laggards(self) -> List<Text> {
  claim result.is_empty()
    == every _, server in @servers { not server.lags(@database.version, @now) }

  @servers.filter_map((name, server) => {
    "{name} until tick {try server.holds_until(@database.version, @now)}"
  })
}

fn Engine.next_event(self, end: Int?) -> Int {
  claim if end is none or (end is some(last) and @now < last) { result > @now }

  var ticks = @servers.filter_map((_, server) => server.next_event(@now))
  if end is some(last) { ticks.push(last) }
  ticks.min() else panic("a change that's stuck is waiting for a lease")
}

fn Engine.deliver_refreshes(edit self) {
  claim if (old self).honors_leases() { @honors_leases() }
  claim @now == old @now
  claim if (old self).is_sound() { @is_sound() }

  for name in @servers.keys() {
    if @servers[name].receive(@now) { @note("{name} is at version {@servers[name].lease.version}") }
  }
}

// Takes each backfill and purge one batch further, and returns whether there were any.
fn Engine.sweep(edit self) -> Bool {
  claim @changes_returned() == (old self).changes_returned()
  claim if (old self).is_sound() { @is_sound() }
  claim @database.version == old @database.version

  sweeping = @database.elements().filter(each => each.rollout.needs_sweep())
  for each in sweeping {
    count = @database.tables[each.table].next_batch(each.rollout, @settings.batch).keys.size
    @apply(:sweep(each.table, each.element, count)) catch _ { panic("the element exists") }
    for line in reports.sweep(@database, each, count) { @note(line) }
  }

  not sweeping.is_empty()
}

fn Engine.publish(edit self) {
  claim @database.version == old @database.version + 1
  claim if (old self).is_sound() { @is_sound() }

  // Every sweep that the engine begins has a last key.
  claim before Engine.apply(_, change) { change is :publish_bounded }

  moving = @database.elements().filter(each => each.rollout.is_ready())
  @apply(:publish_bounded) catch _ { panic("a new version is never refused") }
  for each in moving {
    name = reports.element_name(each.table, each.element)
    @note("version {@database.version}: {name} is {each.rollout.next_stage().label}")
  }
}
