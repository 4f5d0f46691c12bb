// The stages that one index or field goes through, and when it may move from one to the next.
//
// Two schema versions can commit at any time: the current one and the one before it. So a rollout
// remembers its stage in both, and only takes steps that are safe while both are writing.
import bytes { Bytes }

// What a server does about an element at each stage. An element goes down this list as far as
// `public`, and is removed by way of `write_only`, `delete_only` and `purge`. One that's kept after
// the first of those steps still covers every row, so it goes straight back to `public`.
//
// Servers treat `backfill` as `write_only`, and `purge` as `delete_only`. Each still takes a
// version of its own, since publishing it is what shuts out the writers from two stages back, who
// could otherwise undo the sweep behind its back.
pub table Stage | label: Str    | deletes: Bool | writes: Bool | reads: Bool {
  absent        | "absent"      | false         | false        | false
  delete_only   | "delete-only" | true          | false        | false
  write_only    | "write-only"  | true          | true         | false
  backfill      | "backfill"    | true          | true         | false
  public        | "public"      | true          | true         | true
  purge         | "purge"       | true          | false        | false
}

// One of the two schema versions that may commit.
pub type View = current | previous

// How far a backfill or a purge has come. It visits the rows in the order of their keys.
pub type Sweep = resume_at(Int) | finished

const unswept = Sweep.resume_at(Int.min_value())

pub fn Sweep.has_passed(self, key: Int) -> Bool {
  match self {
    :resume_at(next) => key < next
    :finished => true
  }
}

pub table can_follow(earlier: Stage, later: Stage) -> Bool {
  :absent                  | :absent or :delete_only   => true
  :delete_only             | :write_only or :purge     => true
  :write_only or :backfill | :backfill or :delete_only => true
  :backfill or :public     | :public                   => true
  :public                  | :write_only               => true
  :write_only              | :public                   => true
  :purge                   | :purge or :absent         => true
  _                        | _                         => false
}

// What one version writes, the other deletes, and what one version reads, the other writes.
claim every earlier: Stage, later: Stage {
  if can_follow(earlier, later) {
    (if earlier.writes or later.writes { earlier.deletes and later.deletes })
      and (if earlier.reads or later.reads { earlier.writes and later.writes })
  }
}

table following_stage(previous: Stage, stage: Stage, is_wanted: Bool, is_swept: Bool) -> Stage {
  _       | :absent                  | true  | _     => :delete_only
  _       | :delete_only             | true  | _     => :write_only
  :public | :write_only              | true  | _     => :public
  _       | :write_only              | true  | _     => :backfill
  _       | :backfill                | true  | false => :backfill
  _       | :backfill or :public     | true  | _     => :public
  _       | :public                  | false | _     => :write_only
  _       | :write_only or :backfill | false | _     => :delete_only
  _       | :delete_only             | false | _     => :purge
  _       | :purge                   | _     | false => :purge
  _       | :purge or :absent        | _     | _     => :absent
}

pub type Rollout {
  pub readonly stage: Stage = :absent,
  pub readonly previous_stage: Stage = :absent,
  pub readonly is_wanted: Bool = true,
  pub readonly sweep: Sweep = unswept,

  // Where a sweep stops: the table's highest key when this stage began, or none if it was empty.
  // Any row above that is newer, and both versions already write it as the sweep would. A stage
  // that was saved without a last key gets the default, and so goes on to the end of the table.
  pub readonly last_key: Int? = Int.max_value(),
}
  claim can_follow(@previous_stage, @stage)

pub Rollout is Bytes

pub fn Rollout.new() -> Rollout { Rollout {} }

pub fn Rollout.stage_in(self, view: View) -> Stage {
  match view {
    :current => @stage
    :previous => @previous_stage
  }
}

// Returns the stage that the next schema version would give the element.
pub fn Rollout.next_stage(self) -> Stage {
  following_stage(@previous_stage, @stage, @is_wanted, @sweep is :finished)
}

pub fn Rollout.is_ready(self) -> Bool { @next_stage() != @stage }

// Returns the stages that are still to come, unless the element is reversed.
pub fn Rollout.plan(self) -> List<Stage> {
  var stages = List<Stage>(), previous = @previous_stage, stage = @stage
  loop {
    next = following_stage(previous, stage, @is_wanted, true)
    if next == stage { return stages }
    stages.push(next)
    previous = stage
    stage = next
  }
}

pub fn Rollout.needs_sweep(self) -> Bool {
  (@stage is :purge or (@stage is :backfill and @is_wanted)) and @sweep is not :finished
}

// Returns whether the element can be taken out of its table.
pub fn Rollout.is_gone(self) -> Bool { @stage is :absent and not @is_wanted }

// Returns whether a removal has taken the element to a stage that throws its data away. One that's
// delete-only on its way in has none yet.
pub fn Rollout.is_past_keeping(self) -> Bool {
  not @stage.writes and @previous_stage is not :absent
}

// Returns whether a sweep has yet to visit the row with this key.
pub fn Rollout.is_ahead(self, key: Int) -> Bool {
  not @sweep.has_passed(key) and @last_key is some(last) and key <= last
}

// Returns whether the row with this key has to have its index entry or field by now.
pub fn Rollout.must_have(self, key: Int) -> Bool {
  @stage.reads or @previous_stage.reads or (@stage is :backfill and not @is_ahead(key))
}

// Returns whether the row with this key can't have an index entry or field by now.
pub fn Rollout.must_lack(self, key: Int) -> Bool {
  not @stage.deletes or not @previous_stage.deletes or (@stage is :purge and not @is_ahead(key))
}

// True if a unique index vouches that this row is a duplicate of no other that it vouches for.
// A backfill that has been reversed no longer vouches for the rows that it passed.
pub spec fn Rollout.vouches_for(self, key: Int) -> Bool {
  @must_have(key) and (@is_wanted or @stage.reads or @previous_stage.reads)
}

// True if this is the earlier rollout, one version on.
pub spec fn Rollout.follows(self, was: Rollout, last_key: Int?) -> Bool {
  @stage == was.next_stage()
    and @previous_stage == was.stage
    and @is_wanted == was.is_wanted
    and @sweep == if @stage == was.stage { was.sweep } else { unswept }
    and @last_key == if @stage == was.stage { was.last_key } else { last_key }
}

// True if this is the earlier rollout, at the same place, and wanted.
pub spec fn Rollout.resumes(self, was: Rollout) -> Bool {
  self == Rollout { ..was, is_wanted: true }
}

// Moves to the next schema version. If that begins a stage, it gets this last key.
pub fn Rollout.advance(edit self, last_key: Int?) {
  claim @follows(old self, last_key)

  // Up to the last key, a new version promises nothing about a row that wasn't already true of it.
  claim every key: Int {
    if last_key is some(last) and key <= last {
      (if @must_have(key) { (old self).must_have(key) })
        and (if @must_lack(key) { (old self).must_lack(key) })
        and (if @vouches_for(key) { (old self).vouches_for(key) })
    }
  }

  stage = @next_stage()
  self = if stage == @stage {
    Rollout { ..self, previous_stage: stage }
  } else {
    Rollout { ..self, stage, previous_stage: @stage, sweep: unswept, last_key }
  }
}

// The stages alone tell how far a removal has gone. An element that's wanted never gets past
// keeping, and any step of a removal takes it there, except the one from public to write-only.
claim every was: Rollout, now: Rollout, last_key: Int? {
  if now.follows(was, last_key) {
    if was.is_wanted {
      was.is_past_keeping() or not now.is_past_keeping()
    } else if was.stage is not :absent {
      now.is_past_keeping() == (was.stage is not :public)
    }
  }
}

// An element that either version can read is public in the next, unless it's being removed.
claim every rollout: Rollout {
  if rollout.is_wanted and (rollout.stage.reads or rollout.previous_stage.reads) {
    rollout.next_stage() is :public and not rollout.needs_sweep()
  }
}

pub fn Rollout.reverse(edit self) { @is_wanted = false }

pub fn Rollout.keep(edit self) { @is_wanted = true }

pub fn Rollout.record_sweep(edit self, sweep: Sweep) { @sweep = sweep }
