// Advances until the stage stops changing, finishing each sweep, and returns the stages it met.
fn run_to_end(edit rollout: Rollout) -> List<Stage> {
  var stages = List<Stage>()
  loop {
    if rollout.needs_sweep() { rollout.record_sweep(:finished) }
    if rollout.next_stage() == rollout.stage { return stages }
    rollout.advance(last_key: 9)
    stages.push(rollout.stage)
  }
}

fn after_versions(count: Int) -> Rollout {
  var rollout = Rollout.new()
  for _ in 0..count { rollout.advance(last_key: 9) }
  rollout
}

test "an element is deleted, then written, then read, and leaves the way it came" {
  var rollout = Rollout.new()
  expect run_to_end(edit rollout) == [:delete_only, :write_only, :backfill, :public]

  rollout.reverse()
  expect run_to_end(edit rollout) == [:write_only, :delete_only, :purge, :absent]
  expect rollout.is_gone()
}

test "a backfill keeps its stage, place and last key while other changes make new versions" {
  var rollout = after_versions(3)
  rollout.record_sweep(:resume_at(5))
  rollout.advance(last_key: 20)
  expect rollout.stage == :backfill and rollout.last_key == 9
  expect rollout.must_have(4) and not rollout.must_have(5)
}

test "a reversed backfill is purged from the first row" {
  var rollout = after_versions(3)
  rollout.record_sweep(:finished)
  rollout.reverse()
  rollout.advance(last_key: 9)
  rollout.advance(last_key: 9)
  expect rollout.stage == :purge and rollout.needs_sweep()
  expect not rollout.must_lack(Int.min_value())
}

test "an element that's reversed on its way up is never readable" {
  var rollout = after_versions(each(0..=3))
  rollout.reverse()
  expect not run_to_end(edit rollout).has(:public)
  expect rollout.is_gone()
}

test "an element that's kept before a version moves it is as it was" {
  var rollout = after_versions(each(1..=4))
  if rollout.needs_sweep() {
    rollout.record_sweep(each(Sweep.resume_at(5), Sweep.finished))
  }

  before = rollout
  rollout.reverse()
  expect not rollout.is_past_keeping()

  rollout.keep()
  expect rollout == before
}

test "an element that has only gone from public to write-only returns without a backfill" {
  var rollout = Rollout.new()
  _ = run_to_end(edit rollout)
  for _ in 0..2 {
    rollout.reverse()
    rollout.advance(last_key: 9)
    expect rollout.stage == :write_only and not rollout.is_past_keeping()

    rollout.keep()
    expect rollout.plan() == [:public]
    expect run_to_end(edit rollout) == [:public]
  }
}

test "an element that never was public is past keeping after one step of its removal" {
  var rollout = after_versions(each(1..=4))
  rollout.reverse()
  for _ in 0..each(1..=3) { rollout.advance(last_key: 9) }
  expect rollout.is_past_keeping()
}
