// Advances until the stage stops changing, finishing each sweep, and returns the stages it met.
fn run_to_end(edit rollout: Rollout) -> List<Stage> {
  var stages = List<Stage>()
  loop {
    if rollout.needs_sweep() { rollout.record_sweep(:finished) }
    if rollout.next_stage() == rollout.stage { return stages }
    rollout.advance(last_key: 9)
    stages.push(rollout.stage)
  }
}

fn after_versions(count: Int) -> Rollout {
  var rollout = Rollout.new()
  for _ in 0..count { rollout.advance(last_key: 9) }
  rollout
}

test "an element is deleted, then written, then read, and leaves the way it came" {
  var rollout = Rollout.new()
  expect run_to_end(edit rollout) == [:delete_only, :write_only, :backfill, :public]

  rollout.reverse()
  expect run_to_end(edit rollout) == [:write_only, :delete_only, :purge, :absent]
  expect rollout.is_gone()
}

test "a backfill keeps its stage, place and last key while other changes make new versions" {
  var rollout = after_versions(3)
  rollout.record_sweep(:resume_at(5))
  rollout.advance(last_key: 20)
  expect rollout.stage == :backfill and rollout.last_key == 9
  expect rollout.must_have(4) and not rollout.must_have(5)
}

test "a reversed backfill is purged from the first row" {
  var rollout = after_versions(3)
  rollout.record_sweep(:finished)
  rollout.reverse()
  rollout.advance(last_key: 9)
  rollout.advance(last_key: 9)
  expect rollout.stage == :purge and rollout.needs_sweep()
  expect not rollout.must_lack(Int.min_value())
}

test "an element that's reversed on its way up is never readable" {
  var rollout = after_versions(each(0..=3))
  rollout.reverse()
  expect not run_to_end(edit rollout).has(:public)
  expect rollout.is_gone()
}
