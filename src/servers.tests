const first = Lease { version: 1, ends: 10 }
const second = Lease { version: 2, ends: 14 }

test "a lagging server holds the engine until it refreshes or its lease ends" {
  var server = Server(first)
  expect server.holds_until(1, 0) is none
  expect server.holds_until(2, 9) == 10
  expect server.holds_until(2, 10) is none

  server.refresh(second)
  expect server.holds_until(2, 4) is none
}

test "an open transaction holds the engine after its server has refreshed" {
  var server = Server(first)
  server.begin()
  server.refresh(second)
  expect server.holds_until(2, 4) == 10
  expect server.end().version == 1
  expect server.holds_until(2, 4) is none
}

test "a delayed refresh arrives on time, and can't undo a later one" {
  var server = Server(first)
  server.refresh_later(Lease { version: 1, ends: 12 }, 5)
  expect server.next_event(2) == 5
  expect not server.receive(4)

  server.refresh(second)
  expect server.receive(5)
  expect server.lease == second
}

test "a kill loses the transaction and the refreshes, but the leases have to run out" {
  var server = Server(first)
  server.begin()
  server.refresh_later(second, 5)
  server.kill()
  expect not server.receive(5)
  expect server.end() fails Refusal.no_transaction
  expect server.holds_until(2, 5) == 10
}

test "a transaction's lease has to run out even if its server refreshed before it was killed" {
  var server = Server(first)
  server.begin()
  server.refresh(second)
  server.kill()
  expect server.holds_until(2, 5) == 10
}
