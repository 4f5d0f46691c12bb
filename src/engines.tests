import ./transcripts { check_transcript }

test "servers interleave their transactions" {
  check_transcript("""
    > create table users name city
    created table users
    > start a
    a: started at version 1
    > start b
    b: started at version 1
    > a: insert users 1 name=Ann
    a: ok
    > a: begin
    a: began at version 1
    > a: update users 1 city="New York"
    a: ok
    > b: begin
    b: began at version 1
    > b: delete users 1
    b: ok
    > b: scan users
    b: no rows
    > a: commit
    a: committed
    > b: commit
    b: refused: another transaction changed what this one read
    > b: get users 1
    b: users 1 city="New York" name="Ann"
    > audit
    audit: clean
    """)
}

test "a refused statement leaves its transaction open, and a kill or an abort drops it" {
  check_transcript("""
    > create table users name
    created table users
    > start a
    a: started at version 1
    > a: begin
    a: began at version 1
    > a: update users 1 name=Ann
    a: refused: there is no row 1
    > a: insert users 1
    a: ok
    > a: begin
    a: refused: a transaction is already open
    > a: abort
    a: aborted
    > a: begin
    a: began at version 1
    > a: insert users 1
    a: ok
    > start a
    refused: server a is already running
    > kill a
    a: killed
    > a: commit
    a: refused: server a isn't running
    > start a
    a: started at version 1
    > a: commit
    a: refused: no transaction is open
    > a: scan users
    a: no rows
    """)
}

test "a change that's dropped before any server hears of it is withdrawn at once" {
  check_transcript("""
    > create table users name
    created table users
    > want field users.plan default free
    plan for field users.plan: delete-only, write-only, backfill, public
    > drop field users.plan
    field users.plan is withdrawn
    """)
}
