// Clients that are silent, slow to send or slow to read.
import server/scenarios { set_disk_fault, wait, write_bytes }
import ./helpers { send, with_server }

with scenarios

// Work takes no time here, so the search is drawn out by a client that's slow to read. It has 300
// KB of hits to send, and begins two seconds later, by when the client has stopped reading.
fn begin_long_search(connection: Str, then: Str = "") {
  additions = List.filled_by(300, i => "ADD C {i.zero_pad(1_000)}\n").join("")
  expect send(connection, additions) == "OK\n".repeat(300)

  set_disk_fault(:slow(2s))
  expect send(connection, "ADD O water\nSEARCH s 300 C\n{then}") == ""
}

test "a client isn't idle while its search is working" {
  with_server(flags: ["--idle-timeout", "10s"], () => {
    begin_long_search("a")
    wait(30s)
    expect send("a", "").lines().last() == "DONE s 300 0"
    wait(8s)
    expect send("a", "") == ""
    wait(2s)
    expect send("a", "") == "BYE idle\n"
  })
}

test "a client is idle while its search is waiting for credit" {
  with_server(() => {
    expect send("a", "ADD O water\nSEARCH s 0 O\n") == "OK\nOK\n"
    wait(61m)
    expect send("a", "") == "BYE idle\n"
  })
}

test "a request has thirty seconds to arrive, even if it keeps trickling in" {
  with_server(() => {
    for connection in ["in time", "silent", "trickling"] { expect send(connection, "GET w") == "" }
    wait(24s)
    expect send("in time", "ater\n") == "ERR no_such_compound\n"
    expect send("trickling", "a") == ""
    wait(4s)
    expect send("silent", "") == "BYE idle\n"
    expect send("trickling", "") == "BYE idle\n"
    expect send("in time", "GET water\n") == "ERR no_such_compound\n"
  })
}

test "a request's thirty seconds run on while a search is sending results" {
  with_server(() => {
    begin_long_search("a", then: "GET wa")
    wait(40s)
    lines = send("a", "").lines()
    expect lines.last() == "BYE idle" and not lines.has("DONE s 300 0")
  })
}

test "a request's thirty seconds don't start again when the search ends" {
  is_finished_in_time = each(true, false)
  with_server(() => {
    begin_long_search("a", then: "GET wa")
    wait(20s)
    expect send("a", "").lines().last() == "DONE s 300 0"
    wait(5s)
    if is_finished_in_time { expect send("a", "ter\n") == "OK O\n" }
    wait(7s)
    expect send("a", "") == if is_finished_in_time { "" } else { "BYE idle\n" }
  })
}

test "a request that arrived in time is answered, though the server was held up before reading it" {
  with_server(() => {
    begin_long_search("a", then: "GET wa")
    wait(5s)
    _ = write_bytes("a", "ter{"r".repeat(30_000)}\n", 0s)
    wait(40s)
    lines = send("a", "").lines()
    expect lines.has("ERR bad_name") and lines.has("DONE s 300 0") and not lines.has("BYE idle")
  })
}

test "a client that reads nothing for a minute is disconnected, and holds nobody up" {
  is_too_slow = each(false, true)
  with_server(() => {
    begin_long_search("a")
    wait(5s)
    expect send("b", "SEARCH s 1 O\n") == "OK\nHIT s 0 water\nDONE s 1 0\n"

    wait(if is_too_slow { 60s } else { 50s })
    reply = write_bytes("a", "", 1s)
    expect reply.is_closed() == is_too_slow
    expect reply.bytes().ends_with("DONE s 300 0\n") == not is_too_slow
  })
}
