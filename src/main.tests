// These tests run the real main on a simulated network, disk and clock.
import tasks
import server/scenarios { power_loss, send_sigterm, set_disk_fault, start, wait, write_bytes }

with scenarios

fn with_server(scenario: fn()) {
  scenarios.run(main, settings: ["--listen", "127.0.0.1:8090"], scenario)
}

// Sends text on the named connection, which stays open, and returns what arrives.
fn send(connection: Str, text: Str) -> Text {
  write_bytes(connection, text, 1s).bytes().utf8_lossy()
}

test "a compound that was added survives a power failure" {
  with_server(() => {
    expect send("before", "ADD C,C,O/0-1,1-2 ethyl alcohol\n") == "OK\n"
    power_loss()
    start([])
    expect send("after", "ADD C ethyl alcohol\n") == "ERR name_taken\n"
    expect send("after", "GET ethyl alcohol\n") == "OK C,C,O/0-1,1-2\n"
  })
}

test "a compound is corrected by removing it and adding it again" {
  with_server(() => {
    expect send("a", "ADD C,O/0=1 methanol\nREMOVE methanol\n") == "OK\nOK\n"
    expect send("a", "GET methanol\n") == "ERR no_such_compound\n"
    expect send("a", "REMOVE methanol\n") == "ERR no_such_compound\n"
    expect send("a", "ADD C,O/1-0 methanol\nGET methanol\n") == "OK\nOK C,O/0-1\n"
  })
}

// This runs with a crash, a power loss or a bad disk at each write and sync in turn.
test "whatever fails, a confirmed change is kept, and a refused one isn't" {
  with_server(() => {
    expect send("writer", "ADD O water\n") == "OK\n"
    reply = simulate(() => send("writer", "ADD C,O/0-1 methanol\n"))

    found = send("reader", "GET water\nGET methanol\n")
    was_saved = found == "OK O\nOK C,O/0-1\n"
    was_dropped = found == "OK O\nERR no_such_compound\n"
    expect (was_saved and reply != "ERR not_saved\n") or (was_dropped and reply != "OK\n")
  })
}

test "a bad request is told why, and the connection stays open" {
  with_server(() => {
    for (request, reason) in [
      ("ADD", "missing_argument"),
      ("ADD C", "missing_argument"),
      ("ADD C ", "bad_name"),
      ("ADD C  padded", "bad_name"),
      ("ADD C two\rlines", "bad_name"),
      ("ADD Q quinine", "unknown_element"),
      ("ADD C,C/0-2 ethane", "no_such_atom"),
    ] {
      expect send("a", "{request}\n") == "ERR {reason}\n"
    }

    expect send("a", "ADD C {"n".repeat(1_001)}\n") == "ERR bad_name\n"
    expect send("a", "ADD C β-carbon\r\n") == "OK\n"
  })
}

test "a line that isn't a command closes the connection, and the lines after it aren't run" {
  with_server(() => {
    reply = write_bytes("stranger", "HELLO\nADD C methane\n", 1s)
    expect reply.bytes() == "ERR unknown_command\n" and reply.is_closed()
    expect send("a", "ADD C methane\n") == "OK\n"
  })
}

test "the server says why it ends a connection" {
  with_server(() => {
    expect send("long", "ADD {"C,".repeat(20_000)}") == "BYE line_too_long\n"

    expect send("quiet", "ADD C methane\n") == "OK\n"
    wait(61m)
    expect send("quiet", "") == "BYE idle\n"

    expect send("last", "ADD O water\n") == "OK\n"
    send_sigterm()
    expect send("last", "") == "BYE shutdown\n"
  })
}

test "when clients add the same name at once, only one succeeds" {
  with_server(() => {
    replies = simulate(only: [], () => tasks.map_index(3, i => send("tool-{i}", "ADD C methane\n")))
    expect replies.sorted() == ["ERR name_taken\n", "ERR name_taken\n", "OK\n"]
  })
}

test "a compound that doesn't fit on the disk isn't added" {
  with_server(() => {
    expect send("a", "ADD O water\n") == "OK\n"
    set_disk_fault(:full)
    expect send("a", "ADD C methane\n") == "ERR not_saved\n"
    set_disk_fault(:ok)
    expect send("a", "ADD C methane\n") == "OK\n"
  })
}
