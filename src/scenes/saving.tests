// Adding and removing compounds, through crashes, races and a failing disk.
import tasks
import server/scenarios { power_loss, set_disk_fault, start }
import ./helpers { send, with_server }

with scenarios

test "a compound that was added survives a power failure" {
  with_server(() => {
    expect send("before", "ADD C,C,O/0-1,1-2 ethyl alcohol\n") == "OK\n"
    power_loss()
    start([])
    expect send("after", "ADD C ethyl alcohol\n") == "ERR name_taken\n"
    expect send("after", "GET ethyl alcohol\n") == "OK C,C,O/0-1,1-2\n"
  })
}

test "a compound is corrected by removing it and adding it again" {
  with_server(() => {
    expect send("a", "ADD C,O/0=1 methanol\nREMOVE methanol\n") == "OK\nOK\n"
    expect send("a", "GET methanol\n") == "ERR no_such_compound\n"
    expect send("a", "REMOVE methanol\n") == "ERR no_such_compound\n"
    expect send("a", "ADD C,O/1-0 methanol\nGET methanol\n") == "OK\nOK C,O/0-1\n"
  })
}

// This runs with a crash, a power loss or a bad disk at each write and sync in turn.
test "whatever fails, a confirmed change is kept, and a refused one isn't" {
  with_server(() => {
    expect send("writer", "ADD O water\n") == "OK\n"
    reply = simulate(() => send("writer", "ADD C,O/0-1 methanol\n"))

    found = send("reader", "GET water\nGET methanol\n")
    was_saved = found == "OK O\nOK C,O/0-1\n"
    was_dropped = found == "OK O\nERR no_such_compound\n"
    expect (was_saved and reply != "ERR not_saved\n") or (was_dropped and reply != "OK\n")
  })
}

test "a compound that was removed stays removed after a power failure" {
  with_server(() => {
    expect send("before", "ADD O water\nADD C methane\nREMOVE water\n") == "OK\nOK\nOK\n"
    power_loss()
    start([])
    expect send("after", "GET water\nGET methane\n") == "ERR no_such_compound\nOK C\n"
    expect send("after", "SEARCH s 9 O\n") == "OK\nDONE s 0 0\n"
  })
}

test "whatever fails, a confirmed removal is kept, and a refused one isn't" {
  with_server(() => {
    expect send("writer", "ADD O water\nADD C methane\n") == "OK\nOK\n"
    reply = simulate(() => send("writer", "REMOVE methane\n"))

    found = send("reader", "GET water\nGET methane\n")
    was_removed = found == "OK O\nERR no_such_compound\n"
    was_kept = found == "OK O\nOK C\n"
    expect (was_removed and reply != "ERR not_saved\n") or (was_kept and reply != "OK\n")
  })
}

test "whatever fails during a correction, it gets at least as far as was confirmed" {
  with_server(() => {
    expect send("writer", "ADD C,O/0=1 methanol\n") == "OK\n"
    replies = simulate(() => send("writer", "REMOVE methanol\nADD C,O/0-1 methanol\n")).lines()

    found = send("reader", "GET methanol\n")
    match replies {
      [_, "OK"] => expect found == "OK C,O/0-1\n"
      ["OK", ..] => expect found is "ERR no_such_compound\n" | "OK C,O/0-1\n"
      else => expect found is "OK C,O/0=1\n" | "ERR no_such_compound\n" | "OK C,O/0-1\n"
    }
  })
}

test "when clients add the same name at once, only one succeeds" {
  with_server(() => {
    replies = simulate(only: [], () => tasks.map_index(3, i => send("tool-{i}", "ADD C methane\n")))
    expect replies.sorted() == ["ERR name_taken\n", "ERR name_taken\n", "OK\n"]
  })
}

test "when clients remove the same name at once, only one succeeds" {
  with_server(() => {
    expect send("curator", "ADD C methane\n") == "OK\n"
    replies =
      simulate(only: [], () => tasks.map_index(3, i => send("tool-{i}", "REMOVE methane\n")))
    expect replies.sorted() == ["ERR no_such_compound\n", "ERR no_such_compound\n", "OK\n"]
  })
}

test "a compound that doesn't fit on the disk isn't added" {
  with_server(() => {
    expect send("a", "ADD O water\n") == "OK\n"
    set_disk_fault(:full)
    expect send("a", "ADD C methane\n") == "ERR not_saved\n"
    set_disk_fault(:ok)
    expect send("a", "ADD C methane\n") == "OK\n"
  })
}
