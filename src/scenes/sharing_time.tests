// How a connection's time is shared between its requests and its searches.
import server/scenarios { send_sigterm, set_disk_fault, write_bytes }
import ./helpers { add, send, with_server }

with scenarios

// Just screening these takes a search ten rounds.
fn add_large_compounds() {
  for i in 0..30 { add(List.filled(1_000, "S").join(","), "sulfur {i}") }
}

// Work takes no time here, so a search that's given any time at all runs to its end.
test "a search is given the time that a request took to save" {
  change = each("ADD O water", "REMOVE sulfur 0")
  with_server(() => {
    add_large_compounds()
    set_disk_fault(:slow(20ms))
    expect send("a", "SEARCH s 9 N\n{change}\nADD C methane\n") == "OK\nOK\nDONE s 0 0\nOK\n"
  })
}

test "a search's results don't wait for the requests that are still to be answered" {
  with_server(() => {
    add_large_compounds()
    set_disk_fault(:slow(700ms))
    requests = "SEARCH s 9 N\nADD O water\nADD C methane\nGET water\n"
    expect send("a", requests) == "OK\nOK\nDONE s 0 0\n"
    expect send("a", "") == "OK\nOK O\n"
  })
}

test "a shutdown answers the requests that have arrived, though a search is owed time" {
  with_server(() => {
    add_large_compounds()
    set_disk_fault(:slow(500ms))
    _ = write_bytes("a", "SEARCH s 9 N\nADD O water\nGET water\n", 100ms)
    send_sigterm()
    expect send("a", "") == "OK\nOK\nOK O\nBYE shutdown\n"
  })
}
