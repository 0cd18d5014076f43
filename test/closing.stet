// Checks that a search that would never end does end with its connection. A simulation can't show
// that, since work takes no time there.
import io
import net
import tasks
import server/listener
import ./driver { ask, expect_line, with_client }
import ./graphs { carbon_grid, carbon_ring }

fn main() {
  port = driver.server_port()
  server = driver.start_server(port)
  pid = Exec.pid(server)
  with_client(port, client => ask(edit client, "ADD {carbon_grid(20)} a grid", "OK"))

  with_client(port, client => begin_endless_search(edit client, pid))
  expect_no_work(pid, "the client closed the connection")

  with_client(port, client => {
    begin_endless_search(edit client, pid)
    Net.shutdown(client.socket)
    expect_closed(edit client)
    expect_no_work(pid, "the client closed its sending side")
  })

  with_client(port, client => {
    begin_endless_search(edit client, pid)
    client.idle_timeout = 45s
    began = Clock.monotonic()
    client.send("GET half a requ")
    expect_line(edit client, "BYE idle")
    if Clock.monotonic() - began < 30s { panic("a request got less than its thirty seconds") }
    expect_no_work(pid, "half a request timed out")
  })

  driver.stop_server(server)
}

// A grid has no ring of an odd size, but it would take years to try every path.
fn begin_endless_search(edit client: listener.Connection, pid: Int) {
  ask(edit client, "SEARCH s 1 {carbon_ring(101)}", "OK")
  if not any _ in 0..10 { is_working(pid) } { panic("the search isn't working") }
}

fn expect_closed(edit client: listener.Connection) {
  line = client.read_line(100) catch :closed { return }
  panic("expected the connection to close, but got {line.utf8_lossy()}")
}

fn expect_no_work(pid: Int, after: Str) {
  if every _ in 0..10 { is_working(pid) } { panic("the search went on after {after}") }
}

// Whether the process uses more than a trace of the processor over the next second.
fn is_working(pid: Int) -> Bool {
  before = processor_ticks(pid)
  _ = tasks.sleep(1s)
  processor_ticks(pid) - before > 2
}

// Linux counts a process's user and system time in hundredths of a second.
fn processor_ticks(pid: Int) -> Int {
  status = io.read("/proc/{pid}/stat") catch e { panic("can't read the server's status: {e}") }
  fields = (status.cut_last(')').1 else panic("the status has no name")).words().list()
  fields[11..13].sum(field => field.to_int() else panic("a time isn't a number"))
}
