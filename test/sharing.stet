// Checks that stubborn searches take no more than their share of the built server's time. A
// simulation can't show that, since work takes no time there.
import server/listener
import ./driver { ask, expect_line, grid, read_line, ring, with_client }

const burst_size = 20_000

fn main() {
  port = driver.server_port()
  server = driver.start_server(port)
  with_client(port, client => {
    ask(edit client, "ADD {grid(20)} grid", "OK")
    ask(edit client, "ADD O water", "OK")
    ask(edit client, "ADD {ring("C", 101)} zigzag ring", "OK")

    alone = time_lookups(edit client)
    begin_endless_searches(edit client, 1)
    if every _ in 0..10 { time_lookups(edit client) > alone * 10 + 50ms } {
      panic("a stubborn search held up the lookups, which take {alone} alone")
    }
  })

  driver.stop_server(server)
}

// The ring's name comes last, so a search that has found it has only the grid left. A grid has no
// ring of an odd size, but it would take years to try every path.
fn begin_endless_searches(edit client: listener.Connection, count: Size) {
  for tag in 0..count {
    ask(edit client, "SEARCH {tag} 1 {ring("C", 101)}", "OK")
    if not read_line(edit client).ends_with(" zigzag ring") { panic("the ring wasn't found") }
  }
}

fn time_lookups(edit client: listener.Connection) -> Duration {
  began = Clock.monotonic()
  client.send("GET water\n".repeat(burst_size))
  for _ in 0..burst_size { expect_line(edit client, "OK O") }

  Clock.monotonic() - began
}
