// Checks that stubborn searches and tangled graphs take no more than their share of the built
// server's time. A simulation can't show that, since work takes no time there.
import net
import server/listener
import ./driver { Client, ask, expect_line, expect_timing, read_line, with_client }
import ./graphs { carbon_grid, carbon_ring }

const burst_size = 20_000
const small_compounds = 2_000

type Job = lookups | grants | bad_requests | quick_searches

fn main() {
  port = driver.server_port()
  server = driver.start_server(port)
  for graph in tangles() {
    with_client(port, client => check_tangle(edit client, graph))
  }

  with_client(port, client => check_line_of_lists(edit client))

  with_client(port, client => {
    ask(edit client, "ADD {carbon_grid(20)} grid", "OK")
    ask(edit client, "ADD {carbon_ring(101)} zigzag ring", "OK")
    for i in 0..small_compounds { ask(edit client, "ADD O water {i}", "OK") }
  })

  check_newcomers(port, 100)
  for job in Job.all {
    for searches in [1, 15] {
      with_client(port, client => {
        alone = time_of(job, edit client)
        begin_endless_searches(edit client, searches)
        expect_share(job, edit client, alone, searches)
      })

      with_client(port, client => {
        alone = time_of(job, edit client)
        with_client(port, other => {
          begin_endless_searches(edit other, searches)
          expect_share(job, edit client, alone, searches)
        })
      })
    }
  }

  driver.stop_server(server)
}

// These have the most paths to follow, and every atom has a double bond. The first has the most
// atoms, each with three bonds. The second has the most bonds, with sixteen at each atom.
fn tangles() -> List<Text> {
  chords = List.filled_by(500, i => "{2 * i}={2 * ((37 * i + 13) % 500) + 1}")
  crowded = List.filled_by(1_750, i => "{i % 250}={(i + 2 + i / 250) % 250}")
  ["{carbon_ring(1_000)},{chords.join(",")}", "{carbon_ring(250)},{crowded.join(",")}"]
}

// Nothing else runs while a graph's rings are recognized, so that has to be quick. It takes about a
// millisecond, and the margin allows for a busy machine.
fn check_tangle(edit client: listener.Connection, graph: Str) {
  expect_timing("a tangled graph is taken in quickly", _ => {
    time_to_take_in(edit client, graph) <= 100ms
  })

  ask(edit client, "ADD {graph} tangle", "OK")
  ask(edit client, "SEARCH s 1 C,C/0=1", "OK")
  if not read_line(edit client).ends_with(" tangle") { panic("the tangle wasn't found") }
  expect_line(edit client, "DONE s 1 0")
  ask(edit client, "REMOVE tangle", "OK")
}

// These nearly fill a line, with the symbols that take longest to look up.
fn check_line_of_lists(edit client: listener.Connection) {
  fragment = List.filled(1_000, "Og|Ts|Lv|Mc|Fl|Nh|Cn|Rg|Ds|Mt!").join(",")
  expect_timing("a line of lists is taken in quickly", _ => {
    time_to_take_in(edit client, fragment) <= 100ms
  })
}

// The collection is empty, so the search itself takes no time.
fn time_to_take_in(edit client: listener.Connection, fragment: Str) -> Duration {
  began = Clock.monotonic()
  ask(edit client, "SEARCH s 0 {fragment}", "OK")
  expect_line(edit client, "DONE s 0 0")
  Clock.monotonic() - began
}

// One client after another connects, and leaves a stubborn search running.
fn check_newcomers(port: net.Port, count: Size) {
  var clients = List<Client>()
  for _ in 0..count {
    began = Clock.monotonic()
    var client = Client(port)
    ask(edit client.connection, "SEARCH s 0 {carbon_ring(99)}", "OK")
    if Clock.monotonic() - began > 3s { panic("stubborn searches held up a new client") }
    clients.push(client)
  }

  for edit client in clients { ask(edit client.connection, "CANCEL s", "OK") }
}

// With an equal share, a job takes as long again for each search beside it. The margin allows for
// a busy machine.
fn expect_share(job: Job, edit client: listener.Connection, alone: Duration, searches: Size) {
  limit = alone * (searches + 1) * 5 + 50ms
  rule = "{job.name}, which took {alone} alone, take at most {limit} beside {searches} searches"
  expect_timing(rule, _ => time_of(job, edit client) <= limit)
}

// The ring's name comes last, so a search that has found it has only the grid left. A grid has no
// ring of an odd size, but it would take years to try every path.
fn begin_endless_searches(edit client: listener.Connection, count: Size) {
  for tag in 0..count {
    ask(edit client, "SEARCH {tag} 1 {carbon_ring(101)}", "OK")
    if not read_line(edit client).ends_with(" zigzag ring") { panic("the ring wasn't found") }
  }
}

fn time_of(job: Job, edit client: listener.Connection) -> Duration {
  began = Clock.monotonic()
  match job {
    :lookups => send_burst(edit client, "GET water 0", "OK O")
    :bad_requests => send_burst(edit client, "ADD Q quinine", "ERR unknown_element")
    :grants => {
      ask(edit client, "SEARCH s 0 O", "OK")
      send_burst(edit client, "MORE s 0", "OK")
      ask(edit client, "CANCEL s", "OK")
    }
    :quick_searches => for _ in 0..20 {
      ask(edit client, "SEARCH s 1 N", "OK")
      expect_line(edit client, "DONE s 0 0")
    }
  }

  Clock.monotonic() - began
}

fn send_burst(edit client: listener.Connection, request: Str, reply: Str) {
  client.send("{request}\n".repeat(burst_size))
  for _ in 0..burst_size { expect_line(edit client, reply) }
}
