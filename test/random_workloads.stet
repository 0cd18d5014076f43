// Draws mixes of work for the built server, and checks that a connection's searches take as long as
// they should with their share of its time. The margins allow for a busy machine.
import net
import random
import tasks
import server/listener
import ./driver { ask, expect_timing, read_line, with_client }
import ./graphs { carbon_ring, crowded_chain }

const cases = 24

// Their rounds take very different times.
type Kind = screened_out | compared | found | stubborn | crowded

fn Kind.fragment(self) -> Text {
  match self {
    :screened_out => "S"
    :compared => "C!,C!/0-1"
    :found => "O"
    :stubborn => carbon_ring(101)
    :crowded => crowded_chain(10, reach: 9)
  }
}

// A client sends a batch of these whenever no more than `backlog` are unanswered.
table Requests    | lines: Str                        | batch: Size | backlog: Size | saves: Bool {
  lookups         | "GET ethanol 0\n"                 | 5_000       | 15_000        | false
  changes         | "ADD P scratch\nREMOVE scratch\n" | 25          | 100           | true
  awaited_changes | "ADD P scratch\nREMOVE scratch\n" | 1           | 0             | true
}

// What one connection asks for at once.
data Load { kind: Kind, searches: Size, requests: Requests? }

fn main() {
  port = driver.server_port()
  server = driver.start_server(port, work_limit: 1_000_000)
  driver.add_ethanols(port, 20_000)
  driver.add_grids(port, 1)
  with_client(port, client => ask(edit client, "ADD {crowded_chain(30, reach: 8)} crowd", "OK"))

  var rng = random.new(1)
  for case in 0..cases {
    mine = draw_load(edit rng, if case % 2 == 0 { none } else { rng.choice(Requests.all) })
    others = List.filled_by(rng.between(if mine.requests is none { 1 } else { 0 }, 3), _ => {
      draw_load(edit rng, if rng.chance(0.25) { :lookups } else { none })
    })

    expect_timing("a connection's searches get their share", _ => {
      gets_its_share(port, mine, others)
    })
  }

  driver.stop_server(server)
}

fn draw_load(edit rng: random.Rng, requests: Requests?) -> Load {
  Load { kind: Kind.all[rng.below(Kind.all.size)], searches: [1, 4, 16][rng.below(3)], requests }
}

fn gets_its_share(port: net.Port, mine: Load, others: [Load]) -> Bool {
  alone = time_of(port, Load { ..mine, requests: none })
  taken = tasks.cancel_when(
    () => time_of(port, mine),
    () => {
      tasks.each_index(others.size, f: i => keep_busy(port, others[i]))
      _ = tasks.sleep(forever)  // If there are no others, ending would cancel the timing.
    },
  )

  connections = others.size + 1
  percent = 100 * taken / alone
  (least, most) = match mine.requests {
    none => (83 * connections, 120 * connections)

    // No request is waiting while a reply is on its way, so the searches have that time too.
    some(:awaited_changes) => (83 * connections, 270 * connections)

    // Waiting for the disk uses none of the connection's share of the core.
    some(requests) if requests.saves => (75 * max(connections, 2), 270 * connections)
    some(_) => (150 * connections, 270 * connections)
  }

  Log.line("{mine} beside {others} took {percent}% of its time alone, for {least} to {most}")
  least <= percent <= most
}

fn keep_busy(port: net.Port, load: Load) {
  with_client(port, client => loop { _ = run(edit client, load) }) catch _ {
    if not tasks.is_canceled() { panic("a busy client lost its connection") }
  }
}

// How long sixteen searches take, with as many at once as the load says.
fn time_of(port: net.Port, load: Load) -> Duration {
  with_client(port, client => {
    var total = 0s
    for _ in 0..16 / load.searches { total += run(edit client, load) }
    total
  })
}

// Returns how long the searches took. The requests keep coming until they have ended.
fn run(edit client: listener.Connection, load: Load) -> Duration {
  searches = List.filled_by(load.searches, i => "SEARCH {i} 1000000 {load.kind.fragment()}\n")
  began = Clock.monotonic()
  client.send(searches.join(""))
  var open = load.searches, unanswered: Int = load.searches
  while open > 0 {
    if load.requests is some(requests) and unanswered <= requests.backlog {
      client.send(requests.lines.repeat(requests.batch))
      client.flush()
      unanswered += requests.lines.count("\n") * requests.batch
    }

    line = read_line(edit client)
    if line.starts_with("ERR") { panic("a request was refused") }
    if line.starts_with("OK") { unanswered -= 1 }
    if line.starts_with("DONE") { open -= 1 }
  }

  time = Clock.monotonic() - began
  for _ in 0..unanswered {
    if not read_line(edit client).starts_with("OK") { panic("a request was refused") }
  }

  time
}
