// Draws mixes of work for the built server, and checks that a connection's searches take as long as
// they should with their share of its time. The margin and the repeats allow for a busy machine.
import net
import random
import tasks
import server/listener
import ./driver { ask, is_within, read_line, with_client }

const cases = 12
const attempts = 10
const margin_percent = 20

// Their rounds take very different times.
type Kind = screened_out | compared | found | stubborn | crowded

fn Kind.fragment(self) -> Text {
  match self {
    :screened_out => "S"
    :compared => "C!,C!/0-1"
    :found => "O"
    :stubborn => driver.ring("C", 101)
    :crowded => crowded_chain(10, reach: 9)
  }
}

// Each nitrogen has a bond to all of those within reach.
fn crowded_chain(size: Size, reach: Size) -> Text {
  var bonds = List<Text>()
  for atom in 0..size {
    for other in max(atom - reach, 0)..atom { bonds.push("{other}-{atom}") }
  }

  "{List.filled(size, "N").join(",")}/{bonds.join(",")}"
}

// What one connection asks for at once.
data Load { kind: Kind, searches: Size }

fn main() {
  port = driver.server_port()
  server = driver.start_server(port, work_limit: 1_000_000)
  driver.add_ethanols(port, 20_000)
  driver.add_grids(port, 1)
  with_client(port, client => ask(edit client, "ADD {crowded_chain(30, reach: 8)} crowd", "OK"))

  var rng = random.new(1)
  for _ in 0..cases {
    mine = draw_load(edit rng)
    others = List.filled_by(rng.between(1, 3), _ => draw_load(edit rng))
    if not any _ in 0..attempts { gets_its_share(port, mine, others) } {
      panic("a connection's searches didn't get their share")
    }
  }

  driver.stop_server(server)
}

fn draw_load(edit rng: random.Rng) -> Load {
  Load { kind: Kind.all[rng.below(Kind.all.size)], searches: [1, 4, 16][rng.below(3)] }
}

fn gets_its_share(port: net.Port, mine: Load, others: [Load]) -> Bool {
  due = time_of(port, mine) * (others.size + 1)
  taken = tasks.cancel_when(
    () => time_of(port, mine),
    () => tasks.each_index(others.size, f: i => keep_busy(port, others[i])),
  )

  Log.line("{mine} beside {others} took {taken}, and should take {due}")
  is_within(margin_percent, taken.micros(), due.micros())
}

fn keep_busy(port: net.Port, load: Load) {
  with_client(port, client => loop { run(edit client, load) }) catch _ {
    if not tasks.is_canceled() { panic("a busy client lost its connection") }
  }
}

// How long sixteen searches take, with as many at once as the load says.
fn time_of(port: net.Port, load: Load) -> Duration {
  socket = net.connect("127.0.0.1", port)
  var client = listener.wrap_outgoing(socket.id(), 30s)
  began = Clock.monotonic()
  for _ in 0..16 / load.searches { run(edit client, load) }
  Clock.monotonic() - began
}

fn run(edit client: listener.Connection, load: Load) {
  client.send(
    List.filled_by(load.searches, i => "SEARCH {i} 1000000 {load.kind.fragment()}\n").join("")
  )
  var open = load.searches
  while open > 0 {
    line = read_line(edit client)
    if line.starts_with("ERR") { panic("a request was refused") }
    if line.starts_with("DONE") { open -= 1 }
  }
}
