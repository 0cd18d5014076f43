// Checks the built server for what a simulation can't show: real sockets, large inputs, and that
// slow work holds nobody up.
import net
import tasks
import server/listener
import ./driver { ask, expect_line, read_line, with_client }
import ./graphs { carbon_grid, carbon_ring, chain, ring }

const loaders = 40
const compounds_per_loader = 500

fn main() {
  port = driver.server_port()
  server = driver.start_server(port)
  check_many_marks(port)
  check_many_compounds(port)
  check_resuming(port)
  check_largest_graph(port)

  var client = driver.Client(port)
  leave_endless_search_running(edit client.connection, port)
  driver.stop_server(server)
  expect_line(edit client.connection, "BYE shutdown")
}

// Many clients fill the collection at once, and then several page through it at once.
fn check_many_compounds(port: net.Port) {
  tasks.each_index(loaders, f: loader => with_client(port, client => {
    for i in 0..compounds_per_loader {
      ask(edit client, "ADD {ring("N", 3 + i % 50)} ring {loader} {i}", "OK")
    }
  }))

  tasks.each_index(4, f: _ => with_client(port, client => {
    total = loaders * compounds_per_loader
    var names = Set<Text>()
    ask(edit client, "SEARCH s 0 N,N,N/0-1,1-2", "OK")
    for _ in 0..total / 100 {
      ask(edit client, "MORE s 100", "OK")
      for _ in 0..100 { names.add(read_hit(edit client).name) }
    }

    expect_line(edit client, "DONE s {total} 0")
    if names.size != total { panic("a compound appeared twice") }
  }))
}

// Each screenful is read on a new connection, which closes with the search still open.
fn check_resuming(port: net.Port) {
  total = loaders * compounds_per_loader
  var last = "ring 0 0"
  for first in 1..total by 1_000 {
    with_client(port, client => {
      count = min(1_000, total - first)
      ask(edit client, "RESUME s {count} N,N,N/0-1,1-2 {last}", "OK")
      for _ in 0..count {
        name = read_hit(edit client).name
        if name <= last { panic("{name} was sent again") }
        last = name
      }

      if first + count == total { expect_line(edit client, "DONE s {count} 0") }
    })
  }
}

// The most atoms and bonds, with the longest symbols and the longest name. With its marks, it
// nearly fills a line.
fn check_largest_graph(port: net.Port) {
  second_neighbors = List.filled_by(1_000, i => "{i}={(i + 2) % 1_000}")
  graph = "{ring("Si", 1_000)},{second_neighbors.join(",")}"
  marked = graph.replace("Si", "Ge|Sn|Pb|Og|Si!").replace("-", "~").replace("=", "~")
  name = "n".repeat(1_000)
  with_client(port, client => {
    ask(edit client, "ADD {graph} {name}", "OK")
    for fragment in [graph, marked] {
      ask(edit client, "SEARCH s 1 {fragment}", "OK")
      hit = read_hit(edit client)
      if hit.name != name or Set.of(hit.atoms).size != 1_000 { panic("the largest hit is wrong") }
      expect_line(edit client, "DONE s 1 0")
      ask(edit client, "RESUME s 1 {fragment} {name}", "OK")
      expect_line(edit client, "DONE s 0 0")
    }
  })
}

// Nobody could try these marks' combinations one by one.
fn check_many_marks(port: net.Port) {
  with_client(port, client => {
    ask(edit client, "ADD {chain("C", "-", 60)} wax", "OK")
    began = Clock.monotonic()
    ask(edit client, "SEARCH s 1 {chain("C|N|O", "~", 60)}", "OK")
    if read_hit(edit client).name != "wax" { panic("the wax wasn't found") }
    expect_line(edit client, "DONE s 1 0")
    if Clock.monotonic() - began > 1s { panic("a chain of lists took over a second") }
    ask(edit client, "REMOVE wax", "OK")
  })
}

// A grid has no ring of an odd size, but it would take years to try every path.
fn leave_endless_search_running(edit client: listener.Connection, port: net.Port) {
  ask(edit client, "ADD {carbon_grid(20)} a grid", "OK")
  ask(edit client, "ADD {carbon_ring(101)} large ring", "OK")
  for tag in ["s", "t"] {
    ask(edit client, "SEARCH {tag} 5 {carbon_ring(101)}", "OK")
    if read_hit(edit client).name != "large ring" { panic("the easy match didn't come first") }
  }

  // This one never gets past the grid that it names.
  ask(edit client, "RESUME r 5 {carbon_ring(101)} a grid", "OK")

  with_client(port, other => ask(edit other, "ADD O water", "OK"))
  ask(edit client, "GET water", "OK O")
  ask(edit client, "CANCEL s", "OK")

  // Half a request doesn't hold back a reply or a hit.
  client.send("SEARCH u 1 O\nGET wa")
  for line in ["OK", "HIT u 0 water", "DONE u 1 0"] { expect_line(edit client, line) }
  ask(edit client, "ter", "OK O")
}

data Hit { atoms: List<Text>, name: Text }

fn read_hit(edit client: listener.Connection) -> Hit {
  line = read_line(edit client)
  words = line.words().list()
  ["HIT", _, atoms, ..] = words else panic("expected a hit, but got {line}")
  Hit { atoms: atoms.split(',').map(atom => copy atom), name: words[3..].join(" ") }
}
