// Checks the built server for what a simulation can't show: real sockets, large inputs, and that
// slow work holds nobody up.
import exec
import net
import settings
import tasks
import server/listener

const loaders = 40
const compounds_per_loader = 500

fn main() {
  program = Env.get("PROGRAM") else panic("PROGRAM isn't set")
  port = settings.port("PORT") else panic("PORT isn't set")

  // With this work limit, a hopeless comparison outlasts the script.
  flags = ["--listen", "127.0.0.1:{port}", "--work-limit", "1000000000000"]
  :started(server) = exec.start(exec.any_program(program, flags), exec.Start {
    output: :pipe,
    error: :inherit,
  }) else panic("the server didn't start")

  if Exec.stream(server, :output)?.next() is none { panic("the server didn't start") }

  check_many_compounds(port)
  check_largest_graph(port)

  socket = net.connect("127.0.0.1", port)
  var client = listener.wrap_outgoing(socket.id(), 30s)
  leave_endless_search_running(edit client, port)
  if exec.stop(server, :term, 10s) is not :exited(0) { panic("the server didn't stop cleanly") }
  expect_line(edit client, "BYE shutdown")
}

// Many clients fill the collection at once, and then several page through it at once.
fn check_many_compounds(port: net.Port) {
  tasks.each_index(loaders, f: loader => with_client(port, client => {
    for i in 0..compounds_per_loader {
      ask(edit client, "ADD {ring("N", 3 + i % 50)} ring {loader} {i}", "OK")
    }
  }))

  tasks.each_index(4, f: _ => with_client(port, client => {
    total = loaders * compounds_per_loader
    var names = Set<Text>()
    ask(edit client, "SEARCH s 0 N,N,N/0-1,1-2", "OK")
    for _ in 0..total / 100 {
      ask(edit client, "MORE s 100", "OK")
      for _ in 0..100 { names.add(read_hit(edit client).name) }
    }

    expect_line(edit client, "DONE s {total} 0")
    if names.size != total { panic("a compound appeared twice") }
  }))
}

// The most atoms and bonds, with the longest symbols and the longest name.
fn check_largest_graph(port: net.Port) {
  second_neighbors = List.filled_by(1_000, i => "{i}={(i + 2) % 1_000}")
  graph = "{ring("Si", 1_000)},{second_neighbors.join(",")}"
  name = "n".repeat(1_000)
  with_client(port, client => {
    ask(edit client, "ADD {graph} {name}", "OK")
    ask(edit client, "SEARCH s 1 {graph}", "OK")
    hit = read_hit(edit client)
    if hit.name != name or Set.of(hit.atoms).size != 1_000 { panic("the largest hit is wrong") }
    expect_line(edit client, "DONE s 1 0")
  })
}

// A grid has no ring of an odd size, but it would take years to try every path.
fn leave_endless_search_running(edit client: listener.Connection, port: net.Port) {
  ask(edit client, "ADD {grid(20)} a grid", "OK")
  ask(edit client, "ADD {ring("C", 101)} large ring", "OK")
  for tag in ["s", "t"] {
    ask(edit client, "SEARCH {tag} 5 {ring("C", 101)}", "OK")
    if read_hit(edit client).name != "large ring" { panic("the easy match didn't come first") }
  }

  with_client(port, other => ask(edit other, "ADD O water", "OK"))
  ask(edit client, "GET water", "OK O")
  ask(edit client, "CANCEL s", "OK")

  // Half a request doesn't hold back a reply or a hit.
  client.send("SEARCH u 1 O\nGET wa")
  for line in ["OK", "HIT u 0 water", "DONE u 1 0"] { expect_line(edit client, line) }
  ask(edit client, "ter", "OK O")
}

fn ring(element: Str, size: Size) -> Text {
  bonds = List.filled_by(size, i => "{i}-{(i + 1) % size}")
  "{List.filled(size, element).join(",")}/{bonds.join(",")}"
}

fn grid(side: Size) -> Text {
  var bonds = List<Text>()
  for i in 0..side * side {
    if i % side > 0 { bonds.push("{i - 1}-{i}") }
    if i >= side { bonds.push("{i - side}-{i}") }
  }

  "{List.filled(side * side, "C").join(",")}/{bonds.join(",")}"
}

fn with_client(port: net.Port, use: fn(edit listener.Connection) fails listener.EndReason) {
  socket = net.connect("127.0.0.1", port)
  var client = listener.wrap_outgoing(socket.id(), 30s)
  use(edit client)
}

fn ask(edit client: listener.Connection, request: Str, reply: Str) {
  client.send("{request}\n")
  expect_line(edit client, reply)
}

fn read_line(edit client: listener.Connection) -> Text { client.read_line(32 << 10).utf8_lossy() }

fn expect_line(edit client: listener.Connection, expected: Str) {
  line = read_line(edit client)
  if line != expected { panic("expected {expected}, but got {line}") }
}

data Hit { atoms: List<Text>, name: Text }

fn read_hit(edit client: listener.Connection) -> Hit {
  line = read_line(edit client)
  words = line.words().list()
  ["HIT", _, atoms, ..] = words else panic("expected a hit, but got {line}")
  Hit { atoms: atoms.split(',').map(atom => copy atom), name: words[3..].join(" ") }
}
