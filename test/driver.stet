// Starts the built server and talks to it, for the scripts.
import exec
import net
import settings
import server/listener
import ./graphs { carbon_grid }

pub fn server_port() -> net.Port { settings.port("PORT") else panic("PORT isn't set") }

// Unless it's given a lower work limit, a hopeless comparison outlasts the script.
pub fn start_server(port: net.Port, work_limit: Int = 1_000_000_000_000) -> exec.Child {
  program = Env.get("PROGRAM") else panic("PROGRAM isn't set")
  flags = ["--listen", "127.0.0.1:{port}", "--work-limit", "{work_limit}"]
  :started(server) = exec.start(exec.any_program(program, flags), exec.Start {
    output: :pipe,
    error: :inherit,
  }) else panic("the server didn't start")

  if Exec.stream(server, :output)?.next() is none { panic("the server didn't start") }
  server
}

pub fn stop_server(take server: exec.Child) {
  if exec.stop(server, :term, 10s) is not :exited(0) { panic("the server didn't stop cleanly") }
}

// It owns its socket, and so stays connected until it's dropped. For one block, use `with_client`.
pub type Client { socket: net.Conn, pub connection: listener.Connection }

pub fn Client.new(port: net.Port) -> Client {
  socket = net.connect("127.0.0.1", port)
  connection = listener.wrap_outgoing(socket.id(), 30s)
  Client { socket, connection }
}

pub fn with_client<R, E>(port: net.Port, use: fn(edit listener.Connection) -> R fails E) -> R {
  var client = Client(port)
  use(edit client.connection)
}

pub fn ask(edit client: listener.Connection, request: Str, reply: Str) {
  client.send("{request}\n")
  expect_line(edit client, reply)
}

pub fn read_line(edit client: listener.Connection) -> Text {
  client.read_line(32 << 10).utf8_lossy()
}

pub fn expect_line(edit client: listener.Connection, expected: Str) {
  line = read_line(edit client)
  if line != expected { panic("expected {expected}, but got {line}") }
}

// A timing can go wrong on a busy machine, so it has to pass only one of its attempts.
pub fn expect_timing<E>(rule: Str, attempts: Size = 10, passes: fn(Int) -> Bool fails E) {
  for attempt in 0..attempts {
    if passes(attempt) { return }
  }

  Log.line("expected that {rule}")
  panic("a timing failed every attempt")
}

pub fn add_ethanols(port: net.Port, count: Size) {
  requests = List.filled_by(count, i => "ADD C,C,O/0-1,1-2 ethanol {i}\n")
  with_client(port, client => {
    for batch in requests.chunks(1_000) {
      client.send(batch.join(""))
      for _ in batch { expect_line(edit client, "OK") }
    }
  })
}

pub fn add_grids(port: net.Port, count: Size) {
  with_client(port, client => {
    for i in 0..count { ask(edit client, "ADD {carbon_grid(20)} grid {i}", "OK") }
  })
}
