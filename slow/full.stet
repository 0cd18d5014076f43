// Fills the built server's collection to its limit, which takes too long for the gate. README.md
// says how to run it.
import tasks
import /test/driver { ask, expect_line, with_client }

const loaders = 500
const compounds_per_loader = 2_000

fn main() {
  port = driver.server_port()
  server = driver.start_server(port)
  tasks.each_index(loaders, f: loader => with_client(port, client => {
    for i in 0..compounds_per_loader { ask(edit client, "ADD C {loader} {i}", "OK") }
  }))

  with_client(port, client => {
    ask(edit client, "ADD O water", "ERR collection_full")
    ask(edit client, "REMOVE 0 0", "OK")
    ask(edit client, "ADD O water", "OK")
  })

  driver.stop_server(server)
  restarted = driver.start_server(port)
  with_client(port, client => {
    ask(edit client, "ADD N ammonia", "ERR collection_full")
    ask(edit client, "SEARCH s 9 O", "OK")
    for line in ["HIT s 0 water", "DONE s 1 0"] { expect_line(edit client, line) }

    ask(edit client, "RESUME s 9 C 99 998", "OK")
    for line in ["HIT s 0 99 999", "DONE s 1 0"] { expect_line(edit client, line) }
  })

  driver.stop_server(restarted)
}
