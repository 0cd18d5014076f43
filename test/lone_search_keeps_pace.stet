// Checks that one search of 100,000 compounds keeps its pace on the built server, beside
// connections that have many searches, and during an import on its own connection.
import net
import tasks
import server/listener
import ./driver { Client, ask, expect_line, expect_timing, read_line, with_client }
import ./graphs { carbon_ring }

// Each timing takes seconds, so it gets fewer than usual.
const attempts = 5

fn main() {
  port = driver.server_port()
  server = driver.start_server(port, work_limit: 1_000_000)
  driver.add_ethanols(port, 100_000)
  for searches in [[1, 16], [16, 1], [1, 4], [1, 1]] {
    expect_timing("two connections get equal shares", attempts, _ => {
      finish_equally_often(port, searches)
    })
  }

  expect_timing("a search keeps its pace during an import", attempts, attempt => {
    keeps_pace_during_import(port, attempt)
  })

  driver.add_grids(port, 60)
  expect_timing("a stubborn search is as fast however many the others have", attempts, _ => {
    is_as_fast_beside_many_searches(port)
  })

  driver.stop_server(server)
}

// Two clients connect in order, and keep these numbers of searches going for five seconds.
fn finish_equally_often(port: net.Port, searches: [Int; 2]) -> Bool {
  start = Clock.monotonic() + 100ms
  finishes = tasks.map_index(2, f: i => {
    _ = tasks.sleep(i * 50ms)
    with_client(port, client => {
      _ = tasks.sleep(start - Clock.monotonic())
      repeat_searches(edit client, searches[i], until: start + 5s)
    })
  })

  // A connection's searches end together. Counting up to such a moment leaves out no work that's
  // nearly done, which on a slow machine would be more than the margin.
  busier = if searches[0] > searches[1] { 0 } else { 1 }
  whole_batches = finishes[busier].size / searches[busier]
  end = finishes[busier].get(whole_batches * searches[busier] - 1) else return false
  counts = finishes.map(times => times.count(time => time <= end))
  Log.line("connections with {searches} searches finished {counts}")
  is_within_15_percent(counts[0], counts[1])
}

// Sends each search again at its DONE, and returns when those came.
fn repeat_searches(
  edit client: listener.Connection,
  count: Int,
  until: MonotonicTime,
) -> List<MonotonicTime> {
  for i in 0..count { client.send("SEARCH t{i} 20 N\n") }
  var finishes = List<MonotonicTime>()
  while Clock.monotonic() < until {
    line = read_line(edit client)
    if line == "OK" { continue }
    ["DONE", tag, "0", "0"] = line.words().list() else panic("expected DONE, but got {line}")
    finishes.push(Clock.monotonic())
    client.send("SEARCH {tag} 20 N\n")
  }

  finishes
}

fn keeps_pace_during_import(port: net.Port, attempt: Int) -> Bool {
  additions = List.filled_by(30_000, i => "ADD O water {30_000 * attempt + i}\n")
  alone = with_client(port, client => time_search_before(edit client, []))
  during = with_client(port, client => time_search_before(edit client, additions))
  Log.line("a search took {alone} alone, and {during} during an import")
  during <= 3 * alone
}

// Returns how long DONE took to come. Each request has to get OK.
fn time_search_before(edit client: listener.Connection, requests: [Text]) -> Duration {
  socket = client.socket
  lines = "SEARCH s 20 C!,C!/0-1\n{requests.join("")}"
  began = Clock.monotonic()
  var done: MonotonicTime? = none
  _ = tasks.all(
    () => {
      for _ in 0..requests.size + 2 {
        match read_line(edit client) {
          "DONE s 0 0" if done is none => done = Clock.monotonic()
          "OK" => {}
          else => panic("a request didn't get OK")
        }
      }
    },
    () => Net.write(socket, lines),
  )

  (done else panic("the search didn't end")) - began
}

fn is_as_fast_beside_many_searches(port: net.Port) -> Bool {
  beside_few = time_beside_neighbors(port, searches_each: 1)
  beside_many = time_beside_neighbors(port, searches_each: 16)
  Log.line("a stubborn search took {beside_few} beside 4 others, and {beside_many} beside 64")
  is_within_15_percent(beside_few.micros(), beside_many.micros())
}

fn time_beside_neighbors(port: net.Port, searches_each: Size) -> Duration {
  // They stay connected, and so keep searching, until this returns.
  var neighbors = List.filled_by(4, _ => Client(port))
  for edit neighbor in neighbors {
    for i in 0..searches_each {
      ask(edit neighbor.connection, "SEARCH t{i} 1000 {carbon_ring(101)}", "OK")
    }
  }

  with_client(port, client => time_stubborn_search(edit client))
}

fn time_stubborn_search(edit client: listener.Connection) -> Duration {
  began = Clock.monotonic()
  ask(edit client, "SEARCH s 1000 {carbon_ring(101)}", "OK")
  for name in List.filled_by(60, i => "grid {i}").sorted() {
    expect_line(edit client, "UNCHECKED s {name}")
  }

  expect_line(edit client, "DONE s 0 60")
  Clock.monotonic() - began
}

fn is_within_15_percent(one: Int, other: Int) -> Bool {
  100 * max(one, other) <= 115 * min(one, other)
}
