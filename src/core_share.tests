// Work takes no time in a test, so each of these connections just says what its work cost.
import sim

shared port Usage = Ledger { add, total, of }

type Ledger { times: Map<Int, Duration> = Map() }

fn Ledger.add(edit self, connection: Int, time: Duration) {
  @times[connection] = @of(connection) + time
}

fn Ledger.of(self, connection: Int) -> Duration { @times.get(connection) else 0s }

fn Ledger.total(self) -> Duration { @times.values().sum(time => time.micros()) * 1us }

with Usage = Ledger {}

fn CoreShare.spend(edit self, time: Duration, is_searching: Bool) {
  @charge(time, is_searching)
  _ = @wait_in_line()
}

fn work(connection: Int, lap: Duration, until_total: Duration) {
  var share = CoreShare()
  while Usage.total() < until_total {
    Usage.add(connection, lap)
    share.spend(lap, is_searching: true)
  }
}

type Micros = Int where 50 <= it <= 3_000
type Laps = List<Micros> where 2 <= it.size <= 5

test "busy connections get equal time, however long each runs at once" (laps: Laps) {
  sim.set_max_delay(0s)
  tasks.each_index(laps.size, f: i => work(i, laps[i] * 1us, until_total: 100ms))

  for one, lap in laps {
    for other in 0..laps.size { expect Usage.of(one) - Usage.of(other) < slice + lap * 1us }
  }
}

test "a connection makes up a moment that it missed, but isn't owed a long time" {
  (missed, owed) = each((4ms, 22ms), (100ms, 20ms))
  sim.set_max_delay(0s)
  tasks.each_index(2, f: connection => {
    while connection == 1 and Usage.total() < missed and tasks.sleep(0s) is :woke {}
    work(connection, 1ms, until_total: missed + 40ms)
  })

  expect Usage.of(1) == owed
}

test "a connection with no searching left doesn't wait for the others" {
  sim.set_max_delay(0s)
  _ = tasks.all(
    () => {
      var share = CoreShare()
      share.spend(1ms, is_searching: true)
      others_had = Usage.total()
      for _ in 0..10 { share.spend(1ms, is_searching: false) }
      expect Usage.total() == others_had < 100ms
    },
    () => work(0, 1ms, until_total: 100ms),
  )
}

test "a connection that's stopped while it waits in line holds nobody up" {
  sim.allow_panics(1)
  _ = tasks.isolated(
    () => tasks.all(
      () => panic("stopped"),
      () => {
        var share = CoreShare()
        share.spend(1ms, is_searching: true)
      },
    )
  ) catch tasks.StopReport(_) {}

  expect tasks.within(1s, () => work(0, 2ms, until_total: 10ms)) is :whole(_)
}
