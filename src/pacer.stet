// Decides whether a connection answers a request or searches next, and counts the time that each
// takes.
//
// The server's one core is shared at three levels. Each divides what the one above it hands out.
// 1. `CoreShare` divides the core equally among the connections that are searching.
// 2. `Split` divides one connection's time evenly between its requests and its searches.
// 3. `take_share`, in session.stet, gives each of those searches equal work in every round.
//
// A `Pacer` keeps the first two for one connection, and they go by the clock. They act only between
// one request or round and the next, so a round has to be short. The third goes by a count of
// steps.
import runtime
import server/listener
import ./core_share { CoreShare }
import ./split { Cost, Split }

pub type Pacer {
  core: CoreShare = CoreShare(),
  split: Split = Split(),
  last_reading: Duration,  // The connection's time on the core, up to its last request or round.
}

pub fn Pacer.new() -> Pacer { Pacer { last_reading: time_on_core() } }

// Whether a request that's waiting goes before the searches' next round.
pub fn Pacer.may_answer(self, is_searching: Bool) -> Bool {
  // A shutdown ends the searches anyway, and has little time for the requests that have arrived.
  not is_searching or @split.is_request_next() or listener.is_draining()
}

// Counts a request, and then waits while other connections are owed the core. `held_up` is how long
// it kept the searches waiting, and `is_searching` says whether they have work left.
pub fn Pacer.yield_after_request(edit self, held_up: Duration, is_searching: Bool) {
  on_core = @measure_work()
  if @core.was_searching {
    @split.count_request(Cost { on_core, elapsed: max(held_up, on_core) })
  } else {
    // No search was waiting behind this request, so neither side is owed anything.
    @split = Split()
  }

  @core.charge(on_core, is_searching)
  _ = @core.wait_in_line()
}

// Counts a round of the searches, and then waits while other connections are owed the core.
pub fn Pacer.yield_after_round(edit self, is_request_waiting: Bool, is_searching: Bool) {
  on_core = @measure_work()
  @core.charge(on_core, is_searching)
  in_line = @core.wait_in_line()
  @split.count_round(Cost { on_core, elapsed: on_core + in_line }, is_request_waiting)
}

// Returns the connection's time on the core since the last call.
fn Pacer.measure_work(edit self) -> Duration {
  earlier = replace(edit @last_reading, time_on_core())
  @last_reading - earlier
}

// This leaves out all of the connection's waits. A simulation has no reading, and work takes no
// time there.
fn time_on_core() -> Duration { (runtime.read(:cpu_micros) else 0) * 1us }
