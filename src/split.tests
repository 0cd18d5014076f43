type Micros = Int where 20 <= it <= 5_000
type Wait = Int where 0 <= it <= 50_000

fn cost(on_core: Int, waiting: Int = 0) -> Cost {
  Cost { on_core: on_core * 1us, elapsed: (on_core + waiting) * 1us }
}

// Runs the searches until a waiting request may go, and returns how long that took.
fn Split.wait_for_turn(edit self, round: Cost) -> Duration {
  var time = 0s
  while not @is_request_next() {
    @count_round(round, is_request_waiting: true)
    time += round.elapsed
  }

  time
}

// A tie after a request goes to the searches, which puts them a whole round ahead.
test "searches and requests get the same time, to within a round" (
  requests: List<(Micros, Wait)>,
  round_time: Micros,
) {
  round = cost(round_time)
  var split = Split(), searching = 0s, answering = 0s
  for (on_core, saving) in requests {
    request = cost(on_core, saving)
    split.count_request(request)
    answering += request.elapsed
    searching += split.wait_for_turn(round)
    expect answering <= searching <= answering + round.elapsed
  }
}

test "they get the same time on the core, however long a round waits for other connections" (
  requests: List<Micros>,
  round_time: Micros,
  in_line: Wait,
) {
  round = cost(round_time, in_line)
  var split = Split(), rounds = 0, answering = 0
  for time in requests {
    split.count_request(cost(time))
    answering += time
    rounds += split.wait_for_turn(round) / round.elapsed
    expect answering <= rounds * round_time <= answering + round_time
  }
}

test "after a slow save, a request waits for the searches unless there has been a quiet spell" {
  (quiet_rounds, delay) = each((0, 2s), (1, 1_999ms), (100, 0s))
  var split = Split()
  split.count_request(cost(0, waiting: 2_000_000))
  for _ in 0..quiet_rounds { split.count_round(cost(1_000), is_request_waiting: false) }
  expect split.wait_for_turn(cost(1_000)) == delay
}

test "requests don't save up the time in which there were none" {
  var split = Split()
  for _ in 0..each(1, 50, 1_000) { split.count_round(cost(1_000), is_request_waiting: false) }
  expect split.is_request_next()
  split.count_request(cost(10_000))
  expect split.wait_for_turn(cost(1_000)) == 9ms
}
