// Handles one connection. It answers each request, and between requests it advances the
// connection's searches and sends what they find.
import error
import net
import tasks
import server/listener
import server/rules
import ./collection { database }
import ./molecule
import ./notation
import ./protocol
import ./query { Query, WorkLimit }
import ./session { SearchRefusal, Session }
import ./transcript { Notice }

// The searches run until either of these is used up. Then their findings are sent, and the next
// request is read. The time matters for huge graphs, whose turns are slow.
const turns_per_batch = 64
const time_per_batch = 2ms

// How long a request may take to arrive.
const request_timeout = 30s

// Nothing wakes this. A busy connection only looks for a request, and doesn't wait for one.
const no_wakeup = tasks.Notify.new()

pub fn listener_options(idle_timeout: Duration) -> listener.Options {
  listener.Options { idle_timeout, request_read_timeout: request_timeout, shutdown_timeout: 4s }
}

pub fn handle_connection(edit connection: listener.Connection, work_limit: WorkLimit) {
  var session = Session()
  var request_deadline: MonotonicTime? = none
  loop {
    connection.mark_idle()
    if next_request(edit connection, session, edit request_deadline) is some(line) {
      request_deadline = none
      reply = reply_to(line, edit session, work_limit) catch protocol.NotACommand(_) {
        return connection.send("ERR unknown_command\n")
      }

      connection.send("{reply}\n")
    }

    if session.has_work() { advance_searches(edit connection, edit session) }
  }
}

// Waits for a request only if the searches have nothing to do. The listener times a request only
// while it waits for one, so a request that begins to arrive while they work is given `deadline`.
fn next_request(
  edit connection: listener.Connection,
  session: Session,
  edit deadline: MonotonicTime?,
) -> List<u8>? {
  if not session.has_work() and deadline is none {
    return connection.read_line(protocol.max_line_size)
  }

  if look_for_line(edit connection) is some(line) { return line }
  if connection.buffered_size() == 0 { return none }

  now = Clock.monotonic()
  due = deadline else now + request_timeout
  deadline = due
  if now >= due { fail listener.EndReason.idle }
  if session.has_work() { return none }
  tasks.limit_waits(due - now, () => connection.read_line(protocol.max_line_size))
}

fn look_for_line(edit connection: listener.Connection) -> List<u8>? {
  // A client that's waiting for results isn't idle, however long it has been silent.
  idle_timeout = replace(edit connection.idle_timeout, forever)
  line = connection.read_line_or(protocol.max_line_size, no_wakeup, () => true)
  connection.idle_timeout = idle_timeout
  line
}

fn advance_searches(edit connection: listener.Connection, edit session: Session) {
  connection.send(protocol.write(run_batch(edit session)))
}

fn run_batch(edit session: Session) -> List<Notice> {
  deadline = Clock.monotonic() + time_per_batch
  var notices = List<Notice>()
  for _ in 0..turns_per_batch {
    notices.append(session.take_turns())
    if not tasks.yield_now() or not session.has_work() or Clock.monotonic() >= deadline { break }
  }

  notices
}

fn reply_to(line: [u8], edit session: Session, work_limit: WorkLimit) -> Text {
  run(protocol.parse(line), edit session, work_limit) catch e {
    match e {
      protocol.NotACommand(failure) => fail failure
      protocol.BadArgument(reason) => "ERR {reason.name}"
      notation.Typo(reason) => "ERR {reason.name}"
      molecule.Flaw(reason) => "ERR {reason.name}"
      collection.Refusal(reason) => "ERR {reason.name}"
      SearchRefusal(reason) => "ERR {reason.name}"
      error.Error(failure) => {
        Log.line("can't save a change: {failure}")
        if failure.had_no_effect() { "ERR not_saved" } else { "ERR maybe_saved" }
      }
    }
  }
}

fn run(request: protocol.Request, edit session: Session, work_limit: WorkLimit) -> Text {
  match request {
    :get(name) => return "OK {notation.write(database.state().get(name).value)}"
    :add(name, compound) =>
      database.change(rules.no_caller(), (state, _) => state.add(name, compound))
    :remove(name) => database.change(rules.no_caller(), (state, _) => state.remove(name))
    :search(tag, credit, fragment) =>
      session.open(tag, Query(database.state(), fragment, work_limit), credit)
    :more(tag, credit) => session.grant(tag, credit)
    :cancel(tag) => session.cancel(tag)
  }

  "OK"
}

pub fn send_goodbye(socket: net.Conn, reason: listener.EndReason) {
  word = match reason {
    :full => "busy"
    :idle => "idle"
    :draining => "shutdown"
    :too_long => "line_too_long"
    :stopped(_) | :closed | :aborted => return
  }

  _ = Net.write(socket, "BYE {word}\n")
}
