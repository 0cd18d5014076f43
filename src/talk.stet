// Handles one connection. It answers each request, and between requests it advances the
// connection's searches and sends what they find.
import error
import net
import server/listener
import server/rules
import server/saved_state
import ./collection { Collection, database }
import ./inbox { Inbox, request_timeout }
import ./molecule
import ./notation
import ./pacer { Pacer }
import ./protocol { NotACommand }
import ./query { Query, WorkLimit }
import ./session { SearchRefusal, Session }

pub fn listener_options(idle_timeout: Duration) -> listener.Options {
  listener.Options {
    idle_timeout,
    request_read_timeout: request_timeout,
    shutdown_timeout: 4s,
    queues_new_callers: false,  // Searches can keep the core busy for hours, and they share it.
  }
}

pub fn handle_connection(edit connection: listener.Connection, work_limit: WorkLimit) {
  // The session changes only in `answer` and `advance_searches`, and each sends what it did before
  // the other can run.
  claim never uses Session.open except [reply_to]
  claim never uses Session.grant except [reply_to]
  claim never uses Session.cancel except [reply_to]
  claim never uses reply_to except [answer]
  claim never uses Session.take_turns except [advance_searches]
  claim never uses listener.Connection.send except [answer, advance_searches]
  claim before answer(_, _, _, limit) { limit == work_limit }

  var session = Session(), inbox = Inbox(), pacer = Pacer()
  loop {
    is_searching = session.has_work()
    inbox.receive(edit connection, is_searching)
    if pacer.may_answer(is_searching) and inbox.take_request() is some(line) {
      held_up = answer(edit connection, line, edit session, work_limit) catch NotACommand(_) {
        return
      }

      pacer.yield_after_request(held_up, is_searching: session.has_work())
    } else if is_searching {
      advance_searches(edit connection, edit session)
      pacer.yield_after_round(inbox.has_request(), is_searching: session.has_work())
    }
  }
}

// Runs one round, and sends what it found.
fn advance_searches(edit connection: listener.Connection, edit session: Session) {
  claim Session.take_turns.calls.size == 1 and listener.Connection.send.calls.size <= 1
  claim if succeeds { listener.Connection.send returned _ }
  claim before listener.Connection.send(_, bytes) {
    any Session.take_turns(_) returned notices { bytes == protocol.write(notices).bytes }
  }

  notices = session.take_turns()
  connection.send(protocol.write(notices))

  // `send` would hold them back until all the requests that have arrived were answered.
  if not notices.is_empty() { connection.flush() }
}

// Returns how long the request held up the searches, which is 0s if they had nothing to do. That
// includes saving, but not waiting for a client that's slow to read.
fn answer(
  edit connection: listener.Connection,
  line: [u8],
  edit session: Session,
  work_limit: WorkLimit,
) -> Duration {
  claim reply_to.calls.size <= 1 and listener.Connection.send.calls.size <= 1
  claim if succeeds { listener.Connection.send returned _ }
  claim before reply_to(asked, _, limit) { asked == line and limit == work_limit }
  claim before listener.Connection.send(_, bytes) {
    reply_to failed _ or any reply_to(_, _, _) returned reply { bytes == reply.bytes + ['\n'] }
  }

  // Reading the clock would slow a flood of quick requests, so it's only read if a search waits.
  began = if session.has_work() { some(Clock.monotonic()) } else { none }
  reply = reply_to(line, edit session, work_limit) catch NotACommand(failure) {
    connection.send("ERR unknown_command\n")
    fail failure
  }

  held_up = if began is some(time) { Clock.monotonic() - time } else { 0s }
  connection.send("{reply}\n")
  held_up
}

fn reply_to(line: [u8], edit session: Session, work_limit: WorkLimit) -> Text {
  // The session follows a request if the reply is OK, and otherwise stays as it was.
  claim if succeeds and result == "OK" {
    any protocol.parse(_) returned request {
      has_followed(request, old session, session, work_limit)
    }
  } else {
    identical(session, old session)
  }

  claim before protocol.parse(parsed) { parsed == line }
  claim if succeeds and result == "OK" { run returned _ }

  run(protocol.parse(line), edit session, work_limit) catch e {
    match e {
      NotACommand(failure) => fail failure
      protocol.BadArgument(reason) => "ERR {reason.name}"
      notation.Typo(reason) => "ERR {reason.name}"
      molecule.Flaw(reason) => "ERR {reason.name}"
      collection.Refusal(reason) => "ERR {reason.name}"
      SearchRefusal(reason) => "ERR {reason.name}"
      error.Error(failure) => {
        Log.line("can't save a change: {failure}")
        if failure.had_no_effect() { "ERR not_saved" } else { "ERR maybe_saved" }
      }
    }
  }
}

fn run(request: protocol.Request, edit session: Session, work_limit: WorkLimit) -> Text {
  claim if succeeds {
    has_followed(request, old session, session, work_limit)
  } else {
    identical(session, old session)
  }

  claim if succeeds and request is not :get(_) { result == "OK" }

  // A change is confirmed only after the store has saved it.
  claim if succeeds and request is :add(_, _) | :remove(_) {
    saved_state.Database.change returned _
  }

  claim if succeeds and request is :add(_, _) { Collection.add returned _ }
  claim if succeeds and request is :remove(_) { Collection.remove returned _ }

  claim before Collection.add(_, added, graph, capacity) {
    request is :add(name, compound)
      and added == name
      and identical(graph, compound)
      and capacity == 1_000_000
  }

  claim before Collection.remove(_, removed) { request is :remove(name) and removed == name }

  // GET shows the compound as it was drawn.
  claim before notation.write(shown) {
    any Collection.get(_, asked) returned compound {
      request is :get(name) and asked == name and shown == compound.drawn
    }
  }

  match request {
    :get(name) => return "OK {notation.write(database.state().get(name).drawing())}"
    :add(name, compound) =>
      database.change(rules.no_caller(), (state, _) => state.add(name, compound))
    :remove(name) => database.change(rules.no_caller(), (state, _) => state.remove(name))
    :search(tag, credit, fragment) =>
      session.open(tag, Query(database.state(), fragment, work_limit), credit)
    :resume(tag, credit, fragment, name) =>
      session.open(tag, Query(database.state(), fragment, work_limit, resumes_after: name), credit)
    :more(tag, credit) => session.grant(tag, credit)
    :cancel(tag) => session.cancel(tag)
  }

  "OK"
}

// Whether the session has recorded just what the request asked of its searches.
spec fn has_followed(
  request: protocol.Request,
  before: Session,
  after: Session,
  work_limit: WorkLimit,
) -> Bool {
  match request {
    :add(_, _) | :remove(_) | :get(_) => identical(after, before)
    :search(tag, credit, fragment) | :resume(tag, credit, fragment, _) => after.events.last()
        is some(:opened(_, query, _))
      and after.is_after(before, [:opened(tag, query, credit)])
      and identical(query.fragment(), fragment)
      and query.work_limit == work_limit
      and query.resumes_after == if request is :resume(_, _, _, name) { some(name) } else { none }
    :more(tag, credit) => after.is_after(before, [:granted(tag, credit)])
    :cancel(tag) => after.is_after(before, [:canceled(tag)])
  }
}

pub fn send_goodbye(socket: net.Conn, reason: listener.EndReason) {
  word = match reason {
    :full => "busy"
    :idle => "idle"
    :draining => "shutdown"
    :too_long => "line_too_long"
    :stopped(_) | :closed | :aborted => return
  }

  _ = Net.write(socket, "BYE {word}\n")
}
