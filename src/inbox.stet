// Reads a connection's requests one at a time, without holding up its searches.
import tasks
import server/listener
import ./protocol

// How long a request may take to arrive.
pub const request_timeout = 30s

// Nothing wakes this. A busy connection only looks for a request, and doesn't wait for one.
const no_wakeup = tasks.Notify.new()

pub type Inbox {
  request: List<u8>? = none,  // This has been read, and waits to be answered.
  // The listener times a request only while it waits for one. So a request that begins to arrive
  // while the searches work is given this deadline.
  deadline: MonotonicTime? = none,
}

pub fn Inbox.new() -> Inbox { Inbox {} }

pub fn Inbox.has_request(self) -> Bool { @request is not none }

pub fn Inbox.take_request(edit self) -> List<u8>? { @request.take() }

// Reads the next request, unless it already has one. It waits for one only if the searches have
// nothing to do.
pub fn Inbox.receive(edit self, edit connection: listener.Connection, is_searching: Bool) {
  if @has_request() { return }

  connection.mark_idle()
  @request = @read_by_deadline(edit connection, is_searching)
  if @has_request() { @deadline = none }
}

fn Inbox.read_by_deadline(
  edit self,
  edit connection: listener.Connection,
  is_searching: Bool,
) -> List<u8>? {
  if not is_searching and @deadline is none { return connection.read_line(protocol.max_line_size) }
  if look_for_line(edit connection) is some(line) { return line }
  if connection.buffered_size() == 0 { return none }

  // Part of a request has arrived.
  now = Clock.monotonic()
  due = @deadline else now + request_timeout
  @deadline = due
  if now >= due { fail listener.EndReason.idle }
  if is_searching { return none }
  tasks.limit_waits(due - now, () => connection.read_line(protocol.max_line_size))
}

fn look_for_line(edit connection: listener.Connection) -> List<u8>? {
  // `read_line_or` would yield between the lines of a burst, and so give away this connection's
  // share.
  if connection.buffered().has('\n') { return connection.read_line(protocol.max_line_size) }

  // A client that's waiting for results isn't idle, however long it has been silent.
  idle_timeout = replace(edit connection.idle_timeout, forever)
  line = connection.read_line_or(protocol.max_line_size, no_wakeup, () => true)
  connection.idle_timeout = idle_timeout
  line
}
