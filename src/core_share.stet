// Shares the core equally among the connections that are searching. Just yielding doesn't, since
// each runs for a different time before it yields, and the runtime may resume them in any order. So
// a connection that has used a slice of time waits in line until the others have had as much.
// pacer.stet says how this fits with the other ways that time is shared.
import tasks

// The listener's reads yield after a millisecond, outside the line, so this has to be less.
const slice = 400us

// A connection may make up this much time that it missed, as it does between a DONE and its next
// SEARCH. If it has missed more, it was idle, and it starts level with the others.
const longest_absence = 5ms

// One connection's use of the core.
pub type CoreShare {
  // Whether it had searching left to do when it was last charged.
  pub readonly was_searching: Bool = false,
  used: Duration = 0s,   // Since it last waited in line.
  level: Duration = 0s,  // Where it stood in the line then.
}

pub fn CoreShare.new() -> CoreShare { CoreShare {} }

// Counts some time on the core. `is_searching` says whether the connection has searching left to
// do.
pub fn CoreShare.charge(edit self, time: Duration, is_searching: Bool) {
  if @was_searching or is_searching { @used += time }
  @was_searching = is_searching
}

// Lets the others go first if this connection has used its slice. Returns how long it waited.
pub fn CoreShare.wait_in_line(edit self) -> Duration {
  // A connection that has only requests stays out of the line, so that searches don't hold them up.
  if not @was_searching or @used < slice { return 0s }

  began = Clock.monotonic()
  place = Core.join(@level, @used)
  @level = place.level
  @used = 0s

  // Even the first in line lets new clients and requests in. If this task was canceled, its next
  // read fails.
  _ = tasks.sleep(0s)
  _ = called.derive(place.id).wait_until(forever, () => Core.is_first(place.id))
  Clock.monotonic() - began
}

const called = tasks.Notify.new()

shared port Core = Line { join, is_first, leave }

default Core = Line {}

// A connection is in line only while it waits for the core. So one that has been stopped, or is
// waiting for its client or the disk, holds nobody up.
unique type Place { id: Int, level: Duration } cleanup Core.leave(id)

// A level is an amount of time on the core, and the waiter with the lowest goes first. The line's
// own is what a connection would have had by now, if it had always wanted the core.
type Line { level: Duration = 0s, waiters: List<Waiter> = [], last_id: Int = 0 }

data Waiter { id: Int, level: Duration }

fn Line.join(edit self, last_level: Duration, used: Duration) -> Place {
  level = used + if @level - last_level <= longest_absence { last_level } else { @level }
  @last_id += 1
  @waiters.push(Waiter { id: @last_id, level })
  Place { id: @last_id, level }
}

fn Line.first(self) -> Waiter? { @waiters.min_by(waiter => waiter.level) }

fn Line.is_first(self, id: Int) -> Bool { @first()?.id == id }

fn Line.leave(edit self, id: Int) {
  if @first() is some(first) { @level = max(@level, first.level) }
  @waiters.retain(waiter => waiter.id != id)
  if @first() is some(next) { called.derive(next.id).wake_all() }
}
