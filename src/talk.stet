// Handles one connection: it reads each request, carries it out and sends the reply.
import error
import net
import server/listener
import server/rules
import ./collection { database }
import ./molecule
import ./notation
import ./protocol

pub const options: listener.Options = listener.Options {
  idle_timeout: 1h,  // A chemist may study a screenful for a long time.
  request_read_timeout: 30s,
  shutdown_timeout: 4s,
}

pub fn handle_connection(edit connection: listener.Connection) {
  loop {
    connection.mark_idle()
    line = connection.read_line(protocol.max_line_size)
    reply = respond(line) catch e {
      match e {
        protocol.NotACommand(_) => return connection.send("ERR unknown_command\n")
        protocol.BadArgument(reason) => "ERR {reason.name}"
        notation.Typo(reason) => "ERR {reason.name}"
        molecule.Flaw(reason) => "ERR {reason.name}"
        collection.Refusal(reason) => "ERR {reason.name}"
        error.Error(failure) => {
          Log.line("can't save a change: {failure}")
          if failure.had_no_effect() { "ERR not_saved" } else { "ERR maybe_saved" }
        }
      }
    }

    connection.send("{reply}\n")
  }
}

fn respond(line: [u8]) -> Text {
  match protocol.parse(line) {
    :add(name, compound) => {
      database.change(rules.no_caller(), (state, _) => state.add(name, compound))
      "OK"
    }
    :remove(name) => {
      database.change(rules.no_caller(), (state, _) => state.remove(name))
      "OK"
    }
    :get(name) => "OK {notation.write(database.state().get(name).value)}"
  }
}

pub fn send_goodbye(socket: net.Conn, reason: listener.EndReason) {
  word = match reason {
    :full => "busy"
    :idle => "idle"
    :draining => "shutdown"
    :too_long => "line_too_long"
    :stopped(_) | :closed | :aborted => return
  }

  _ = Net.write(socket, "BYE {word}\n")
}
