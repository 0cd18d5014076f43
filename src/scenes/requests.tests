// Requests that are refused, and connections that are closed.
import server/scenarios { send_sigterm, wait, write_bytes }
import ./helpers { send, with_server }

with scenarios

test "a bad request is told why, and the connection stays open" {
  with_server(() => {
    for (request, reason) in [
      ("ADD", "missing_argument"),
      ("ADD C", "missing_argument"),
      ("ADD C ", "bad_name"),
      ("ADD C  padded", "bad_name"),
      ("ADD C two\rlines", "bad_name"),
      ("ADD Q quinine", "unknown_element"),
      ("ADD C,C/0-2 ethane", "no_such_atom"),
      ("SEARCH s 5", "missing_argument"),
      ("SEARCH é 5 C", "bad_tag"),
      ("SEARCH s -1 C", "bad_credit"),
      ("SEARCH s 1000001 C", "bad_credit"),
      ("SEARCH s 5 C,C/0-0", "self_bond"),
      ("RESUME", "missing_argument"),
      ("RESUME s 5 C ", "bad_name"),
      ("RESUME é 5 C methane", "bad_tag"),
      ("RESUME s 5 C,C/0-0 methane", "self_bond"),
      ("MORE s 5", "no_such_search"),
      ("CANCEL s", "no_such_search"),
    ] {
      expect send("a", "{request}\n") == "ERR {reason}\n"
    }

    expect send("a", "ADD C {"n".repeat(1_001)}\n") == "ERR bad_name\n"
    expect send("a", "ADD C β-carbon\r\n") == "OK\n"
  })
}

test "a line that isn't a command closes the connection, and the lines after it aren't run" {
  with_server(() => {
    reply = write_bytes("stranger", "HELLO\nADD C methane\n", 1s)
    expect reply.bytes() == "ERR unknown_command\n" and reply.is_closed()
    expect send("a", "ADD C methane\n") == "OK\n"
  })
}

test "the server says why it ends a connection" {
  with_server(() => {
    expect send("long", "ADD {"C,".repeat(20_000)}") == "BYE line_too_long\n"

    expect send("longest", "GET {"n".repeat((32 << 10) - 4)}\r") == ""
    expect send("longest", "\n") == "ERR bad_name\n"
    expect send("longest", "GET {"n".repeat((32 << 10) - 3)}\n") == "BYE line_too_long\n"

    expect send("quiet", "ADD C methane\n") == "OK\n"
    wait(61m)
    expect send("quiet", "") == "BYE idle\n"

    expect send("last", "ADD O water\n") == "OK\n"
    send_sigterm()
    expect send("last", "") == "BYE shutdown\n"
  })
}
