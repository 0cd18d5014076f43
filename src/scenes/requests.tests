// What a request may hold, why one is refused, and when its connection is closed.
import server/scenarios { send_sigterm, wait, write_bytes }
import ./helpers { add, search, send, with_server }

with scenarios

test "a bad request is told why, and the connection stays open" {
  with_server(() => {
    for (request, reason) in [
      ("ADD", "missing_argument"),
      ("ADD C", "missing_argument"),
      ("ADD C ", "bad_name"),
      ("ADD C  padded", "bad_name"),
      ("ADD C two\rlines", "bad_name"),
      ("ADD Q quinine", "unknown_element"),
      ("ADD C,C/0-2 ethane", "no_such_atom"),
      ("SEARCH s 5", "missing_argument"),
      ("SEARCH é 5 C", "bad_tag"),
      ("SEARCH s -1 C", "bad_credit"),
      ("SEARCH s 1000001 C", "bad_credit"),
      ("SEARCH s 5 C,C/0-0", "self_bond"),
      ("RESUME", "missing_argument"),
      ("RESUME s 5 C ", "bad_name"),
      ("RESUME é 5 C methane", "bad_tag"),
      ("RESUME s 5 C,C/0-0 methane", "self_bond"),
      ("MORE s 5", "no_such_search"),
      ("CANCEL s", "no_such_search"),
    ] {
      expect send("a", "{request}\n") == "ERR {reason}\n"
    }

    expect send("a", "ADD C {"n".repeat(1_001)}\n") == "ERR bad_name\n"
    expect send("a", "ADD C β-carbon\r\n") == "OK\n"
  })
}

test "a request with several faults is told of one" {
  with_server(() => {
    add("N", "amine")
    for (request, reason) in [
      ("ADD Xx  padded", "bad_name"),
      ("ADD Xx amine", "unknown_element"),
      ("SEARCH é many Xx", "bad_tag"),
      ("SEARCH s many Xx", "bad_credit"),
      ("RESUME s 9 Xx  padded", "unknown_element"),
      ("RESUME s 9 Xx nobody", "unknown_element"),
    ] {
      expect send("a", "{request}\n") == "ERR {reason}\n"
    }
  })
}

test "names are ordered and compared by their bytes" {
  with_server(() => {
    for name in ["β-amine", "amine 9", "amine 10", "Zamine", "amine"] { add("N", name) }
    expect search("N")
      == ["Zamine", "amine", "amine 10", "amine 9", "β-amine"].map(name => "HIT s 0 {name}")
    expect send("a", "GET zamine\n") == "ERR no_such_compound\n"

    add("O", "caf\u{e9}ine")
    add("S", "cafe\u{301}ine")
    expect send("a", "GET caf\u{e9}ine\nGET cafe\u{301}ine\n") == "OK O\nOK S\n"
  })
}

test "a name has up to 1,000 bytes, with no tab, and no space at its end" {
  with_server(() => {
    longest = "β".repeat(500)
    add("C", longest)
    expect send("a", "ADD C {longest}x\nADD C a\tb\nADD C a \n") == "ERR bad_name\n".repeat(3)
  })
}

test "a tag has up to 64 characters, and a refused grant leaves its search open" {
  with_server(() => {
    add("S", "cafe\u{301}ine")
    tag = "t".repeat(64)
    expect send("a", "SEARCH {tag}t 0 S\n") == "ERR bad_tag\n"
    expect send("a", "SEARCH {tag} 0 S\n") == "OK\n"
    expect send("a", "MORE {tag} 1000001\n") == "ERR bad_credit\n"
    expect send("a", "MORE {tag}\n") == "ERR missing_argument\n"
    expect send("a", "MORE {tag} 1000000\n") == "OK\nHIT {tag} 0 cafe\u{301}ine\nDONE {tag} 1 0\n"
  })
}

fn wildcards(count: Size) -> Text { List.filled(count, "*").join(",") }

test "the limits on a graph hold with marks too" {
  with_server(() => {
    add("N", "amine")
    spokes = List.filled_by(17, i => "0~{i + 1}")
    expect search("{wildcards(17)}/{spokes[..16].join(",")}").is_empty()
    expect send("a", "SEARCH s 9 {wildcards(18)}/{spokes.join(",")}\n") == "ERR crowded_atom\n"
    expect send("a", "SEARCH s 9 {wildcards(1_001)}\n") == "ERR too_large\n"
  })
}

test "a line that isn't a command closes the connection, and the lines after it aren't run" {
  with_server(() => {
    reply = write_bytes("stranger", "HELLO\nADD C methane\n", 1s)
    expect reply.bytes() == "ERR unknown_command\n" and reply.is_closed()
    expect send("a", "ADD C methane\n") == "OK\n"
  })
}

test "HTTP, an empty line, lower case or Latin-1 closes the connection too" {
  with_server(() => {
    add("N", "amine")
    first_lines: List<(List<u8>, Text)> = [
      ("GET x HTTP/1.1", ""),
      ([], "ERR unknown_command\n"),
      ("get amine", "ERR unknown_command\n"),
      (concat(["ADD C caf", [0xE9], "ine"]), "ERR unknown_command\n"),
    ]
    for i, (line, expected) in first_lines {
      reply = write_bytes("stranger {i}", concat([line, "\nREMOVE amine\n"]), 1s)
      expect reply.bytes() == expected.bytes and reply.is_closed()
    }

    expect send("a", "GET amine\n") == "OK N\n"
  })
}

test "the server says why it ends a connection" {
  with_server(() => {
    expect send("long", "ADD {"C,".repeat(20_000)}") == "BYE line_too_long\n"

    expect send("longest", "GET {"n".repeat((32 << 10) - 4)}\r") == ""
    expect send("longest", "\n") == "ERR bad_name\n"
    expect send("longest", "GET {"n".repeat((32 << 10) - 3)}\n") == "BYE line_too_long\n"

    expect send("quiet", "ADD C methane\n") == "OK\n"
    wait(61m)
    expect send("quiet", "") == "BYE idle\n"

    expect send("last", "ADD O water\n") == "OK\n"
    send_sigterm()
    expect send("last", "") == "BYE shutdown\n"
  })
}
