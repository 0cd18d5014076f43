// RESUME picks a search up where it broke off.
import tasks
import server/scenarios { close }
import ./helpers { add, add_four_compounds, restart, send, with_server }
import /test/graphs { carbon_grid, carbon_ring, grid_with_diagonal }

with scenarios

// Starts a server that has these compounds, and the default work limit.
fn with_library(scene: fn()) {
  with_server(flags: [], () => {
    add("C,C,O,O/0-1,1=2,1-3", "acetic acid")
    add("C,C,O,C/0-1,1=2,1-3", "acetone")
    add("C,C,C,C,C,C,C,O/0:1,1:2,2:3,3:4,4:5,5:0,0-6,6=7", "benzaldehyde")
    add("C,C,O/0-1,1-2", "ethanol")
    add("C,O,O/0=1,0-2", "formic acid")
    add("C,C,O,O,C/0-1,1=2,1-3,3-4", "methyl acetate")
    add("S,C,C,C,C/0:1,0:4,1:2,2:3,3:4", "thiophene")
    scene()
  })
}

test "a search is picked up where it broke off, on a new connection" {
  with_library(() => {
    expect send("chemist", "SEARCH a 2 C,O/0=1\n")
      == "OK\nHIT a 1,2 acetic acid\nHIT a 1,2 acetone\n"
    close("chemist")
    expect send("chemist", "RESUME b 2 C,O/0=1 acetone\n")
      == "OK\nHIT b 6,7 benzaldehyde\nHIT b 0,1 formic acid\n"
    expect send("chemist", "MORE b 5\n") == "OK\nHIT b 1,2 methyl acetate\nDONE b 3 0\n"
  })
}

test "a search may resume after its last hit, with marks, or after a compound that's no hit" {
  with_library(() => {
    expect send("chemist", "RESUME c 0 C,O/0=1 methyl acetate\n") == "OK\nDONE c 0 0\n"
    expect send("chemist", "RESUME d 9 O,C,O!/0=1,1-2 acetic acid\n")
      == "OK\nHIT d 1,0,2 formic acid\nDONE d 1 0\n"
    expect send("chemist", "RESUME d 9 C,O/0=1 ethanol\n")
      == "OK\nHIT d 0,1 formic acid\nHIT d 1,2 methyl acetate\nDONE d 2 0\n"
  })
}

test "a search that's resumed after a restart sees the collection as it is then" {
  with_library(() => {
    restart(flags: [])
    expect send("chemist", "ADD C,O/0=1 formaldehyde\nREMOVE methyl acetate\n") == "OK\nOK\n"
    expect send("chemist", "RESUME e 9 C,O/0=1 benzaldehyde\n")
      == "OK\nHIT e 0,1 formaldehyde\nHIT e 0,1 formic acid\nDONE e 2 0\n"
  })
}

test "a RESUME that's refused opens no search, and one that's accepted takes its tag" {
  with_library(() => {
    for (request, reply) in [
      ("REMOVE methyl acetate", "OK"),
      ("RESUME f 9 C,O/0=1 methyl acetate", "ERR no_such_compound"),
      ("RESUME f 9 C,O/0=1", "ERR missing_argument"),
      ("RESUME f 9 C,O/0=1  acetone", "ERR bad_name"),
      ("RESUME f many C,O/0=1 acetone", "ERR bad_credit"),
      ("RESUME f 9 C|C acetone", "ERR bad_list"),
      ("MORE f 1", "ERR no_such_search"),
      ("RESUME g 0 C,O/0=1 acetone", "OK"),
      ("SEARCH g 9 S", "ERR tag_in_use"),
      ("RESUME g 9 C,O/0=1 acetone", "ERR tag_in_use"),
      ("CANCEL g", "OK"),
      ("MORE g 1", "ERR no_such_search"),
    ] {
      expect send("chemist", "{request}\n") == "{reply}\n"
    }
  })
}

test "a resumed search has the work limit that the server has now" {
  with_library(() => {
    restart(flags: ["--work-limit", "1"])
    expect send("chemist", "RESUME h 9 S,*/0~1 ethanol\n")
      == "OK\nUNCHECKED h thiophene\nDONE h 0 1\n"
  })
}

test "a search that breaks off after every result loses no stubborn compound, and repeats none" {
  with_server(flags: [], () => {
    ring = carbon_ring(13)
    for name in ["a", "f"] { add(carbon_grid(9), name) }
    for name in ["b", "d"] { add(grid_with_diagonal(), name) }
    for name in ["c", "e"] { add(ring, name) }

    whole = send("chemist", "SEARCH s 9 {ring}\n")
    results = whole.lines()[1..7]
    names = results.map(line => line.last_bytes(1))
    expect names.join("") == "cebdaf" and whole.ends_with("DONE s 4 2\n")

    for i, name in names {
      close("chemist")
      expect send("chemist", "RESUME s 1 {ring} {name}\n") == match results[i + 1..] {
        [] => "OK\nDONE s 0 0\n"
        [last] => "OK\n{last}\nDONE s 0 1\n"
        [next, ..] => "OK\n{next}\n"
      }
    }
  })
}

test "resumed searches count among a connection's sixteen" {
  with_server(() => {
    add_four_compounds()
    for tag in 0..8 {
      expect send("a", "SEARCH s{tag} 0 C\nRESUME r{tag} 0 C acetone\n") == "OK\nOK\n"
    }

    expect send("a", "SEARCH t 0 C\nRESUME t 0 C acetone\n") == "ERR too_many_searches\n".repeat(2)
    expect send("a", "CANCEL r0\nRESUME t 0 C acetone\n") == "OK\nOK\n"
  })
}

test "a RESUME that races with the removal of its compound is refused, or gives all the rest" {
  with_server(() => {
    expect send("curator", "ADD C,N amine\nADD N nitrogen\n") == "OK\nOK\n"
    requests = ["REMOVE amine\n", "RESUME s 9 N amine\n", "RESUME s 9 N amine\n"]
    replies = simulate(only: [], () => tasks.map_index(3, i => send("tool-{i}", requests[i])))
    expect replies[0] == "OK\n"
    for reply in replies[1..] {
      expect reply is "ERR no_such_compound\n" | "OK\nHIT s 0 nitrogen\nDONE s 1 0\n"
    }
  })
}
