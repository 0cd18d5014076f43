// These tests run the real main on a simulated network, disk and clock.
import tasks
import server/scenarios {
  close, power_loss, send_sigterm, set_disk_fault, start, wait, write_bytes,
}
import ./conversation { Client, Compounds, Request }
import ./scenes/helpers { add, add_four_compounds, expect_hits, restart, search, send, with_server }
import /test/graphs { carbon_grid, carbon_ring, chain, grid_with_diagonal }

with scenarios

test "a compound that was added survives a power failure" {
  with_server(() => {
    expect send("before", "ADD C,C,O/0-1,1-2 ethyl alcohol\n") == "OK\n"
    power_loss()
    start([])
    expect send("after", "ADD C ethyl alcohol\n") == "ERR name_taken\n"
    expect send("after", "GET ethyl alcohol\n") == "OK C,C,O/0-1,1-2\n"
  })
}

test "a compound is corrected by removing it and adding it again" {
  with_server(() => {
    expect send("a", "ADD C,O/0=1 methanol\nREMOVE methanol\n") == "OK\nOK\n"
    expect send("a", "GET methanol\n") == "ERR no_such_compound\n"
    expect send("a", "REMOVE methanol\n") == "ERR no_such_compound\n"
    expect send("a", "ADD C,O/1-0 methanol\nGET methanol\n") == "OK\nOK C,O/0-1\n"
  })
}

// This runs with a crash, a power loss or a bad disk at each write and sync in turn.
test "whatever fails, a confirmed change is kept, and a refused one isn't" {
  with_server(() => {
    expect send("writer", "ADD O water\n") == "OK\n"
    reply = simulate(() => send("writer", "ADD C,O/0-1 methanol\n"))

    found = send("reader", "GET water\nGET methanol\n")
    was_saved = found == "OK O\nOK C,O/0-1\n"
    was_dropped = found == "OK O\nERR no_such_compound\n"
    expect (was_saved and reply != "ERR not_saved\n") or (was_dropped and reply != "OK\n")
  })
}

test "a compound that was removed stays removed after a power failure" {
  with_server(() => {
    expect send("before", "ADD O water\nADD C methane\nREMOVE water\n") == "OK\nOK\nOK\n"
    power_loss()
    start([])
    expect send("after", "GET water\nGET methane\n") == "ERR no_such_compound\nOK C\n"
    expect send("after", "SEARCH s 9 O\n") == "OK\nDONE s 0 0\n"
  })
}

test "whatever fails, a confirmed removal is kept, and a refused one isn't" {
  with_server(() => {
    expect send("writer", "ADD O water\nADD C methane\n") == "OK\nOK\n"
    reply = simulate(() => send("writer", "REMOVE methane\n"))

    found = send("reader", "GET water\nGET methane\n")
    was_removed = found == "OK O\nERR no_such_compound\n"
    was_kept = found == "OK O\nOK C\n"
    expect (was_removed and reply != "ERR not_saved\n") or (was_kept and reply != "OK\n")
  })
}

test "whatever fails during a correction, it gets at least as far as was confirmed" {
  with_server(() => {
    expect send("writer", "ADD C,O/0=1 methanol\n") == "OK\n"
    replies = simulate(() => send("writer", "REMOVE methanol\nADD C,O/0-1 methanol\n")).lines()

    found = send("reader", "GET methanol\n")
    match replies {
      [_, "OK"] => expect found == "OK C,O/0-1\n"
      ["OK", ..] => expect found is "ERR no_such_compound\n" | "OK C,O/0-1\n"
      else => expect found is "OK C,O/0=1\n" | "ERR no_such_compound\n" | "OK C,O/0-1\n"
    }
  })
}

test "a bad request is told why, and the connection stays open" {
  with_server(() => {
    for (request, reason) in [
      ("ADD", "missing_argument"),
      ("ADD C", "missing_argument"),
      ("ADD C ", "bad_name"),
      ("ADD C  padded", "bad_name"),
      ("ADD C two\rlines", "bad_name"),
      ("ADD Q quinine", "unknown_element"),
      ("ADD C,C/0-2 ethane", "no_such_atom"),
      ("SEARCH s 5", "missing_argument"),
      ("SEARCH é 5 C", "bad_tag"),
      ("SEARCH s -1 C", "bad_credit"),
      ("SEARCH s 1000001 C", "bad_credit"),
      ("SEARCH s 5 C,C/0-0", "self_bond"),
      ("RESUME", "missing_argument"),
      ("RESUME s 5 C ", "bad_name"),
      ("RESUME é 5 C methane", "bad_tag"),
      ("RESUME s 5 C,C/0-0 methane", "self_bond"),
      ("MORE s 5", "no_such_search"),
      ("CANCEL s", "no_such_search"),
    ] {
      expect send("a", "{request}\n") == "ERR {reason}\n"
    }

    expect send("a", "ADD C {"n".repeat(1_001)}\n") == "ERR bad_name\n"
    expect send("a", "ADD C β-carbon\r\n") == "OK\n"
  })
}

test "a line that isn't a command closes the connection, and the lines after it aren't run" {
  with_server(() => {
    reply = write_bytes("stranger", "HELLO\nADD C methane\n", 1s)
    expect reply.bytes() == "ERR unknown_command\n" and reply.is_closed()
    expect send("a", "ADD C methane\n") == "OK\n"
  })
}

test "the server says why it ends a connection" {
  with_server(() => {
    expect send("long", "ADD {"C,".repeat(20_000)}") == "BYE line_too_long\n"

    expect send("longest", "GET {"n".repeat((32 << 10) - 4)}\r") == ""
    expect send("longest", "\n") == "ERR bad_name\n"
    expect send("longest", "GET {"n".repeat((32 << 10) - 3)}\n") == "BYE line_too_long\n"

    expect send("quiet", "ADD C methane\n") == "OK\n"
    wait(61m)
    expect send("quiet", "") == "BYE idle\n"

    expect send("last", "ADD O water\n") == "OK\n"
    send_sigterm()
    expect send("last", "") == "BYE shutdown\n"
  })
}

test "when clients add the same name at once, only one succeeds" {
  with_server(() => {
    replies = simulate(only: [], () => tasks.map_index(3, i => send("tool-{i}", "ADD C methane\n")))
    expect replies.sorted() == ["ERR name_taken\n", "ERR name_taken\n", "OK\n"]
  })
}

test "when clients remove the same name at once, only one succeeds" {
  with_server(() => {
    expect send("curator", "ADD C methane\n") == "OK\n"
    replies =
      simulate(only: [], () => tasks.map_index(3, i => send("tool-{i}", "REMOVE methane\n")))
    expect replies.sorted() == ["ERR no_such_compound\n", "ERR no_such_compound\n", "OK\n"]
  })
}

test "a compound that doesn't fit on the disk isn't added" {
  with_server(() => {
    expect send("a", "ADD O water\n") == "OK\n"
    set_disk_fault(:full)
    expect send("a", "ADD C methane\n") == "ERR not_saved\n"
    set_disk_fault(:ok)
    expect send("a", "ADD C methane\n") == "OK\n"
  })
}

// ## Searches

test "hits arrive a screenful at a time" {
  with_server(() => {
    add_four_compounds()
    expect send("a", "SEARCH s 2 C,O/0=1\n") == "OK\nHIT s 1,2 acetic acid\nHIT s 1,3 acetone\n"
    wait(50m)
    expect send("a", "MORE s 1\n") == "OK\nHIT s 1,0 formic acid\nDONE s 3 0\n"
    expect send("a", "MORE s 1\n") == "ERR no_such_search\n"
    expect send("a", "SEARCH s 0 N\n") == "OK\nDONE s 0 0\n"
  })
}

test "a stubborn compound is listed as unchecked, after the easy match behind it" {
  with_server(() => {
    expect send("a", "ADD {carbon_grid(6)} grid\nADD {carbon_ring(11)} ring\n") == "OK\nOK\n"
    lines = send("a", "SEARCH s 9 {carbon_ring(11)}\n").lines()
    expect lines is ["OK", hit, "UNCHECKED s grid", "DONE s 1 1"]
      and hit.starts_with("HIT s ")
      and hit.ends_with(" ring")
  })
}

test "each search has its own credit, and belongs to its own connection" {
  with_server(() => {
    add_four_compounds()
    expect send("a", "SEARCH s 0 O,O\nSEARCH t 1 C,C,C\n")
      == "OK\nOK\nHIT t 0,1,2 acetone\nDONE t 1 0\n"
    expect send("a", "SEARCH s 1 C\n") == "ERR tag_in_use\n"
    expect send("b", "CANCEL s\n") == "ERR no_such_search\n"
    expect send("a", "MORE s 1\n") == "OK\nHIT s 2,3 acetic acid\n"
    expect send("a", "CANCEL s\nMORE s 1\n") == "OK\nERR no_such_search\n"
  })
}

test "a connection may have sixteen searches open" {
  with_server(() => {
    add_four_compounds()
    for tag in 0..16 { expect send("a", "SEARCH {tag} 0 C\n") == "OK\n" }
    expect send("a", "SEARCH 16 0 C\nCANCEL 0\nSEARCH 16 0 C\n")
      == "ERR too_many_searches\nOK\nOK\n"
  })
}

test "a search sees the collection as it was when it began" {
  with_server(() => {
    add_four_compounds()
    expect send("a", "SEARCH s 0 C,O/0=1\n") == "OK\n"
    expect send("b", "REMOVE formic acid\nADD C,O/0=1 formaldehyde\n") == "OK\nOK\n"
    expect send("a", "MORE s 9\n")
      == "OK\nHIT s 1,2 acetic acid\nHIT s 1,3 acetone\nHIT s 1,0 formic acid\nDONE s 3 0\n"
  })
}

test "searches that race with a correction list the compound once at most" {
  with_server(() => {
    expect send("curator", "ADD C,N amine\nADD N nitrogen\n") == "OK\nOK\n"
    requests = ["REMOVE amine\nADD N,C amine\n", "SEARCH s 9 N\n", "SEARCH s 9 N\n"]
    replies = simulate(only: [], () => tasks.map_index(3, i => send("tool-{i}", requests[i])))
    expect replies[0] == "OK\nOK\n"
    for reply in replies[1..] {
      expect reply is "OK\nHIT s 1 amine\nHIT s 0 nitrogen\nDONE s 2 0\n"
        | "OK\nHIT s 0 nitrogen\nDONE s 1 0\n" | "OK\nHIT s 0 amine\nHIT s 0 nitrogen\nDONE s 2 0\n"
    }
  })
}

// ## Aromatic rings

const catechols: List<Text> = [
  "C,C,C,C,C,C,O,O/0=1,0-5,0-6,1-2,1-7,2=3,3-4,4=5",
  "C,C,C,C,C,C,O,O/0-1,0=5,0-6,1=2,1-7,2-3,3=4,4-5",
  "C,C,C,C,C,C,O,O/0:1,0:5,0-6,1:2,1-7,2:3,3:4,4:5",
]

// These have no ring, one ring and both rings drawn as aromatic.
const coumarins: List<Text> = [
  "C,C,C,C,C,C,C,C,C,O,O/0=1,0-5,0-9,1-2,2=3,3-4,4=5,5-6,6=7,7-8,8-9,8=10",
  "C,C,C,C,C,C,C,C,C,O,O/0:1,0:5,0-9,1:2,2:3,3:4,4:5,5-6,6=7,7-8,8-9,8=10",
  "C,C,C,C,C,C,C,C,C,O,O/0:1,0:5,0:9,1:2,2:3,3:4,4:5,5:6,6:7,7:8,8:9,8=10",
]

const all_catechols: List<Text> = ["catechol a", "catechol b", "catechol c"]
const all_coumarins: List<Text> = ["coumarin a", "coumarin b", "coumarin c"]

fn check_catechols() {
  for i, graph in catechols {
    expect_hits(graph, all_catechols, ["0,1,2,3,4,5,6,7", "1,0,5,4,3,2,7,6"])
    expect send("chemist", "GET {all_catechols[i]}\n") == "OK {graph}\n"
  }
}

test "each drawing of catechol finds them all, and each is kept as it was drawn" {
  with_server(() => {
    for i, graph in catechols { add(graph, all_catechols[i]) }
    check_catechols()

    restart()
    check_catechols()
  })
}

test "the bonds along an aromatic ring count as aromatic, and all others as they're drawn" {
  with_server(() => {
    for i, graph in catechols { add(graph, all_catechols[i]) }
    add("C,C,C,C,C,C,C,C/0=1,0-5,0-6,1-2,2=3,3-4,4=5,6=7", "styrene")
    expect_hits("C,C/0=1", ["styrene"], ["6,7", "7,6"])
    expect_hits("C,C/0:1", all_catechols + ["styrene"])

    for i, graph in coumarins { add(graph, all_coumarins[i]) }
    for graph in coumarins {
      expect_hits(graph, all_coumarins, ["0,1,2,3,4,5,6,7,8,9,10"])
    }

    expect_hits("O,C,O/0:1,1=2", all_coumarins, ["9,8,10"])
    expect_hits("O,C,O/0-1,1=2", [])

    dihydrofuran = "C,C,C,C,O/0=1,0-4,1-2,2-3,3-4"
    add("C,C,C,C,C,C,O,O/0-1,0-5,0=6,1=2,2-3,3-4,3=7,4=5", "benzoquinone")
    add("C,C,C,C,C,C/0=1,0-5,1-2,2=3,3-4,4-5", "cyclohexadiene")
    add(dihydrofuran, "dihydrofuran")
    expect_hits("C,C/0=1", ["benzoquinone", "cyclohexadiene", "dihydrofuran", "styrene"])
    expect_hits("C,C/0:1", all_catechols + all_coumarins + ["styrene"])

    add("C,C,C,C,O/0=1,0-4,1-2,2=3,3-4", "furan")
    add("C,C,C,C,C,O/0-1,0=5,1=2,2-3,3=4,4-5", "pyrylium")
    add("C,C,C,C,C,C,C,O/0-1,0-6,0=7,1=2,2-3,3=4,4-5,5=6", "tropone")
    expect_hits("C,O/0:1", all_coumarins + ["furan", "pyrylium"])
    expect_hits("C,C,O/0:1,1=2", all_coumarins + ["tropone"])
    expect_hits(dihydrofuran, ["dihydrofuran"])

    // The ring 0, 1, 2, 3, 4, 9 has only two double bonds of its own.
    add("C,C,C,C,C,C,C,C,C,C/0=1,0-9,1-2,2=3,3-4,4=5,4-9,5-6,6=7,7-8,8=9", "naphthalene")
    expect_hits("C,C,C,C,C,C,C,C,C,C/0:1,0:9,1:2,2:3,3:4,4:5,4:9,5:6,6:7,7:8,8:9", ["naphthalene"])
  })
}

// The first release wrote these, less the zeros at the end of state.1, when it had added catechol
// a.
const first_release_files = embed "../test/first_release/"

test "a compound that the first release saved is found by another drawing" {
  paths = first_release_files.map(((name, _)) => "data/{name}")
  files = List.filled_by(paths.size, i => (paths[i][..], first_release_files[i].1[..]))
  with_server(flags: [], files: files, () => {
    expect send("chemist", "GET catechol a\n") == "OK {catechols[0]}\n"
    expect_hits(catechols[1], ["catechol a"], ["0,1,2,3,4,5,6,7", "1,0,5,4,3,2,7,6"])
  })
}

// ## Marks

fn check_phenols() {
  add("C,C,C,C,C,C,O,C/0:1,0:5,0-6,1:2,2:3,3:4,4:5,6-7", "anisole")
  add("C,C,C,C,C,C,O,C,O/0:1,0:5,0-6,1:2,1-8,2:3,3:4,4:5,6-7", "guaiacol")
  add("C,C,C,C,C,C,O/0=1,0-5,0-6,1-2,2=3,3-4,4=5", "phenol")
  add("C,C,C,C,C,C,O,H/0:1,0:5,0-6,1:2,2:3,3:4,4:5,6-7", "phenol with H")

  expect search("C,O!/0-1") == ["HIT s 1,8 guaiacol", "HIT s 0,6 phenol", "HIT s 0,6 phenol with H"]
  for free_phenol in [
    "C,C,C,C,C,C,O!/0-1,0=5,0-6,1=2,2-3,3=4,4-5", "C,C,C,C,C,C,O!/0:1,0:5,0-6,1:2,2:3,3:4,4:5",
  ] {
    expect_hits(free_phenol, ["guaiacol", "phenol", "phenol with H"])
  }

  expect search("C,O!,H/0-1,1-2") == ["HIT s 0,6,7 phenol with H"]
  expect_hits("*,O,*/0-1,1-2", ["anisole", "guaiacol"])
}

fn check_carbonyls() {
  add("C,C,O/0-1,1=2", "acetaldehyde")
  add("C,C,O,N/0-1,1=2,1-3", "acetamide")
  add("C,C,O,O/0-1,1=2,1-3", "acetic acid")
  add("C,C,O,C/0-1,1=2,1-3", "acetone")
  add("C,C,O,O,C/0-1,1=2,1-3,3-4", "methyl acetate")

  expect search("C,C!,O/0-1,1=2") == ["HIT s 0,1,2 acetaldehyde"]
  expect search("O,C,O!/0=1,1-2") == ["HIT s 2,1,3 acetic acid"]
  expect search("O,C,N|O/0=1,1-2")
    == ["HIT s 2,1,3 acetamide", "HIT s 2,1,3 acetic acid", "HIT s 2,1,3 methyl acetate"]
  expect_hits("O,C,N|O!/0=1,1-2", ["acetamide", "acetic acid"])
}

fn check_closed_chains() {
  add("C,C,C/0-1,0-2,1-2", "cyclopropane")
  add("C,C,C/0-1,1-2", "propane")
  add("O,H,H/0-1,0-2", "water")

  expect_hits("C!,C!,C!/0-1,1-2", ["propane"])
  expect_hits("C,C!,C/0-1,1-2", ["cyclopropane", "propane"])
  expect search("*!") == ["HIT s 0 water"]
}

fn check_bonds_of_any_kind() {
  add("C,C,C,C,C,C,C,C,C,O,O/0=1,0-5,0-9,1-2,2=3,3-4,4=5,5-6,6=7,7-8,8-9,8=10", "coumarin")
  add("C,C,C,C,C,C/0=1,0-5,1-2,2-3,3-4,4-5", "cyclohexene")

  expect search("O,C,O/0~1,1=2")
    == ["HIT s 3,1,2 acetic acid", "HIT s 9,8,10 coumarin", "HIT s 3,1,2 methyl acetate"]
  expect_hits("C,C,C,C,C,C/0~1,0-5,1-2,2-3,3-4,4-5", ["cyclohexene"])
  expect_hits("C,C,C/0~1,0~2,1~2", ["cyclopropane"])
}

fn check_marks_in_rings() {
  add("C,C,C,C,C/0-1,0-4,1=2,2-3,3=4", "cyclopentadiene")
  add(
    "C,C,C,C,C,C,C,C,C,C,C,C,C/0-1,0-4,1:2,1:5,2-3,2:8,3:4,3:9,4:12,5:6,6:7,7:8,9:10,10:11,11:12",
    "fluorene",
  )
  add("O,C,C,C,C/0-1,0-4,1=2,2-3,3=4", "furan")
  add("N,C,C,C,C,C/0=1,0-5,1-2,2=3,3-4,4=5", "pyridine")
  add("S,C,C,C,C/0:1,0:4,1:2,2:3,3:4", "thiophene")

  expect_hits("*,C,C,C,C,C/0=1,0-5,1-2,2=3,3-4,4=5", [
    "anisole", "coumarin", "fluorene", "guaiacol", "phenol", "phenol with H", "pyridine",
  ])
  expect_hits("O|S,C,C,C,C/0-1,0-4,1=2,2-3,3=4", ["furan", "thiophene"])
  expect_hits("C|O,C,C,C,C/0-1,0-4,1=2,2-3,3=4", ["cyclopentadiene"])
  expect_hits("O|C,C,C,C,C/0-1,0-4,1=2,2-3,3=4", ["furan"])
  expect_hits("O|C,C,C,C,C/0~1,0~4,1:2,2~3,3:4", ["fluorene", "furan"])
  expect_hits("O|C,C,C,C,C/0~1,0~4,1~2,2~3,3~4", ["cyclopentadiene", "fluorene", "furan"])
  expect_hits("*,C,C,C,C/0~1,0~4,1~2,2~3,3~4", [
    "cyclopentadiene", "fluorene", "furan", "thiophene",
  ])
}

fn check_refused_marks() {
  for (fragments, reason) in [
    ("C|C O|H", "bad_list"),
    ("C| C|Xx C|* C!|N C!! !", "unknown_element"),
    ("C,C/0~~1", "bad_bond"),
    ("C,C/0~1,0-1", "repeated_bond"),
  ] {
    for fragment in fragments.words() {
      expect send("chemist", "SEARCH s 99 {fragment}\n") == "ERR {reason}\n"
    }
  }

  expect send("curator", "ADD N|O x\nADD * x\nADD O! x\n") == "ERR unknown_element\n".repeat(3)
  expect send("curator", "ADD C,C/0~1 x\nGET x\n") == "ERR bad_bond\nERR no_such_compound\n"
}

fn check_screen_in_one_step() {
  expect search("S,*/0~1") == ["UNCHECKED s thiophene"]
  expect search("N|S,*/0~1")
    == ["UNCHECKED s acetamide", "UNCHECKED s pyridine", "UNCHECKED s thiophene"]
  expect search("*,C,O!/0~1,1=2") == [
    "UNCHECKED s acetaldehyde",
    "UNCHECKED s acetamide",
    "UNCHECKED s acetic acid",
    "UNCHECKED s acetone",
    "UNCHECKED s coumarin",
    "UNCHECKED s methyl acetate",
  ]
}

fn check_long_chain_of_lists() {
  add(chain("C", "-", 60), "wax")
  expect_hits(chain("C|N|O", "~", 60), ["wax"])
}

// Each part searches what the earlier ones added, as well as its own compounds.
test "a fragment's marks find a class of compounds, and nothing else" {
  with_server(flags: [], () => {
    check_phenols()
    check_carbonyls()
    check_closed_chains()
    check_bonds_of_any_kind()
    check_marks_in_rings()
    check_refused_marks()

    restart(flags: ["--work-limit", "1"])
    check_screen_in_one_step()

    restart(flags: [])
    check_long_chain_of_lists()
  })
}

test "README.md's fragment for an acid, an ester or an amide finds one in an aromatic ring" {
  with_server(() => {
    add("C,C,O,N/0-1,1=2,1-3", "acetamide")
    add("C,C,O,O/0-1,1=2,1-3", "acetic acid")
    add("C,C,O,C/0-1,1=2,1-3", "acetone")
    add(coumarins[0], "coumarin")
    expect send("a", "SEARCH e 9 O,C,N|O/0=1,1~2\n")
      == "OK\nHIT e 2,1,3 acetamide\nHIT e 2,1,3 acetic acid\nHIT e 10,8,9 coumarin\nDONE e 3 0\n"
  })
}

test "two rings that share a nitrogen match other drawings if both are drawn alike" {
  atoms = "O,C,C,C,C,N,C,C,C,C,N,C,C,C,C,C,C"
  plain = "{atoms}/0=1,1-2,1-10,2=3,3-4,4=5,4-9,5-6,6=7,7-8,8=9,8-16,9-10,10-11,11=12,11-16,12-13,13=14,14-15,15=16"
  other_rings = "4:5,4:9,5:6,6:7,7:8,8:9,8:16,9:10,10:11,11:12,11:16,12:13,13:14,14:15,15:16"
  with_server(() => {
    add(plain, "canthin-6-one")
    expect_hits("{atoms}/0=1,1-2,1-10,2=3,3-4,{other_rings}", [])
    expect_hits("{atoms}/0=1,1:2,1:10,2:3,3:4,{other_rings}", ["canthin-6-one"])
  })
}

test "loosening a ring's double bond loses a hit, unless its single bonds are loosened too" {
  chromone = "O,C,C,C,O,C,C,C,C,C,C"
  benzene = "5:6,5:10,6:7,7:8,8:9,9:10"
  substituents = "3-11,11:12,11:16,12:13,13:14,14:15,15:16,2-17,7-18,9-19,13-20,14-21"
  with_server(() => {
    add(
      "{chromone},C,C,C,C,C,C,O,O,O,O,O/0=1,1-2,1-10,2=3,3-4,4-5,{benzene},{substituents}",
      "quercetin",
    )
    expect_hits("{chromone}/0=1,1-2,1-10,2=3,3-4,4-5,{benzene}", ["quercetin"])
    expect_hits("{chromone}/0=1,1-2,1-10,2~3,3-4,4-5,{benzene}", [])
    expect_hits("{chromone}/0=1,1~2,1~10,2~3,3~4,4~5,{benzene}", ["quercetin"])
  })
}

// ## Resuming

fn check_resuming_on_new_connection() {
  add("C,C,O,O/0-1,1=2,1-3", "acetic acid")
  add("C,C,O,C/0-1,1=2,1-3", "acetone")
  add("C,C,C,C,C,C,C,O/0:1,1:2,2:3,3:4,4:5,5:0,0-6,6=7", "benzaldehyde")
  add("C,C,O/0-1,1-2", "ethanol")
  add("C,O,O/0=1,0-2", "formic acid")
  add("C,C,O,O,C/0-1,1=2,1-3,3-4", "methyl acetate")
  add("S,C,C,C,C/0:1,0:4,1:2,2:3,3:4", "thiophene")

  expect send("chemist", "SEARCH a 2 C,O/0=1\n") == "OK\nHIT a 1,2 acetic acid\nHIT a 1,2 acetone\n"
  close("chemist")
  expect send("chemist", "RESUME b 2 C,O/0=1 acetone\n")
    == "OK\nHIT b 6,7 benzaldehyde\nHIT b 0,1 formic acid\n"
  expect send("chemist", "MORE b 5\n") == "OK\nHIT b 1,2 methyl acetate\nDONE b 3 0\n"
}

fn check_resuming_at_any_name() {
  expect send("chemist", "RESUME c 0 C,O/0=1 methyl acetate\n") == "OK\nDONE c 0 0\n"
  expect send("chemist", "RESUME d 9 O,C,O!/0=1,1-2 acetic acid\n")
    == "OK\nHIT d 1,0,2 formic acid\nDONE d 1 0\n"
  expect send("chemist", "RESUME d 9 C,O/0=1 ethanol\n")
    == "OK\nHIT d 0,1 formic acid\nHIT d 1,2 methyl acetate\nDONE d 2 0\n"
}

fn check_resuming_after_changes() {
  expect send("chemist", "ADD C,O/0=1 formaldehyde\nREMOVE methyl acetate\n") == "OK\nOK\n"
  expect send("chemist", "RESUME e 9 C,O/0=1 benzaldehyde\n")
    == "OK\nHIT e 0,1 formaldehyde\nHIT e 0,1 formic acid\nDONE e 2 0\n"
}

fn check_refusals_and_tag() {
  for (request, reply) in [
    ("RESUME f 9 C,O/0=1 methyl acetate", "ERR no_such_compound"),
    ("RESUME f 9 C,O/0=1", "ERR missing_argument"),
    ("RESUME f 9 C,O/0=1  acetone", "ERR bad_name"),
    ("RESUME f many C,O/0=1 acetone", "ERR bad_credit"),
    ("RESUME f 9 C|C acetone", "ERR bad_list"),
    ("MORE f 1", "ERR no_such_search"),
    ("RESUME g 0 C,O/0=1 acetone", "OK"),
    ("SEARCH g 9 S", "ERR tag_in_use"),
    ("RESUME g 9 C,O/0=1 acetone", "ERR tag_in_use"),
    ("CANCEL g", "OK"),
    ("MORE g 1", "ERR no_such_search"),
  ] {
    expect send("chemist", "{request}\n") == "{reply}\n"
  }
}

test "a search is picked up where it broke off, on any connection and after a restart" {
  with_server(flags: [], () => {
    check_resuming_on_new_connection()
    check_resuming_at_any_name()

    restart(flags: [])
    check_resuming_after_changes()
    check_refusals_and_tag()

    restart(flags: ["--work-limit", "1"])
    expect send("chemist", "RESUME h 9 S,*/0~1 ethanol\n")
      == "OK\nUNCHECKED h thiophene\nDONE h 0 1\n"
  })
}

test "a search that breaks off after every result loses no stubborn compound, and repeats none" {
  with_server(flags: [], () => {
    ring = carbon_ring(13)
    for name in ["a", "f"] { add(carbon_grid(9), name) }
    for name in ["b", "d"] { add(grid_with_diagonal(), name) }
    for name in ["c", "e"] { add(ring, name) }

    whole = send("chemist", "SEARCH s 9 {ring}\n")
    results = whole.lines()[1..7]
    names = results.map(line => line.last_bytes(1))
    expect names.join("") == "cebdaf" and whole.ends_with("DONE s 4 2\n")

    for i, name in names {
      close("chemist")
      expect send("chemist", "RESUME s 1 {ring} {name}\n") == match results[i + 1..] {
        [] => "OK\nDONE s 0 0\n"
        [last] => "OK\n{last}\nDONE s 0 1\n"
        [next, ..] => "OK\n{next}\n"
      }
    }
  })
}

test "resumed searches count among a connection's sixteen" {
  with_server(() => {
    add_four_compounds()
    for tag in 0..8 {
      expect send("a", "SEARCH s{tag} 0 C\nRESUME r{tag} 0 C acetone\n") == "OK\nOK\n"
    }

    expect send("a", "SEARCH t 0 C\nRESUME t 0 C acetone\n") == "ERR too_many_searches\n".repeat(2)
    expect send("a", "CANCEL r0\nRESUME t 0 C acetone\n") == "OK\nOK\n"
  })
}

test "a RESUME that races with the removal of its compound is refused, or gives all the rest" {
  with_server(() => {
    expect send("curator", "ADD C,N amine\nADD N nitrogen\n") == "OK\nOK\n"
    requests = ["REMOVE amine\n", "RESUME s 9 N amine\n", "RESUME s 9 N amine\n"]
    replies = simulate(only: [], () => tasks.map_index(3, i => send("tool-{i}", requests[i])))
    expect replies[0] == "OK\n"
    for reply in replies[1..] {
      expect reply is "ERR no_such_compound\n" | "OK\nHIT s 0 nitrogen\nDONE s 1 0\n"
    }
  })
}

// ## Requests beside searches

// Just screening these takes a search ten rounds.
fn add_large_compounds() {
  for i in 0..30 { add(List.filled(1_000, "S").join(","), "sulfur {i}") }
}

// Work takes no time here, so a search that's given any time at all runs to its end.
test "a search is given the time that a request took to save" {
  change = each("ADD O water", "REMOVE sulfur 0")
  with_server(() => {
    add_large_compounds()
    set_disk_fault(:slow(20ms))
    expect send("a", "SEARCH s 9 N\n{change}\nADD C methane\n") == "OK\nOK\nDONE s 0 0\nOK\n"
  })
}

test "a search's results don't wait for the requests that are still to be answered" {
  with_server(() => {
    add_large_compounds()
    set_disk_fault(:slow(700ms))
    requests = "SEARCH s 9 N\nADD O water\nADD C methane\nGET water\n"
    expect send("a", requests) == "OK\nOK\nDONE s 0 0\n"
    expect send("a", "") == "OK\nOK O\n"
  })
}

test "a shutdown answers the requests that have arrived, though a search is owed time" {
  with_server(() => {
    add_large_compounds()
    set_disk_fault(:slow(500ms))
    _ = write_bytes("a", "SEARCH s 9 N\nADD O water\nGET water\n", 100ms)
    send_sigterm()
    expect send("a", "") == "OK\nOK\nOK O\nBYE shutdown\n"
  })
}

// ## Timeouts

// Work takes no time here, so the search is drawn out by a client that's slow to read. It has 300
// KB of hits to send, and begins two seconds later, by when the client has stopped reading.
fn begin_long_search(connection: Str, then: Str = "") {
  additions = List.filled_by(300, i => "ADD C {i.zero_pad(1_000)}\n").join("")
  expect send(connection, additions) == "OK\n".repeat(300)

  set_disk_fault(:slow(2s))
  expect send(connection, "ADD O water\nSEARCH s 300 C\n{then}") == ""
}

test "a client isn't idle while its search is working" {
  with_server(flags: ["--idle-timeout", "10s"], () => {
    begin_long_search("a")
    wait(30s)
    expect send("a", "").lines().last() == "DONE s 300 0"
    wait(8s)
    expect send("a", "") == ""
    wait(2s)
    expect send("a", "") == "BYE idle\n"
  })
}

test "a client is idle while its search is waiting for credit" {
  with_server(() => {
    expect send("a", "ADD O water\nSEARCH s 0 O\n") == "OK\nOK\n"
    wait(61m)
    expect send("a", "") == "BYE idle\n"
  })
}

test "a request has thirty seconds to arrive, even if it keeps trickling in" {
  with_server(() => {
    for connection in ["in time", "silent", "trickling"] { expect send(connection, "GET w") == "" }
    wait(24s)
    expect send("in time", "ater\n") == "ERR no_such_compound\n"
    expect send("trickling", "a") == ""
    wait(4s)
    expect send("silent", "") == "BYE idle\n"
    expect send("trickling", "") == "BYE idle\n"
    expect send("in time", "GET water\n") == "ERR no_such_compound\n"
  })
}

test "a request's thirty seconds run on while a search is sending results" {
  with_server(() => {
    begin_long_search("a", then: "GET wa")
    wait(40s)
    lines = send("a", "").lines()
    expect lines.last() == "BYE idle" and not lines.has("DONE s 300 0")
  })
}

test "a request's thirty seconds don't start again when the search ends" {
  is_finished_in_time = each(true, false)
  with_server(() => {
    begin_long_search("a", then: "GET wa")
    wait(20s)
    expect send("a", "").lines().last() == "DONE s 300 0"
    wait(5s)
    if is_finished_in_time { expect send("a", "ter\n") == "OK O\n" }
    wait(7s)
    expect send("a", "") == if is_finished_in_time { "" } else { "BYE idle\n" }
  })
}

test "a request that arrived in time is answered, though the server was held up before reading it" {
  with_server(() => {
    begin_long_search("a", then: "GET wa")
    wait(5s)
    _ = write_bytes("a", "ter{"r".repeat(30_000)}\n", 0s)
    wait(40s)
    lines = send("a", "").lines()
    expect lines.has("ERR bad_name") and lines.has("DONE s 300 0") and not lines.has("BYE idle")
  })
}

test "a client that reads nothing for a minute is disconnected, and holds nobody up" {
  is_too_slow = each(false, true)
  with_server(() => {
    begin_long_search("a")
    wait(5s)
    expect send("b", "SEARCH s 1 O\n") == "OK\nHIT s 0 water\nDONE s 1 0\n"

    wait(if is_too_slow { 60s } else { 50s })
    reply = write_bytes("a", "", 1s)
    expect reply.is_closed() == is_too_slow
    expect reply.bytes().ends_with("DONE s 300 0\n") == not is_too_slow
  })
}

// ## Random conversations

type Burst = List<Request> where it.size <= 8
type Caller = first | second
type Turn = burst(Caller, Burst) | reconnect(Caller)
type Turns = List<Turn> where it.size <= 12

// A burst is sent all at once. The compounds that match nothing make a search last for several
// rounds, so that a grant or a CANCEL can reach one that's still working.
fn check_conversation(turns: [Turn]) {
  with_server(flags: ["--work-limit", "{conversation.work_limit}"], () => {
    sulfur = List.filled(30, "S").join(",")
    padding = List.filled_by(140, i => "ADD {sulfur} {if i < 70 { "f" } else { "p" }}{i}\n")
    for group in padding.chunks(35) { expect send("curator", group.join("")) == "OK\n".repeat(35) }

    var compounds = Compounds(), clients = [Client(), Client()]
    opening =
      Turn.burst(:first, [:add(:a, :oxygen_late), :add(:m, :both_early), :add(:z, :nitrogen_late)])
    for turn in [opening] + turns {
      match turn {
        :burst(caller, requests) => {
          output = send(caller.name, requests.map(request => request.line()).join(""))
          clients[Int(caller)].check(edit compounds, requests, output)
        }
        :reconnect(caller) => {
          expect send(caller.name, "") == ""
          close(caller.name)
          clients[Int(caller)] = Client()
        }
      }
    }
  })
}

test "each line of a conversation is one that the client is owed" (turns: Turns) {
  check_conversation(turns)
}

test "a tag that's canceled at any stage, and used again, carries nothing over" {
  delay = List.filled(each(0..4), Request.more(:t, 1))
  check_conversation([
    :burst(:first, [:search(:t, 0, :nitrogen), :search(:u, 2, :oxygen)]),
    :burst(
      :first,
      [Request.search(:s, 2, :oxygen)] + delay + [:cancel(:s), :search(:s, 1, :nitrogen)],
    ),
    :burst(:first, [:more(:u, 1), :more(:s, 1)]),
  ])
}
