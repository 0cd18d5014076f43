// A search's results, its credit and its tag, and which compounds it sees.
import tasks
import server/scenarios { wait }
import ./helpers { add_four_compounds, send, with_server }
import /test/graphs { carbon_grid, carbon_ring }

with scenarios

test "hits arrive a screenful at a time" {
  with_server(() => {
    add_four_compounds()
    expect send("a", "SEARCH s 2 C,O/0=1\n") == "OK\nHIT s 1,2 acetic acid\nHIT s 1,3 acetone\n"
    wait(50m)
    expect send("a", "MORE s 1\n") == "OK\nHIT s 1,0 formic acid\nDONE s 3 0\n"
    expect send("a", "MORE s 1\n") == "ERR no_such_search\n"
    expect send("a", "SEARCH s 0 N\n") == "OK\nDONE s 0 0\n"
  })
}

test "a stubborn compound is listed as unchecked, after the easy match behind it" {
  with_server(() => {
    expect send("a", "ADD {carbon_grid(6)} grid\nADD {carbon_ring(11)} ring\n") == "OK\nOK\n"
    lines = send("a", "SEARCH s 9 {carbon_ring(11)}\n").lines()
    expect lines is ["OK", hit, "UNCHECKED s grid", "DONE s 1 1"]
      and hit.starts_with("HIT s ")
      and hit.ends_with(" ring")
  })
}

test "each search has its own credit, and belongs to its own connection" {
  with_server(() => {
    add_four_compounds()
    expect send("a", "SEARCH s 0 O,O\nSEARCH t 1 C,C,C\n")
      == "OK\nOK\nHIT t 0,1,2 acetone\nDONE t 1 0\n"
    expect send("a", "SEARCH s 1 C\n") == "ERR tag_in_use\n"
    expect send("b", "CANCEL s\n") == "ERR no_such_search\n"
    expect send("a", "MORE s 1\n") == "OK\nHIT s 2,3 acetic acid\n"
    expect send("a", "CANCEL s\nMORE s 1\n") == "OK\nERR no_such_search\n"
  })
}

test "a connection may have sixteen searches open" {
  with_server(() => {
    add_four_compounds()
    for tag in 0..16 { expect send("a", "SEARCH {tag} 0 C\n") == "OK\n" }
    expect send("a", "SEARCH 16 0 C\nCANCEL 0\nSEARCH 16 0 C\n")
      == "ERR too_many_searches\nOK\nOK\n"
  })
}

test "a search sees the collection as it was when it began" {
  with_server(() => {
    add_four_compounds()
    expect send("a", "SEARCH s 0 C,O/0=1\n") == "OK\n"
    expect send("b", "REMOVE formic acid\nADD C,O/0=1 formaldehyde\n") == "OK\nOK\n"
    expect send("a", "MORE s 9\n")
      == "OK\nHIT s 1,2 acetic acid\nHIT s 1,3 acetone\nHIT s 1,0 formic acid\nDONE s 3 0\n"
  })
}

test "searches that race with a correction list the compound once at most" {
  with_server(() => {
    expect send("curator", "ADD C,N amine\nADD N nitrogen\n") == "OK\nOK\n"
    requests = ["REMOVE amine\nADD N,C amine\n", "SEARCH s 9 N\n", "SEARCH s 9 N\n"]
    replies = simulate(only: [], () => tasks.map_index(3, i => send("tool-{i}", requests[i])))
    expect replies[0] == "OK\nOK\n"
    for reply in replies[1..] {
      expect reply is "OK\nHIT s 1 amine\nHIT s 0 nitrogen\nDONE s 2 0\n"
        | "OK\nHIT s 0 nitrogen\nDONE s 1 0\n" | "OK\nHIT s 0 amine\nHIT s 0 nitrogen\nDONE s 2 0\n"
    }
  })
}
