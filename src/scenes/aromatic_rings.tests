// An aromatic ring is found however it's drawn.
import server/scenarios
import ./helpers { add, expect_hits, restart, send, with_server }

with scenarios

const catechols: List<Text> = [
  "C,C,C,C,C,C,O,O/0=1,0-5,0-6,1-2,1-7,2=3,3-4,4=5",
  "C,C,C,C,C,C,O,O/0-1,0=5,0-6,1=2,1-7,2-3,3=4,4-5",
  "C,C,C,C,C,C,O,O/0:1,0:5,0-6,1:2,1-7,2:3,3:4,4:5",
]

// These have no ring, one ring and both rings drawn as aromatic.
const coumarins: List<Text> = [
  "C,C,C,C,C,C,C,C,C,O,O/0=1,0-5,0-9,1-2,2=3,3-4,4=5,5-6,6=7,7-8,8-9,8=10",
  "C,C,C,C,C,C,C,C,C,O,O/0:1,0:5,0-9,1:2,2:3,3:4,4:5,5-6,6=7,7-8,8-9,8=10",
  "C,C,C,C,C,C,C,C,C,O,O/0:1,0:5,0:9,1:2,2:3,3:4,4:5,5:6,6:7,7:8,8:9,8=10",
]

const all_catechols: List<Text> = ["catechol a", "catechol b", "catechol c"]
const all_coumarins: List<Text> = ["coumarin a", "coumarin b", "coumarin c"]

fn check_catechols() {
  for i, graph in catechols {
    expect_hits(graph, all_catechols, ["0,1,2,3,4,5,6,7", "1,0,5,4,3,2,7,6"])
    expect send("chemist", "GET {all_catechols[i]}\n") == "OK {graph}\n"
  }
}

test "each drawing of catechol finds them all, and each is kept as it was drawn" {
  with_server(() => {
    for i, graph in catechols { add(graph, all_catechols[i]) }
    check_catechols()

    restart()
    check_catechols()
  })
}

test "the bonds along an aromatic ring count as aromatic, and all others as they're drawn" {
  with_server(() => {
    for i, graph in catechols { add(graph, all_catechols[i]) }
    add("C,C,C,C,C,C,C,C/0=1,0-5,0-6,1-2,2=3,3-4,4=5,6=7", "styrene")
    expect_hits("C,C/0=1", ["styrene"], ["6,7", "7,6"])
    expect_hits("C,C/0:1", all_catechols + ["styrene"])

    for i, graph in coumarins { add(graph, all_coumarins[i]) }
    for graph in coumarins {
      expect_hits(graph, all_coumarins, ["0,1,2,3,4,5,6,7,8,9,10"])
    }

    expect_hits("O,C,O/0:1,1=2", all_coumarins, ["9,8,10"])
    expect_hits("O,C,O/0-1,1=2", [])

    dihydrofuran = "C,C,C,C,O/0=1,0-4,1-2,2-3,3-4"
    add("C,C,C,C,C,C,O,O/0-1,0-5,0=6,1=2,2-3,3-4,3=7,4=5", "benzoquinone")
    add("C,C,C,C,C,C/0=1,0-5,1-2,2=3,3-4,4-5", "cyclohexadiene")
    add(dihydrofuran, "dihydrofuran")
    expect_hits("C,C/0=1", ["benzoquinone", "cyclohexadiene", "dihydrofuran", "styrene"])
    expect_hits("C,C/0:1", all_catechols + all_coumarins + ["styrene"])

    add("C,C,C,C,O/0=1,0-4,1-2,2=3,3-4", "furan")
    add("C,C,C,C,C,O/0-1,0=5,1=2,2-3,3=4,4-5", "pyrylium")
    add("C,C,C,C,C,C,C,O/0-1,0-6,0=7,1=2,2-3,3=4,4-5,5=6", "tropone")
    expect_hits("C,O/0:1", all_coumarins + ["furan", "pyrylium"])
    expect_hits("C,C,O/0:1,1=2", all_coumarins + ["tropone"])
    expect_hits(dihydrofuran, ["dihydrofuran"])

    // The ring 0, 1, 2, 3, 4, 9 has only two double bonds of its own.
    add("C,C,C,C,C,C,C,C,C,C/0=1,0-9,1-2,2=3,3-4,4=5,4-9,5-6,6=7,7-8,8=9", "naphthalene")
    expect_hits("C,C,C,C,C,C,C,C,C,C/0:1,0:9,1:2,2:3,3:4,4:5,4:9,5:6,6:7,7:8,8:9", ["naphthalene"])
  })
}

// The first release wrote these, less the zeros at the end of state.1, when it had added catechol
// a.
const first_release_files = embed "../../test/first_release/"

test "a compound that the first release saved is found by another drawing" {
  paths = first_release_files.map(((name, _)) => "data/{name}")
  files = List.filled_by(paths.size, i => (paths[i][..], first_release_files[i].1[..]))
  with_server(flags: [], files: files, () => {
    expect send("chemist", "GET catechol a\n") == "OK {catechols[0]}\n"
    expect_hits(catechols[1], ["catechol a"], ["0,1,2,3,4,5,6,7", "1,0,5,4,3,2,7,6"])
  })
}
