import random
import ./notation
import ./samples { carbon_grid, carbon_ring, collection_of }

fn findings_of(take search: Search) -> List<Finding> {
  var findings = List<Finding>()
  while not search.is_done() {
    if search.take_turn() is some(finding) { findings.push(finding) }
  }

  findings
}

// Returns the names in the order they're reported, with a "?" after each that's unchecked.
fn report(compounds: [(Text, Text)], fragment: Str, work_limit: WorkLimit) -> Text {
  search = Search(collection_of(compounds), Frozen.of(notation.parse(fragment)), work_limit)
  findings_of(search)
    .map(finding => "{finding.name}{if finding.verdict is :unchecked { "?" } else { "" }}")
    .join(" ")
}

// A grid with one diagonal, in its last corner, has odd rings, but they aren't found at once.
fn grid_with_diagonal() -> Text { "{carbon_grid(5)},18-24" }

test "easy matches come first, then stubborn ones, and the abandoned ones last" {
  compounds: List<(Text, Text)> = [
    ("a-hopeless", carbon_grid(7)),
    ("b-stubborn", grid_with_diagonal()),
    ("c-easy", carbon_ring(13)),
    ("d-slow-miss", carbon_grid(4)),
    ("e-screened-out", "O"),
    ("f-easy", carbon_ring(13)),
  ]
  expect report(compounds, carbon_ring(13), 200_000) == "c-easy f-easy b-stubborn a-hopeless?"
}

test "a compound is abandoned exactly at the work limit, and never if it's screened out" {
  compounds: List<(Text, Text)> = [("ethane", "C,C/0-1"), ("water", "O")]
  expect report(compounds, "C,C/0-1", 1) == "ethane?"
  expect report(compounds, "C,C/0-1", 2) == "ethane"
}

expect report([], "C", 1) == ""

test "a search lists each true match once, whatever the work limit" (seed: u32) {
  var rng = random.new(seed)
  work_limit = if rng.below(2) == 0 { 1 + rng.below(40) } else { 1_000_000 }
  fragment = samples.random_graph(edit rng, 4)
  graphs = List.filled_by(rng.below(12), _ => samples.random_graph(edit rng, 6))
  compounds = collection_of(List.filled_by(graphs.size, i => ("{i}", notation.write(graphs[i]))))
  findings = findings_of(Search(compounds, Frozen.of(fragment), work_limit))

  for i, graph in graphs {
    match findings.filter(finding => finding.name == "{i}").map(finding => finding.verdict) {
      [] => expect not samples.contains(graph, fragment)
      [:hit(atoms)] => expect samples.is_right_map(fragment, graph, atoms)
      [:unchecked] => expect work_limit <= 40
      else => panic("compound {i} appears twice")
    }
  }
}
