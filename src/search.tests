import random
import ./notation
import ./plan { Plan }
import ./query { WorkLimit }
import ./samples { carbon_grid, carbon_ring, collection_of }

fn findings_of(take search: Search) -> List<Finding> {
  var findings = List<Finding>()
  while not search.is_done() {
    if search.take_turn() is some(finding) { findings.push(finding) }
  }

  findings
}

// Returns the names in the order they're reported, with a "?" after each that's unchecked.
fn report(compounds: [(Text, Text)], fragment: Str, work_limit: WorkLimit) -> Text {
  search = Search(Query(collection_of(compounds), Frozen.of(notation.parse(fragment)), work_limit))
  findings_of(search)
    .map(finding => "{finding.name}{if finding.verdict is :unchecked { "?" } else { "" }}")
    .join(" ")
}

// A grid with one diagonal, in its last corner, has odd rings, but they aren't found at once.
fn grid_with_diagonal() -> Text { "{carbon_grid(5)},18-24" }

test "easy matches come first, then stubborn ones, and the abandoned ones last" {
  compounds: List<(Text, Text)> = [
    ("a-hopeless", carbon_grid(7)),
    ("b-stubborn", grid_with_diagonal()),
    ("c-easy", carbon_ring(13)),
    ("d-slow-miss", carbon_grid(4)),
    ("e-screened-out", "O"),
    ("f-easy", carbon_ring(13)),
  ]
  expect report(compounds, carbon_ring(13), 200_000) == "c-easy f-easy b-stubborn a-hopeless?"
}

test "a compound is abandoned exactly at the work limit, and never if it's screened out" {
  compounds: List<(Text, Text)> = [("ethane", "C,C/0-1"), ("water", "O")]
  expect report(compounds, "C,C/0-1", 1) == "ethane?"
  expect report(compounds, "C,C/0-1", 2) == "ethane"
}

expect report([], "C", 1) == ""

test "a compound that's abandoned in its first turn still comes last" {
  expect report([("a", "C,C,O"), ("b", "O")], "O", 2) == "b a?"
  expect report([("a", carbon_grid(7)), ("b", carbon_ring(13))], carbon_ring(13), 5_000) == "b a?"
}

fn steps_needed(fragment: Str, compound: Str) -> Size {
  plan = Frozen.of(Plan(Frozen.of(notation.parse(fragment))))
  var comparison = Comparison(plan, Frozen.of(notation.parse(compound)))
  expect comparison.run_until(1_000_000) is not :undecided
  comparison.steps
}

test "a match that's found with its very last step comes before the abandoned compounds" {
  compounds: List<(Text, Text)> = [("a", carbon_grid(7)), ("b", grid_with_diagonal())]
  work_limit = steps_needed(carbon_ring(13), grid_with_diagonal())
  expect work_limit > 5_000
  expect report(compounds, carbon_ring(13), work_limit) == "b a?"
  expect report(compounds, carbon_ring(13), work_limit - 1) == "a? b?"
}

// Each compound is a grid with one diagonal, and where that is decides how long a match takes.
test "findings are ordered by the turns that they take, and then by name" (seed: u32) {
  var rng = random.new(seed)
  work_limit = 1 + rng.below(20_000)
  compounds = List.filled_by(6, i => {
    corner = 5 * rng.below(4) + rng.below(4)
    ("{i}", "{carbon_grid(5)},{corner}-{corner + 6}")
  })

  var hits = List<(Int, Text)>(), unchecked = List<Text>()
  for (name, graph) in compounds {
    steps = steps_needed(carbon_ring(13), graph)
    if steps <= work_limit {
      hits.push((steps.ceil_div(5_000), name))
    } else {
      unchecked.push("{name}?")
    }
  }

  expected = hits.sorted().map(((_, name)) => copy name) + unchecked
  expect report(compounds, carbon_ring(13), work_limit) == expected.join(" ")
}

test "a search lists each true match once, whatever the work limit" (seed: u32) {
  var rng = random.new(seed)
  work_limit = if rng.below(2) == 0 { 1 + rng.below(40) } else { 1_000_000 }
  fragment = samples.random_graph(edit rng, 4)
  graphs = List.filled_by(rng.below(12), _ => samples.random_graph(edit rng, 6))
  compounds = collection_of(List.filled_by(graphs.size, i => ("{i}", notation.write(graphs[i]))))
  findings = findings_of(Search(Query(compounds, Frozen.of(fragment), work_limit)))

  for i, graph in graphs {
    match findings.filter(finding => finding.name == "{i}").map(finding => finding.verdict) {
      [] => expect not samples.contains(graph, fragment)
      [:hit(atoms)] => expect samples.is_right_map(fragment, graph, atoms)
      [:unchecked] => expect work_limit <= 40
      else => panic("compound {i} appears twice")
    }
  }
}
