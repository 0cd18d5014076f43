import random
import ./collection
import ./fragment { Fragment }
import ./mark_model
import ./molecule { Molecule }
import ./notation
import ./plan { Plan }
import ./query { WorkLimit }
import ./ring_model { counted, random_aromatic_system, random_piece, redrawn }
import ./samples { collection_of }
import ./structure { Structure }
import /test/graphs { carbon_grid, carbon_ring, chain, grid_with_diagonal }

fn findings_of(take search: Search) -> List<Finding> {
  var findings = List<Finding>()
  while not search.is_done() {
    if search.take_turn() is some(finding) { findings.push(finding) }
  }

  findings
}

// Returns the names in the order they're reported, with a "?" after each that's unchecked.
fn report(
  compounds: [(Text, Text)],
  fragment: Str,
  work_limit: WorkLimit,
  after: Name? = none,
) -> Text {
  query = Query(collection_of(compounds), notation.parse_fragment(fragment), work_limit, after)
  findings_of(Search(query))
    .map(finding => "{finding.name}{if finding.verdict is :unchecked { "?" } else { "" }}")
    .join(" ")
}

test "easy matches come first, then stubborn ones, and the abandoned ones last" {
  compounds: List<(Text, Text)> = [
    ("a-hopeless", carbon_grid(7)),
    ("b-stubborn", grid_with_diagonal()),
    ("c-easy", carbon_ring(13)),
    ("d-slow-miss", carbon_grid(4)),
    ("e-screened-out", "O"),
    ("f-easy", carbon_ring(13)),
  ]
  expect report(compounds, carbon_ring(13), 200_000) == "c-easy f-easy b-stubborn a-hopeless?"
}

test "a compound is abandoned exactly at the work limit, and never if it's screened out" {
  compounds: List<(Text, Text)> = [("ethane", "C,C/0-1"), ("water", "O")]
  expect report(compounds, "C,C/0-1", 1) == "ethane?"
  expect report(compounds, "C,C/0-1", 2) == "ethane"
}

expect report([], "C", 1) == ""

test "a compound that's abandoned in its first turn still comes last" {
  expect report([("a", "C,C,O"), ("b", "O")], "O", 2) == "b a?"
  expect report([("a", carbon_grid(7)), ("b", carbon_ring(13))], carbon_ring(13), 5_000) == "b a?"
}

fn steps_needed(fragment: Str, compound: Str) -> Size {
  plan = Frozen.of(Plan(Frozen.of(notation.parse_fragment(fragment))))
  var comparison = Comparison(plan, Frozen.of(Structure(notation.parse(compound))))
  expect comparison.run_until(1_000_000) is not :undecided
  comparison.steps
}

test "a match that's found with its very last step comes before the abandoned compounds" {
  compounds: List<(Text, Text)> = [("a", carbon_grid(7)), ("b", grid_with_diagonal())]
  work_limit = steps_needed(carbon_ring(13), grid_with_diagonal())
  expect work_limit > 5_000
  expect report(compounds, carbon_ring(13), work_limit) == "b a?"
  expect report(compounds, carbon_ring(13), work_limit - 1) == "a? b?"
}

// Each compound is a grid with one diagonal, and where that is decides how long a match takes.
test "findings are ordered by the turns that they take, and then by name" (seed: u32) {
  var rng = random.new(seed)
  work_limit = 1 + rng.below(20_000)
  compounds = List.filled_by(6, i => {
    corner = 5 * rng.below(4) + rng.below(4)
    ("{i}", grid_with_diagonal(corner))
  })

  var hits = List<(Int, Text)>(), unchecked = List<Text>()
  for (name, graph) in compounds {
    steps = steps_needed(carbon_ring(13), graph)
    if steps <= work_limit {
      hits.push((steps.ceil_div(5_000), name))
    } else {
      unchecked.push("{name}?")
    }
  }

  expected = hits.sorted().map(((_, name)) => copy name) + unchecked
  expect report(compounds, carbon_ring(13), work_limit) == expected.join(" ")
}

fn search_graphs(graphs: [Molecule], fragment: Molecule, work_limit: WorkLimit) -> List<Finding> {
  search_for(graphs, samples.unmarked(fragment), work_limit)
}

// Each compound is named by its position.
fn search_for(graphs: [Molecule], fragment: Fragment, work_limit: WorkLimit) -> List<Finding> {
  compounds = collection_of(List.filled_by(graphs.size, i => ("{i}", notation.write(graphs[i]))))
  findings_of(Search(Query(compounds, fragment, work_limit)))
}

fn random_work_limit(edit rng: random.Rng) -> WorkLimit {
  if rng.below(2) == 0 { 1 + rng.below(40) } else { 1_000_000 }
}

fn expect_true_matches(graphs: [Molecule], fragment: Molecule, work_limit: WorkLimit) {
  findings = search_graphs(graphs, fragment, work_limit)
  for i, graph in graphs {
    match findings.filter(finding => finding.name == "{i}").map(finding => finding.verdict) {
      [] => expect not samples.contains(counted(graph), counted(fragment))
      [:hit(atoms)] => expect samples.is_right_map(counted(fragment), counted(graph), atoms)
      [:unchecked] => expect work_limit <= 40
      else => panic("compound {i} appears twice")
    }
  }
}

test "a search lists each true match once, whatever the work limit" (seed: u32) {
  var rng = random.new(seed)
  work_limit = random_work_limit(edit rng)
  fragment = samples.random_graph(edit rng, 4)
  graphs = List.filled_by(rng.below(12), _ => samples.random_graph(edit rng, 6))
  expect_true_matches(graphs, fragment, work_limit)
}

test "a search for a bond finds it as the rule for aromatic rings counts it" (seed: u32) {
  var rng = random.new(seed)
  graphs = List.filled_by(3, _ => random_aromatic_system(edit rng))
  for source in [graphs[0], counted(graphs[0])] {
    fragment = random_piece(edit rng, source)
    expect_true_matches(graphs, fragment, random_work_limit(edit rng))
  }
}

test "two drawings of the same aromatic rings find each other, and give the same results" (
  seed: u32,
) {
  set_time_limit(120s)
  var rng = random.new(seed)
  one = random_aromatic_system(edit rng)
  other = redrawn(edit rng, one)
  expect search_graphs([one], other, 1_000_000) is [Finding { verdict: :hit(atoms), .. }]
    and samples.is_right_map(counted(other), counted(one), atoms)

  work_limit = random_work_limit(edit rng)
  compounds = [one, other, random_aromatic_system(edit rng)]
  expect search_graphs(compounds, one, work_limit) == search_graphs(compounds, other, work_limit)
  for fragment in [one, other, random_piece(edit rng, one), random_piece(edit rng, counted(one))] {
    expect search_graphs([one], fragment, work_limit)
      == search_graphs([other], fragment, work_limit)
  }
}

test "a search with marks lists what the plain model says, whatever the work limit" (seed: u32) {
  set_time_limit(120s)
  var rng = random.new(seed)
  graphs = List.filled_by(3, _ => mark_model.random_compound(edit rng))
  compounds = graphs.map(graph => counted(graph))
  for source in [graphs[0], graphs[1], compounds[1], compounds[2]] {
    drawn = mark_model.random_sketch(edit rng, source)
    sketch = drawn.counted()
    work_limit = random_work_limit(edit rng)
    findings = search_for(graphs, notation.parse_fragment(drawn.text()), work_limit)
    for i, compound in compounds {
      match findings.filter(finding => finding.name == "{i}").map(finding => finding.verdict) {
        [] => expect not sketch.is_in(compound)
        [:hit(atoms)] => expect sketch.fits(compound, atoms)
        [:unchecked] => expect work_limit <= 40 and sketch.passes_screen(compound)
        else => panic("compound {i} appears twice")
      }
    }
  }
}

// ## Resuming

fn mixed_compounds() -> List<(Text, Text)> {
  [
    ("a", carbon_grid(7)),
    ("b", grid_with_diagonal()),
    ("c", carbon_ring(13)),
    ("d-slow-miss", carbon_grid(4)),
    ("e-screened-out", "O"),
    ("f-quick-miss", chain("C", "-", 14)),
    ("g", carbon_ring(13)),
    ("h", grid_with_diagonal()),
    ("i", carbon_grid(7)),
  ]
}

fn report_after(name: Name?) -> Text { report(mixed_compounds(), carbon_ring(13), 200_000, name) }

test report_after {
  none             => "c g b h a? i?"
  "c"              => "g b h a? i?"
  "g"              => "b h a? i?"
  "b"              => "h a? i?"
  "h"              => "a? i?"
  "a"              => "i?"
  "i"              => ""
  "d-slow-miss"    => "g b h a? i?"
  "e-screened-out" => "g b h a? i?"
  "f-quick-miss"   => "g b h a? i?"
}

expect steps_needed(carbon_ring(13), carbon_grid(4)) > 5_000
expect report_after("nobody") fails collection.Refusal.no_such_compound

// These take from one turn to several, and the first grid has no match.
fn random_compound(edit rng: random.Rng) -> Text {
  corner = 5 * rng.below(4) + rng.below(4)
  match rng.below(8) {
    0 => carbon_grid(4)
    1 => "O"
    2 | 3 => carbon_ring(13)
    else => grid_with_diagonal(corner)
  }
}

test "wherever a search breaks off, resuming it gives just the rest" (seed: u32) {
  set_time_limit(120s)
  var rng = random.new(seed)
  work_limit = if rng.below(2) == 0 { 1 + rng.below(20_000) } else { 5_000 * (1 + rng.below(4)) }
  compounds = collection_of(List.filled_by(7, i => ("{i}", random_compound(edit rng))))
  fragment = notation.parse_fragment(carbon_ring(13))

  whole = findings_of(Search(Query(compounds, fragment, work_limit)))
  easy_hits = findings_of(Search(Query(compounds, fragment, min(work_limit, 5_000))))
    .filter(finding => finding.verdict is :hit(_))

  for i in 0..7 {
    name = "{i}"
    rest = findings_of(Search(Query(compounds, fragment, work_limit, name)))
    if whole.find_where(finding => finding.name == name) is some(at) {
      expect rest == whole[at + 1..]
    } else {
      expect rest == whole.filter(finding => finding.name > name or not easy_hits.has(finding))
    }
  }
}

test "the next easy hit doesn't wait for the compounds before the named one" {
  earlier = List.filled_by(50, i => ("grid {i}", carbon_grid(7)))
  compounds = collection_of(earlier + [("ring 1", carbon_ring(13)), ("ring 2", carbon_ring(13))])
  fragment = notation.parse_fragment(carbon_ring(13))
  var search = Search(Query(compounds, fragment, 1_000_000_000_000, "ring 1"))
  expect search.take_turn() is none
  expect search.take_turn() is some(Finding { name: "ring 2", .. })
}
