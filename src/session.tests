import ./collection { Collection }
import ./notation
import ./samples { collection_of }
import /test/graphs { carbon_grid, carbon_ring }

// The grid is hopeless for a ring of thirteen. The ring's name comes last, so a search that has
// found it has only the grid left.
fn library(small_compounds: Size) -> Frozen<Collection> {
  collection_of(
    List.filled_by(small_compounds, i => ("ethanol {i}", "C,C,O/0-1,1-2"))
      + [("grid", carbon_grid(7)), ("ring", carbon_ring(13))]
  )
}

fn Session.begin(edit self, tag: Tag, compounds: Frozen<Collection>, fragment: Str) {
  @open(tag, Query(compounds, notation.parse_fragment(fragment), 200_000), 1_000)
}

test "a quick search isn't held up by a stubborn one on the same connection" {
  compounds = library(500)
  var session = Session()
  session.begin("stubborn", compounds, carbon_ring(13))
  while session.take_turns().is_empty() {}

  // Screening the whole collection is a small part of the work that the grid still needs.
  session.begin("quick", compounds, "N")
  var notices = List<Notice>()
  while notices.is_empty() { notices = session.take_turns() }

  expect notices == [:done("quick", 0, 0)]
}

type Neighbors = Int where 0 <= it <= 15
type SmallCompounds = Int where 0 <= it <= 400

table Quick    | fragment: Str {
  screened_out | "N"
  found        | "C,O/0-1"
}

// A round gives each stubborn search 5,000 steps, which is time enough for dozens of small
// compounds. This counts rounds, so it doesn't rely on the search's own measure of its effort.
test "each round gets a quick search through many compounds, whatever runs beside it" (
  neighbors: Neighbors,
  small_compounds: SmallCompounds,
  quick: Quick,
) {
  compounds = library(small_compounds)
  var session = Session()
  for i in 0..neighbors { session.begin("stubborn-{i}", compounds, carbon_ring(13)) }
  session.begin("quick", compounds, quick.fragment)

  for _ in 0..=small_compounds / 40 { _ = session.take_turns() }
  expect not session.feeds.has("quick")
}
