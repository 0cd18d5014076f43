import ./collection { Collection }
import ./notation
import ./samples { carbon_grid, carbon_ring, collection_of }

// The grid is hopeless for a ring of thirteen. The ring's name comes last, so a search that has
// found it has only the grid left.
fn library(small_compounds: Size) -> Frozen<Collection> {
  collection_of(
    List.filled_by(small_compounds, i => ("ethanol {i}", "C,C,O/0-1,1-2"))
      + [("grid", carbon_grid(7)), ("ring", carbon_ring(13))]
  )
}

fn Session.begin(edit self, tag: Tag, compounds: Frozen<Collection>, fragment: Str) {
  @open(tag, Query(compounds, Frozen.of(notation.parse(fragment)), 200_000), 1_000)
}

test "a quick search isn't held up by a stubborn one on the same connection" {
  compounds = library(500)
  var session = Session()
  session.begin("stubborn", compounds, carbon_ring(13))
  while session.take_turns().is_empty() {}

  // Screening the whole collection is a small part of the work that the grid still needs.
  session.begin("quick", compounds, "N")
  var notices = List<Notice>()
  while notices.is_empty() { notices = session.take_turns() }

  expect notices == [:done("quick", 0, 0)]
}
