// Graphs of any size, as they are written in a request, for the scripts and the tests in src/.

pub fn chain(atom: Str, bond: Str, size: Size) -> Text {
  uniform(atom, size, List.filled_by(size - 1, i => "{i}{bond}{i + 1}"))
}

pub fn ring(atom: Str, size: Size) -> Text {
  uniform(atom, size, List.filled_by(size, i => "{i}-{(i + 1) % size}"))
}

pub fn carbon_ring(size: Size) -> Text { ring("C", size) }

// A square grid has no ring of an odd size, but it takes a long search to find that out.
pub fn carbon_grid(side: Size) -> Text {
  var bonds = List<Text>()
  for i in 0..side * side {
    if i % side > 0 { bonds.push("{i - 1}-{i}") }
    if i >= side { bonds.push("{i - side}-{i}") }
  }

  uniform("C", side * side, bonds)
}

// The diagonal gives a grid odd rings, but they aren't found at once. It goes down and to the right
// from `corner`, which by default is in the grid's last square.
pub fn grid_with_diagonal(corner: Int = 18) -> Text { "{carbon_grid(5)},{corner}-{corner + 6}" }

// Each nitrogen has a bond to all of those within reach.
pub fn crowded_chain(size: Size, reach: Size) -> Text {
  var bonds = List<Text>()
  for atom in 0..size {
    for other in max(atom - reach, 0)..atom { bonds.push("{other}-{atom}") }
  }

  uniform("N", size, bonds)
}

// A graph whose atoms are all alike.
fn uniform(atom: Str, count: Size, bonds: [Text]) -> Text {
  "{List.filled(count, atom).join(",")}/{bonds.join(",")}"
}
