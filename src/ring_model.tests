// A slow, plain model of README.md's rule for aromatic rings, and graphs to try it on. It uses none
// of the server's code for that rule.
import random
import ./elements
import ./molecule { Bond, BondKind, Molecule }

// Returns the graph with each bond as the rule counts it.
pub fn counted(graph: Molecule) -> Molecule {
  rings = aromatic_rings(graph)
  Molecule(graph.atoms, graph.bonds.map(bond => if is_along_any(bond, rings) {
    Bond { ..bond, kind: :aromatic }
  } else {
    bond
  }))
}

// Each ring is listed from each of its atoms, in both directions.
pub fn aromatic_rings(graph: Molecule) -> List<List<Int>> {
  scores = List.filled_by(graph.atoms.size, atom => score(graph, atom))
  neighbors = List.filled_by(graph.atoms.size, atom => neighbors_of(graph, atom))
  var paths: List<List<Int>> = List.filled_by(graph.atoms.size, atom => [atom])
  var rings = List<List<Int>>()
  for size in 2..=7 {
    paths = paths.flat_map(
      path => neighbors[path[size - 2]]
        .filter(next => not path.has(next))
        .map(next => path + [next])
    )
    if size >= 5 {
      rings.append(paths.filter(path => neighbors[path[0]].has(path[size - 1])))
    }
  }

  rings.filter(ring => {
    ring_scores = ring.filter_map(atom => scores[atom])
    ring.all(atom => symbol(graph, atom) is "C" | "N" | "O" | "S" and neighbors[atom].size <= 3)
      and ring_scores.size == ring.size
      and ring_scores.sum() == 6
  })
}

fn score(graph: Molecule, atom: Int) -> Int? {
  bonds = bonds_at(graph, atom)
  for bond in bonds {
    other = far_end(bond, atom)
    if bond.kind is :double and symbol(graph, other) == "O" and bonds_at(graph, other).size == 1 {
      return 0
    }
  }

  if bonds.any(bond => bond.kind is :double | :aromatic) { return 1 }
  if symbol(graph, atom) is "N" | "O" | "S" { return 2 }
  none
}

fn symbol(graph: Molecule, atom: Int) -> Str { elements.symbol(graph.atoms[atom]) }

fn bonds_at(graph: Molecule, atom: Int) -> List<Bond> {
  graph.bonds.filter(bond => bond.low == atom or bond.high == atom)
}

fn far_end(bond: Bond, atom: Int) -> Int {
  if bond.low == atom { bond.high } else { bond.low }
}

fn neighbors_of(graph: Molecule, atom: Int) -> List<Int> {
  bonds_at(graph, atom).map(bond => far_end(bond, atom))
}

// Some listing of a ring begins with each of its bonds.
fn is_along_any(bond: Bond, rings: [List<Int>]) -> Bool {
  rings.any(ring => ring[0] == bond.low and ring[1] == bond.high)
}

// ## Graphs

// These repeat what makes a ring aromatic, so that many are, and many others nearly are.
const ring_symbols = "C C C C C C C C C C C C C C N N N O S P"
const outer_symbols = "O O O O C N S H"
const bond_symbols = "- - - - - - - = = = = : : : : #"

// It has a ring of four to eight atoms, up to two more paths across that, and some side chains.
pub fn random_ring_system(edit rng: random.Rng) -> Molecule {
  var size = 4 + rng.below(5)
  var pairs = List.filled_by(size, atom => (atom, (atom + 1) % size))
  for _ in 0..rng.below(3) {
    var last = rng.below(size)
    end = if rng.below(2) == 0 { (last + 1) % size } else { rng.below(size) }
    for _ in 0..rng.below(5) {
      pairs.push((last, size))
      last = size
      size += 1
    }

    if last != end and not pairs.has((last, end)) and not pairs.has((end, last)) {
      pairs.push((last, end))
    }
  }

  var symbols = List.filled_by(size, _ => one_of(edit rng, ring_symbols))
  for _ in 0..rng.below(4) {
    pairs.push((rng.below(symbols.size), symbols.size))
    symbols.push(one_of(edit rng, outer_symbols))
  }

  var numbers = List.filled_by(symbols.size, atom => atom)
  rng.shuffle(edit numbers)
  var atoms = List.filled(symbols.size, elements.Element(1))
  for atom, word in symbols {
    atoms[numbers[atom]] = elements.from_symbol(word) else panic("{word} isn't an element")
  }

  Molecule(
    atoms,
    pairs.map(((a, b)) => Bond.between(numbers[a], numbers[b], random_kind(edit rng))),
  )
}

pub fn random_aromatic_system(edit rng: random.Rng) -> Molecule {
  loop {
    graph = random_ring_system(edit rng)
    if not aromatic_rings(graph).is_empty() { return graph }
  }
}

// Returns a drawing that has the same aromatic rings, and differs only along them.
pub fn redrawn(edit rng: random.Rng, graph: Molecule) -> Molecule {
  rings = aromatic_rings(graph)
  loop {
    other = Molecule(graph.atoms, graph.bonds.map(bond => {
      is_changed = is_along_any(bond, rings) and rng.below(2) == 0
      if is_changed { Bond { ..bond, kind: random_kind(edit rng) } } else { bond }
    }))

    if aromatic_rings(other) == rings { return other }
  }
}

// Returns one of the graph's bonds and its two atoms.
pub fn random_piece(edit rng: random.Rng, graph: Molecule) -> Molecule {
  bond = graph.bonds[rng.below(graph.bonds.size)]
  Molecule([graph.atoms[bond.low], graph.atoms[bond.high]], [Bond.between(0, 1, bond.kind)])
}

fn random_kind(edit rng: random.Rng) -> BondKind {
  word = one_of(edit rng, bond_symbols)
  BondKind.all.first_where(kind => kind.symbol == word) else panic("{word} isn't a bond")
}

fn one_of(edit rng: random.Rng, words: Str) -> Text {
  choices = words.words().list()
  choices[rng.below(choices.size)]
}
