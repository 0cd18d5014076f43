// Lemmas that say that following paths from a bond finds just the aromatic rings that it's along.
part of rings

proof fn closed_path_is_ring(graph: Molecule, path: [Int]) {
  require is_path(graph, path), path.size >= 5, total_score(graph, path) == 6
  require are_bonded(graph, path[path.size - 1], path[0])
  claim can_close(graph, path)
}

proof fn next_atom_fits(graph: Molecule, path: [Int], atom: Int) {
  claim if can_close(graph, path + [atom]) {
    path.size < 7
      and is_scored(graph, atom)
      and not path.has(atom)
      and total_score(graph, path) + (aromaticity.score(graph, atom) else 0) <= 6
  }

  longer = path + [atom]
  prove every ring: List<Int> {
    if is_aromatic_ring(graph, ring) and longer.is_prefix_of(ring) {
      ring[path.size] == atom and not path.has(atom) and total_score(graph, longer) <= 6
    }
  } by {
    prove total_score(graph, ring[longer.size..]) >= 0
  }
}

proof fn longer_path(graph: Molecule, path: [Int], atom: Int) {
  require is_path(graph, path), path.size < 7, is_scored(graph, atom), not path.has(atom)
  require are_bonded(graph, path[path.size - 1], atom)
  claim is_path(graph, path + [atom])
  claim total_score(graph, path + [atom])
    == total_score(graph, path) + (aromaticity.score(graph, atom) else 0)
  claim if can_close(graph, path + [atom]) { can_close(graph, path) }
}

proof fn no_way_on(graph: Molecule, links: [List<Link>], path: [Int]) {
  require graph.has_links(links), is_path(graph, path)
  require every link in links[path[path.size - 1]] { is_dead_end(graph, path, link.atom) }
  claim not can_close(graph, path)

  prove every ring: List<Int> {
    not (is_aromatic_ring(graph, ring) and path.is_prefix_of(ring))
  } by {
    if is_aromatic_ring(graph, ring) and path.is_prefix_of(ring) {
      last = path.size - 1
      next = next_atom(ring, last)
      prove are_bonded(graph, path[last], next)
      prove is_dead_end(graph, path, next)
    }
  }
}

// A ring can be written from any of its atoms, and in either direction.
proof fn some_ring_begins_with(graph: Molecule, bond: Bond) {
  claim is_along_aromatic_ring(graph, bond) == can_close(graph, [bond.low, bond.high])

  prove every ring: List<Int> {
    if is_aromatic_ring(graph, ring) {
      every i, atom in ring {
        if bond.joins(atom, next_atom(ring, i)) { can_close(graph, [bond.low, bond.high]) }
      }
    }
  } by {
    prove every i, atom in ring {
      if bond.joins(atom, next_atom(ring, i)) { can_close(graph, [bond.low, bond.high]) }
    } by {
      begins_either_way(graph, ring, i)
    }
  }
}

proof fn begins_either_way(graph: Molecule, ring: [Int], i: Int) {
  require is_aromatic_ring(graph, ring), 0 <= i < ring.size
  claim can_close(graph, [ring[i], next_atom(ring, i)])
    and can_close(graph, [next_atom(ring, i), ring[i]])

  turned = ring[i..] + ring[..i]
  turned_ring(graph, ring, i)
  prove [ring[i], next_atom(ring, i)].is_prefix_of(turned)

  turned_ring(graph, turned, 2)
  backward = (turned[2..] + turned[..2]).reversed()
  reversed_ring(graph, turned[2..] + turned[..2])
  prove [next_atom(ring, i), ring[i]].is_prefix_of(backward)
}

proof fn turned_ring(graph: Molecule, ring: [Int], i: Int) {
  require is_aromatic_ring(graph, ring), 0 <= i < ring.size
  claim is_aromatic_ring(graph, ring[i..] + ring[..i])
}

proof fn reversed_ring(graph: Molecule, ring: [Int]) {
  require is_aromatic_ring(graph, ring)
  claim is_aromatic_ring(graph, ring.reversed())
}
