// Recognizes aromatic rings, however their bonds are drawn.
part proofs/rings

import ./aromaticity {
  are_bonded, counted_kind, is_along, is_along_aromatic_ring, is_aromatic_ring, may_take_part,
  next_atom, total_score,
}
import ./elements { carbon, nitrogen, oxygen, sulfur }
import ./molecule { Bond, BondKind, Link, Molecule }

const smallest_ring = 5
const largest_ring = 7
const max_bonds_per_ring_atom = 3
const aromatic_total = 6

type Score = Int where 0 <= it <= 2

// All that's needed to follow paths through a graph. An atom has no score here if it can't be in an
// aromatic ring.
type ScoredGraph { graph: ProofOnly<Molecule>, links: List<List<Link>>, scores: List<Score?> }
  claim @graph.has_links(@links) and @scores.size == @links.size
  claim every atom, found in @scores { is_ring_score(@graph, atom, found) }

// Returns the kind that each of the graph's bonds counts as.
pub fn counted_kinds(graph: Molecule) -> List<BondKind> {
  claim result.size == graph.bonds.size
  claim every i, bond in graph.bonds { result[i] == counted_kind(graph, bond) }
  claim terminates

  links = graph.links()
  scores = List.filled_by(links.size, atom => ring_score(graph, links, atom))
  scored = ScoredGraph { graph: proof_only(graph), links, scores }
  graph.bonds.map(bond => {
    if bond.kind is :aromatic or scored.is_along_ring(bond) { :aromatic } else { bond.kind }
  })
}

fn ring_score(graph: Molecule, links: [List<Link>], atom: Int) -> Score? {
  proved require graph.has_links(links) and 0 <= atom < links.size
  claim is_ring_score(graph, atom, result)

  element = graph.atoms[atom]
  own = links[atom]
  is_heteroatom = element == nitrogen or element == oxygen or element == sulfur
  if not (element == carbon or is_heteroatom) or own.size > max_bonds_per_ring_atom { return none }

  if own.any(
    link => link.kind is :double and graph.atoms[link.atom] == oxygen and links[link.atom].size == 1
  ) {
    return 0
  }

  if own.any(link => link.kind is :double | :aromatic) { return 1 }
  if is_heteroatom { 2 } else { none }
}

fn ScoredGraph.is_along_ring(self, bond: Bond) -> Bool {
  proved require @graph.bonds.has(bond)
  claim result == is_along_aromatic_ring(@graph, bond)
  claim terminates

  proof some_ring_begins_with(@graph, bond)
  (some(first), some(second)) = (@scores[bond.low], @scores[bond.high]) else return false
  var path: List<Int> = [bond.low, bond.high]
  @begins_ring(edit path, first + second)
}

// `total` is the sum of the path's scores. A path has at most two ways to go on from each atom, so
// however tangled the graph is, this visits at most 63 paths for one bond.
fn ScoredGraph.begins_ring(self, edit path: List<Int>, total: Int) -> Bool {
  proved require is_path(@graph, path) and total == total_score(@graph, path)
  claim result == can_close(@graph, old path)
  claim path == old path
  claim terminates
  decreases largest_ring - path.size

  own = @links[path[path.size - 1]]
  for done, link in own {
    invariant path == old path
    invariant every each in own[..done] { is_dead_end(@graph, path, each.atom) }

    if link.atom == path[0] and path.size >= smallest_ring and total == aromatic_total {
      proof closed_path_is_ring(@graph, path)
      return true
    }

    proof next_atom_fits(@graph, path, link.atom)
    score = @scores[link.atom] else continue
    if path.size == largest_ring or total + score > aromatic_total or path.has(link.atom) {
      continue
    }

    proof longer_path(@graph, path, link.atom)
    path.push(link.atom)

    // allow(deep-input): each call adds an atom, and a path has at most seven.
    is_found = @begins_ring(edit path, total + score)
    _ = path.pop()
    if is_found { return true }
  }

  proof no_way_on(@graph, @links, path)
  false
}

// ## What the claims mean

spec fn is_ring_score(graph: Molecule, atom: Int, found: Score?) -> Bool {
  if found is some(value) {
    may_take_part(graph, atom) and aromaticity.score(graph, atom) is some(right) and value == right
  } else {
    not is_scored(graph, atom)
  }
}

spec fn is_scored(graph: Molecule, atom: Int) -> Bool {
  may_take_part(graph, atom) and aromaticity.score(graph, atom) is not none
}

// Whether a ring could begin with these atoms, for all that can be told without closing it.
spec fn is_path(graph: Molecule, path: [Int]) -> Bool {
  2 <= path.size <= 7
    and path.all_distinct(atom => atom)
    and every atom in path { is_scored(graph, atom) }
    and every i in 1..path.size { are_bonded(graph, path[i - 1], path[i]) }
}

// Whether some aromatic ring begins with these atoms.
spec fn can_close(graph: Molecule, path: [Int]) -> Bool {
  any ring: List<Int> { is_aromatic_ring(graph, ring) and path.is_prefix_of(ring) }
}

// Whether no aromatic ring goes on from the path to this atom, or is closed by it.
spec fn is_dead_end(graph: Molecule, path: [Int], atom: Int) -> Bool {
  not can_close(graph, path + [atom])
    and not (path.first() == some(atom) and is_aromatic_ring(graph, path))
}
