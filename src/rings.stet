// Recognizes aromatic rings, however their bonds are drawn.
import ./elements { Element, carbon, nitrogen, oxygen, sulfur }
import ./molecule { Bond, BondKind, Link, Molecule }

const smallest_ring = 5
const largest_ring = 7
const max_bonds_per_ring_atom = 3
const aromatic_total = 6

type Score = Int where 0 <= it <= 2

// Returns the kind that each of the graph's bonds counts as.
pub fn counted_kinds(graph: Molecule) -> List<BondKind> {
  links = graph.links()
  scores = List.filled_by(links.size, atom => ring_score(graph, links, atom))
  graph.bonds.map(bond => {
    if bond.kind is :aromatic or is_along_ring(links, scores, bond) { :aromatic } else { bond.kind }
  })
}

// Returns none if the atom can't be in an aromatic ring.
fn ring_score(graph: Molecule, links: [List<Link>], atom: Int) -> Score? {
  element = graph.atoms[atom]
  own = links[atom]
  is_heteroatom = element == nitrogen or element == oxygen or element == sulfur
  if not (element == carbon or is_heteroatom) or own.size > max_bonds_per_ring_atom { return none }

  if own.any(
    link => link.kind is :double and graph.atoms[link.atom] == oxygen and links[link.atom].size == 1
  ) {
    return 0
  }

  if own.any(link => link.kind is :double | :aromatic) { return 1 }
  if is_heteroatom { 2 } else { none }
}

fn is_along_ring(links: [List<Link>], scores: [Score?], bond: Bond) -> Bool {
  (some(first), some(second)) = (scores[bond.low], scores[bond.high]) else return false
  var path: List<Int> = [bond.low, bond.high]
  begins_ring(links, scores, edit path, first + second)
}

// Whether some aromatic ring begins with `path`, whose scores add up to `total`. A path has at most
// two ways to go on from each atom, so however tangled the graph is, this visits at most 63 paths.
fn begins_ring(links: [List<Link>], scores: [Score?], edit path: List<Int>, total: Int) -> Bool {
  for link in links[path[path.size - 1]] {
    if link.atom == path[0] and path.size >= smallest_ring and total == aromatic_total {
      return true
    }

    score = scores[link.atom] else continue
    if path.size == largest_ring or total + score > aromatic_total or path.has(link.atom) {
      continue
    }

    path.push(link.atom)
    is_found = begins_ring(links, scores, edit path, total + score)
    _ = path.pop()
    if is_found { return true }
  }

  false
}
