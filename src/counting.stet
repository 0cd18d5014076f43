// Lemmas that say that a compound has at least as many of each thing as a fragment that it
// contains.
import ./elements { Element }
import ./fragment { Fragment, is_match, lands_on }
import ./molecule { Bond, Molecule }

// If each true item of `few` has a true item of `many` to itself, `many` has at least as many.
proof fn injection_of_flags(few: [Bool], many: [Bool], image: [Int]) {
  require image.size == few.size, image.all_distinct(at => at)
  require every i, at in image { 0 <= at < many.size and (many[at] or not few[i]) }
  claim few.count(flag => flag) <= many.count(flag => flag)
  decreases few.size

  if few.size > 0 {
    last = few.size - 1
    injection_of_flags(few[..last], many.with_item_at(image[last], false), image[..last])
  }
}

pub proof fn has_enough_atoms(
  fragment: Fragment,
  compound: Molecule,
  atoms: [Int],
  element: Element,
) {
  require is_match(fragment, compound, atoms)
  claim fragment.atoms.count(atom => atom.choice == :only(element))
    <= compound.atoms.count(each => each == element)

  injection_of_flags(
    fragment.atoms.map(atom => atom.choice == :only(element)),
    compound.atoms.map(each => each == element),
    atoms,
  )
}

pub spec fn is_matched_by(fragment: Fragment, bond: Bond, target: Bond, atoms: [Int]) -> Bool {
  lands_on(bond, target, atoms) and fragment.choice_for(bond).allows(target.kind)
}

proof fn bonds_are_in_order(graph: Molecule, i: Int, j: Int) {
  require 0 <= i < j < graph.bonds.size
  claim graph.bonds[i].low < graph.bonds[j].low
    or (graph.bonds[i].low == graph.bonds[j].low and graph.bonds[i].high < graph.bonds[j].high)
  decreases j - i

  if i + 1 < j { bonds_are_in_order(graph, i, j - 1) }
}

// `few` and `many` say which bonds count, in the fragment and in the compound.
pub proof fn has_enough_bonds(
  fragment: Fragment,
  compound: Molecule,
  atoms: [Int],
  few: [Bool],
  many: [Bool],
) {
  require is_match(fragment, compound, atoms)
  require few.size == fragment.bonds().size, many.size == compound.bonds.size
  require every i, bond in fragment.bonds() {
    every j, target in compound.bonds {
      if is_matched_by(fragment, bond, target, atoms) and few[i] { many[j] }
    }
  }

  claim few.count(flag => flag) <= many.count(flag => flag)

  image = fragment.bonds().map(
    bond => compound.bonds.find_where(target => is_matched_by(fragment, bond, target, atoms)) else 0
  )

  prove every j in 0..image.size {
    every i in 0..j { image[i] != image[j] }
  } by {
    bonds_are_in_order(fragment.outline.counted, i, j)
  }

  injection_of_flags(few, many, image)
}

pub proof fn has_enough_degree(fragment: Fragment, compound: Molecule, atoms: [Int], atom: Int) {
  require is_match(fragment, compound, atoms), 0 <= atom < atoms.size
  claim fragment.outline.counted.degree(atom) <= compound.degree(atoms[atom])

  has_enough_bonds(
    fragment,
    compound,
    atoms,
    fragment.bonds().map(bond => bond.touches(atom)),
    compound.bonds.map(bond => bond.touches(atoms[atom])),
  )
}
