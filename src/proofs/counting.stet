// Lemmas that say that a compound has at least as many of each thing as a fragment that it
// contains, and no more at a closed atom.
import ../elements { Element }
import ../fragment { Fragment, has_all_drawn, has_nothing_more, is_match, lands_on }
import ../molecule { Bond, Molecule }

// If each true item of `few` has a true item of `many` to itself, `many` has at least as many.
proof fn injection_of_flags(few: [Bool], many: [Bool], image: [Int]) {
  require image.size == few.size
  require every i, at in image {
    if few[i] { 0 <= at < many.size and many[at] }
  }

  require every j in 0..image.size {
    every i in 0..j {
      if few[i] and few[j] { image[i] != image[j] }
    }
  }

  claim few.count(flag => flag) <= many.count(flag => flag)
  decreases few.size

  if few.size > 0 {
    last = few.size - 1
    rest = if few[last] { many.with_item_at(image[last], false) } else { many }
    injection_of_flags(few[..last], rest, image[..last])
  }
}

pub proof fn has_enough_atoms(
  fragment: Fragment,
  compound: Molecule,
  atoms: [Int],
  element: Element,
) {
  require is_match(fragment, compound, atoms)
  claim fragment.atoms.count(atom => atom.choice == :only(element))
    <= compound.atoms.count(each => each == element)

  injection_of_flags(
    fragment.atoms.map(atom => atom.choice == :only(element)),
    compound.atoms.map(each => each == element),
    atoms,
  )
}

pub spec fn is_matched_by(fragment: Fragment, bond: Bond, target: Bond, atoms: [Int]) -> Bool {
  lands_on(bond, target, atoms) and fragment.choice_for(bond).allows(target.kind)
}

proof fn bonds_are_in_order(graph: Molecule, i: Int, j: Int) {
  require 0 <= i < j < graph.bonds.size
  claim graph.bonds[i].low < graph.bonds[j].low
    or (graph.bonds[i].low == graph.bonds[j].low and graph.bonds[i].high < graph.bonds[j].high)
  decreases j - i

  if i + 1 < j { bonds_are_in_order(graph, i, j - 1) }
}

// `few` and `many` say which bonds count, in the fragment and in the compound.
pub proof fn has_enough_bonds(
  fragment: Fragment,
  compound: Molecule,
  atoms: [Int],
  few: [Bool],
  many: [Bool],
) {
  require has_all_drawn(fragment, compound, atoms)
  require few.size == fragment.bonds().size, many.size == compound.bonds.size
  require every i, bond in fragment.bonds() {
    every j, target in compound.bonds {
      if is_matched_by(fragment, bond, target, atoms) and few[i] { many[j] }
    }
  }

  claim few.count(flag => flag) <= many.count(flag => flag)

  image = fragment.bonds().map(
    bond => compound.bonds.find_where(target => is_matched_by(fragment, bond, target, atoms)) else 0
  )

  prove every j in 0..image.size {
    every i in 0..j { image[i] != image[j] }
  } by {
    bonds_are_in_order(fragment.outline.counted, i, j)
  }

  injection_of_flags(few, many, image)
}

pub proof fn has_enough_degree(fragment: Fragment, compound: Molecule, atoms: [Int], atom: Int) {
  require is_match(fragment, compound, atoms), 0 <= atom < atoms.size
  claim fragment.outline.counted.degree(atom) <= compound.degree(atoms[atom])

  has_enough_bonds(
    fragment,
    compound,
    atoms,
    fragment.bonds().map(bond => bond.touches(atom)),
    compound.bonds.map(bond => bond.touches(atoms[atom])),
  )
}

// ## Closed atoms

// An atom that has no more bonds to heavy atoms than the fragment draws has none but those.
pub proof fn few_bonds_are_all_drawn(
  fragment: Fragment,
  compound: Molecule,
  atoms: [Int],
  atom: Int,
) {
  require has_all_drawn(fragment, compound, atoms), 0 <= atom < atoms.size
  require compound.heavy_degree(atoms[atom]) <= fragment.outline.counted.heavy_degree(atom)
  claim has_nothing_more(fragment, compound, atoms, atom)

  prove every j, target in compound.bonds {
    if compound.is_heavy_bond(target, atoms[atom]) {
      any bond in fragment.bonds() { bond.touches(atom) and lands_on(bond, target, atoms) }
    }
  } by {
    if compound.is_heavy_bond(target, atoms[atom]) and not any bond in fragment.bonds() {
      bond.touches(atom) and lands_on(bond, target, atoms)
    } {
      undrawn_bond_is_one_more(fragment, compound, atoms, atom, j)
    }
  }
}

proof fn undrawn_bond_is_one_more(
  fragment: Fragment,
  compound: Molecule,
  atoms: [Int],
  atom: Int,
  at: Int,
) {
  require has_all_drawn(fragment, compound, atoms), 0 <= atom < atoms.size
  require 0 <= at < compound.bonds.size, compound.is_heavy_bond(compound.bonds[at], atoms[atom])
  require every bond in fragment.bonds() {
    not (bond.touches(atom) and lands_on(bond, compound.bonds[at], atoms))
  }

  claim fragment.outline.counted.heavy_degree(atom) < compound.heavy_degree(atoms[atom])

  hydrogens_agree(fragment, compound, atoms)
  few = fragment.bonds().map(bond => fragment.outline.counted.is_heavy_bond(bond, atom))
  many = compound.bonds.map(bond => compound.is_heavy_bond(bond, atoms[atom]))
  has_enough_bonds(fragment, compound, atoms, few, many.with_item_at(at, false))
}

pub proof fn drawn_bonds_are_few(fragment: Fragment, compound: Molecule, atoms: [Int], atom: Int) {
  require has_all_drawn(fragment, compound, atoms), 0 <= atom < atoms.size
  require has_nothing_more(fragment, compound, atoms, atom)
  claim compound.heavy_degree(atoms[atom]) <= fragment.outline.counted.heavy_degree(atom)

  hydrogens_agree(fragment, compound, atoms)
  few = compound.bonds.map(bond => compound.is_heavy_bond(bond, atoms[atom]))
  many = fragment.bonds().map(bond => fragment.outline.counted.is_heavy_bond(bond, atom))
  image = compound.bonds.map(
    target => fragment.bonds()
        .find_where(bond => bond.touches(atom) and lands_on(bond, target, atoms))
      else 0
  )

  prove every j in 0..image.size {
    every i in 0..j {
      if few[i] and few[j] { image[i] != image[j] }
    }
  } by {
    bonds_are_in_order(compound, i, j)
  }

  injection_of_flags(few, many, image)
}

// No list has hydrogen, and `*` isn't one.
proof fn hydrogens_agree(fragment: Fragment, compound: Molecule, atoms: [Int]) {
  require has_all_drawn(fragment, compound, atoms)
  claim every i, atom in atoms {
    compound.is_heavy(atom) == fragment.outline.counted.is_heavy(i)
  }
}
