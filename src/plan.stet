// The order in which a fragment's atoms are placed on a compound, and what each of them needs.
import ./proofs/counting
import ./elements { Element, carbon }
import ./fragment {
  Atom, ElementChoice, Fragment, KindChoice, are_joined, has_all_drawn, has_nothing_more, is_match,
}
import ./molecule { Link, Molecule }

// A bond to the atom of an earlier slot.
pub data Tie { slot: Int, choice: KindChoice }

// One atom of the fragment.
pub data Slot {
  atom: Int,
  choice: ElementChoice,
  degree: Int,  // How many bonds it has.
  // A closed atom's bonds to heavy atoms are all matched by the time the slots are filled, so one
  // more than it has is one too many. That can be told as soon as the atom is tried.
  max_heavy_degree: Int?,
  ties: List<Tie>,
}

pub type Plan {
  pub readonly fragment: Frozen<Fragment>,
  pub readonly slots: List<Slot>,
  slot_of_atom: List<Int>,
}
  claim @slots.size == @slot_of_atom.size == @fragment.atoms.size
  claim every atom, at in @slot_of_atom { 0 <= at < @slots.size and @slots[at].atom == atom }

  // A slot asks for nothing that the fragment doesn't have.
  claim every at, slot in @slots {
    0 <= slot.atom < @slots.size
      and @slot_of_atom[slot.atom] == at
      and slot.choice == @fragment.atoms[slot.atom].choice
      and slot.degree == @fragment.outline.counted.degree(slot.atom)
  }
  claim every at, slot in @slots {
    every tie in slot.ties {
      0 <= tie.slot < at and has_tie(@fragment.value, slot.atom, @slots[tie.slot].atom, tie.choice)
    }
  }

  // Just the closed atoms have a limit.
  claim every slot in @slots {
    if slot.max_heavy_degree is some(limit) {
      @fragment.atoms[slot.atom].is_closed
        and limit == @fragment.outline.counted.heavy_degree(slot.atom)
    } else {
      not @fragment.atoms[slot.atom].is_closed
    }
  }

  // Each of the fragment's bonds is asked for.
  claim every bond in @fragment.bonds() {
    is_tied(@slots, @slot_of_atom[bond.low], @slot_of_atom[bond.high], @fragment.choice_for(bond))
  }

spec fn has_tie(fragment: Fragment, a: Int, b: Int, choice: KindChoice) -> Bool {
  any bond in fragment.bonds() { bond.joins(a, b) and choice == fragment.choice_for(bond) }
}

spec fn is_tied(slots: [Slot], a: Int, b: Int, choice: KindChoice) -> Bool {
  0 <= max(a, b) < slots.size
    and any tie in slots[max(a, b)].ties { tie.slot == min(a, b) and tie.choice == choice }
}

pub fn Plan.new(fragment: Frozen<Fragment>) -> Plan {
  claim identical(result.fragment, fragment)

  outline = fragment.outline.counted
  links = outline.links()
  order = choose_order(fragment.atoms, links)
  slot_of_atom = inverse(order)
  prove every atom, own in links {
    every link in own {
      has_tie(fragment.value, atom, link.atom, fragment.kind_choice(atom, link.atom, link.kind))
    }
  }

  slots = order.map(atom => Slot {
    atom,
    choice: fragment.atoms[atom].choice,
    degree: links[atom].size,
    max_heavy_degree: if fragment.atoms[atom].is_closed {
      outline.count_heavy(links[atom])
    } else {
      none
    },
    ties: ties_of(fragment.value, links[atom], atom, slot_of_atom),
  })

  prove every bond in fragment.bonds() {
    is_tied(slots, slot_of_atom[bond.low], slot_of_atom[bond.high], fragment.choice_for(bond))
  } by {
    prove fragment.kind_choice(bond.high, bond.low, bond.kind) == fragment.choice_for(bond)
    cases slot_of_atom[bond.low] < slot_of_atom[bond.high]
  }

  Plan { fragment, slots, slot_of_atom }
}

// Returns those of an atom's bonds that lead to earlier slots.
fn ties_of(fragment: Fragment, links: [Link], atom: Int, slot_of_atom: [Int]) -> List<Tie> {
  claim every tie in result {
    tie.slot < slot_of_atom[atom] and any link in links {
      tie.slot == slot_of_atom[link.atom]
        and tie.choice == fragment.kind_choice(atom, link.atom, link.kind)
    }
  }

  claim every link in links {
    slot_of_atom[link.atom] >= slot_of_atom[atom] or any tie in result {
      tie.slot == slot_of_atom[link.atom]
        and tie.choice == fragment.kind_choice(atom, link.atom, link.kind)
    }
  }

  links
    .map(link => Tie {
      slot: slot_of_atom[link.atom],
      choice: fragment.kind_choice(atom, link.atom, link.kind),
    })
    .filter(tie => tie.slot < slot_of_atom[atom])
}

// Takes a compound's atom for each slot, and returns them in the order of the fragment's atoms.
pub fn Plan.in_fragment_order(self, placed: [Int]) -> List<Int> {
  claim every compound: Molecule {
    if @allows(compound, placed) { is_match(@fragment.value, compound, result) }
  }

  prove every compound: Molecule {
    if @is_filled_by(compound, placed) {
      is_match(@fragment.value, compound, @slot_of_atom.map(slot => placed[slot]))
    }
  } by {
    if @is_filled_by(compound, placed) { filled_slots_match(self, compound, placed) }
  }

  @slot_of_atom.map(slot => placed[slot])
}

// Any order gives right answers, but a wrong start is noticed soonest if the atoms with the fewest
// choices go first: those with bonds to atoms that are already placed, and then the rare ones.
fn choose_order(atoms: [Atom], links: [List<Link>]) -> List<Int> {
  claim result.size == atoms.size and is_order(result)

  var order = List.filled_by(atoms.size, atom => atom)
  var placed_neighbors = List.filled(atoms.size, 0)
  for slot in 0..order.size {
    best = order[slot..].find_max_by(atom => {
      degree = links[atom].size
      (placed_neighbors[atom], degree > 0, rarity(atoms[atom].choice), degree)
    }) else panic("an atom is left for each slot")

    order.swap(slot, slot + best)
    for link in links[order[slot]] { placed_neighbors[link.atom] += 1 }
  }

  order
}

// A choice is as common as its commonest element, so the order of a list doesn't matter.
fn rarity(choice: ElementChoice) -> Int {
  match choice {
    :only(element) => element_rarity(element)
    :one_of(list) =>
      list.map(element => element_rarity(element)).min() else panic("no list is empty")
    :not_hydrogen => element_rarity(carbon)
  }
}

// Plant compounds are mostly hydrogen, then carbon, and then oxygen.
table element_rarity(element: Element) -> Int {
  1    => 0
  6    => 1
  8    => 2
  else => 3
}

fn inverse(order: [Int]) -> List<Int> {
  proved require is_order(order)
  claim result.size == order.size
  claim every position, item in order { result[item] == position }
  claim every item, position in result { 0 <= position < order.size and order[position] == item }

  var positions = List.filled(order.size, 0)
  for position, item in order { positions[item] = position }

  proof pigeonhole_in_range(order, item => item, 0, order.size)
  positions
}

// Whether it has each number below its size once.
spec fn is_order(order: [Int]) -> Bool {
  order.all_distinct(item => item) and every item in order { 0 <= item < order.size }
}

// ## What a plan asks of a compound

// Whether `atom` has what the slot needs, given the atoms in the earlier slots.
pub spec fn Slot.accepts(self, compound: Molecule, placed: [Int], atom: Int) -> Bool {
  0 <= atom < compound.atoms.size
    and @choice.allows(compound.atoms[atom])
    and compound.degree(atom) >= @degree
    and (if @max_heavy_degree is some(limit) { compound.heavy_degree(atom) <= limit })
    and every tie in @ties {
      0 <= tie.slot < placed.size and are_joined(compound, atom, placed[tie.slot], tie.choice)
    }
}

// Whether these atoms of the compound can fill the plan's first slots.
pub spec fn Plan.allows(self, compound: Molecule, placed: [Int]) -> Bool {
  placed.size <= @slots.size
    and placed.all_distinct(atom => atom)
    and every at, atom in placed { @slots[at].accepts(compound, placed, atom) }
}

pub spec fn Plan.is_filled_by(self, compound: Molecule, placed: [Int]) -> Bool {
  placed.size == @slots.size and @allows(compound, placed)
}

// A compound that can't fill every slot doesn't contain the fragment.
pub proof fn unfilled_means_absent(plan: Plan, compound: Molecule) {
  require every placed: List<Int> { not plan.is_filled_by(compound, placed) }
  claim plan.fragment.is_absent_from(compound)

  prove every atoms: List<Int> { not is_match(plan.fragment.value, compound, atoms) } by {
    if is_match(plan.fragment.value, compound, atoms) { match_fills_slots(plan, compound, atoms) }
  }
}

proof fn match_fills_slots(plan: Plan, compound: Molecule, atoms: [Int]) {
  require is_match(plan.fragment.value, compound, atoms)
  claim plan.is_filled_by(compound, plan.slots.map(slot => atoms[slot.atom]))

  prove every slot in plan.slots { compound.degree(atoms[slot.atom]) >= slot.degree } by {
    counting.has_enough_degree(plan.fragment.value, compound, atoms, slot.atom)
  }

  prove every slot in plan.slots {
    if slot.max_heavy_degree is some(limit) { compound.heavy_degree(atoms[slot.atom]) <= limit }
  } by {
    if slot.max_heavy_degree is not none {
      counting.drawn_bonds_are_few(plan.fragment.value, compound, atoms, slot.atom)
    }
  }
}

proof fn filled_slots_match(plan: Plan, compound: Molecule, placed: [Int]) {
  require plan.is_filled_by(compound, placed)
  claim is_match(plan.fragment.value, compound, plan.slot_of_atom.map(slot => placed[slot]))

  fragment = plan.fragment.value
  atoms = plan.slot_of_atom.map(slot => placed[slot])
  prove has_all_drawn(fragment, compound, atoms)
  prove every i, atom in fragment.atoms {
    if atom.is_closed { has_nothing_more(fragment, compound, atoms, i) }
  } by {
    if atom.is_closed {
      counting.few_bonds_are_all_drawn(fragment, compound, atoms, i)
    }
  }
}
