import ./notation

fn plan_of(fragment: Str) -> Plan { Plan(Frozen.of(notation.parse_fragment(fragment))) }

test "a plan starts at the rarest atom, follows the bonds, and ends with hydrogens and loose atoms" {
  plan = plan_of("S,H,C,O,C,N/1-4,2=3,2-4,4-5")
  expect plan.slots.map(slot => slot.atom) == [5, 4, 2, 3, 1, 0]  // N, C, C, O, H, S
  expect plan.slots[2] == Slot {
    atom: 2,
    choice: :only(6),
    degree: 2,
    max_heavy_degree: none,
    ties: [Tie { slot: 1, choice: :only(:single) }],
  }

  expect plan.in_fragment_order([10, 11, 12, 13, 14, 15]) == [15, 14, 12, 13, 11, 10]
}

test "the atom that closes a ring is tied to both its neighbors" {
  plan = plan_of("C,C,C,C/0-1,1-2,2-3,0-3")
  expect plan.slots.map(slot => slot.ties.size) == [0, 1, 1, 2]
}

test "a choice is as rare as its commonest element, in whatever order it's written" {
  expect plan_of(each("N|C,O/0-1", "C|N,O/0-1", "*,O/0-1")).slots[0].atom == 1
  expect plan_of("O,N|S/0-1").slots[0].atom == 1
}
