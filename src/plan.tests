import ./notation

fn plan_of(fragment: Str) -> Plan { Plan(Frozen.of(notation.parse(fragment))) }

test "a plan starts at the rarest atom, follows the bonds, and ends with hydrogens and loose atoms" {
  plan = plan_of("S,H,C,O,C,N/1-4,2=3,2-4,4-5")
  expect plan.slots.map(slot => elements.symbol(slot.element)).join(",") == "N,C,C,O,H,S"
  expect plan.slots[2]
    == Slot { atom: 2, element: 6, degree: 2, ties: [Tie { slot: 1, kind: :single }] }
  expect plan.in_fragment_order([10, 11, 12, 13, 14, 15]) == [15, 14, 12, 13, 11, 10]
}

test "the atom that closes a ring is tied to both its neighbors" {
  plan = plan_of("C,C,C,C/0-1,1-2,2-3,0-3")
  expect plan.slots.map(slot => slot.ties.size) == [0, 1, 1, 2]
}
