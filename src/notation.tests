import ./molecule { Flaw }

test "a graph is read, with its bonds in any order and direction" {
  graph = parse("N,C,C,Cl/3-2,1#0,1:2")
  expect graph.atoms == [7, 6, 6, 17]
  expect graph.bonds == [
    Bond { low: 0, high: 1, kind: :triple },
    Bond { low: 1, high: 2, kind: :aromatic },
    Bond { low: 2, high: 3, kind: :single },
  ]
  expect parse("S").bonds.is_empty()
}

test "a graph is written as it was read" {
  text = each("S", "Na,Cl", "N,C,C,Cl,O/0#1,1:2,2-3,2=4")
  expect write(parse(text)) == text
}

test "a typo is refused" {
  expect parse(each("", "C,", "Xx", "c", "/0-1")) fails Typo.unknown_element
  expect parse(
    "C,C/" + each("", "0", "0-", "0~1", "0-1,", "0--1", "0-1=0", "+0-1")
  ) fails Typo.bad_bond
}

test "a graph that isn't a molecule is refused" {
  expect parse(each("C,C/0-2", "C,C/65537-0")) fails Flaw.no_such_atom
  expect parse("C,C/1-1") fails Flaw.self_bond
  expect parse(each("C,C/0-1,0-1", "C,C,C/0-1,1-2,1=0")) fails Flaw.repeated_bond
}

fn carbons(count: Size) -> Text { List.filled(count, "C").join(",") }

test "a graph may reach each limit, but not pass it" {
  expect parse(carbons(1_000)).atoms.size == 1_000
  expect parse(carbons(1_001)) fails Flaw.too_large

  spokes = List.filled_by(17, i => "0-{i + 1}")
  expect parse("{carbons(18)}/{spokes[..16].join(",")}").bonds.size == 16
  expect parse("{carbons(18)}/{spokes.join(",")}") fails Flaw.crowded_atom

  bonds = List.filled_by(2_001, i => "{i / 3}-{i / 3 + 1 + i % 3}")
  expect parse("{carbons(1_000)}/{bonds[..2_000].join(",")}").bonds.size == 2_000
  expect parse("{carbons(1_000)}/{bonds.join(",")}") fails Flaw.too_large
}

// ## Marks

test "a fragment's atoms may have marks" {
  for (text, is_closed) in [("S|Cl|N,*,H/0-1,1-2", false), ("S|Cl|N!,*!,H!/0-1,1-2", true)] {
    atoms = parse_fragment(text).atoms
    expect atoms.map(atom => atom.choice) == [:one_of([16, 17, 7]), :not_hydrogen, :only(1)]
    expect atoms.all(atom => atom.is_closed == is_closed)
  }
}

test "a list can't repeat an element, or have hydrogen" {
  expect parse_fragment(
    each("C|C", "O|H", "H|O", "H|H", "C,N|O|N", "C|C!", "C|C,Xx")
  ) fails Typo.bad_list
}

test "any other malformed atom is an unknown element" {
  expect parse_fragment(
    each("", "C|", "|C", "|", "C||N", "C|Xx", "C|*", "H|*", "**", "C|C|Xx", "Xx,C|C")
  ) fails Typo.unknown_element
  expect parse_fragment(
    each("!", "!C", "C!!", "C!|N", "C|N!!", "C|!", "C|C!!")
  ) fails Typo.unknown_element
}

test "a bond with a tilde is checked like any other" {
  expect parse_fragment(
    "C,C/" + each("0~~1", "0~", "~", "0~-1", "0~1=0", "0-1~0")
  ) fails Typo.bad_bond
  expect parse_fragment(each("C,C/0~1,0-1", "C,C/0~1,1~0")) fails Flaw.repeated_bond
  expect parse_fragment("C,C/1~1") fails Flaw.self_bond
  expect parse_fragment(each("C,C/0~2", "C,C/65537~0")) fails Flaw.no_such_atom
}

test "a compound has no marks" {
  expect parse("C,C/0~1") fails Typo.bad_bond
  expect parse(each("N|O", "C|C", "*", "O!")) fails Typo.unknown_element
}
