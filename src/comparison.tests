import random
import ./fragment { Fragment }
import ./notation
import ./ring_model { counted }
import ./samples
import /test/graphs { carbon_grid, carbon_ring }

fn comparison_of(fragment: Fragment, compound: Molecule) -> Comparison {
  Comparison(Frozen.of(Plan(Frozen.of(fragment))), Frozen.of(Structure(compound)))
}

fn compare(fragment: Str, compound: Str) -> Progress {
  var comparison = comparison_of(notation.parse_fragment(fragment), notation.parse(compound))
  comparison.run_until(10_000)
}

test compare {
  "O,C,O/0=1,1-2", "C,C,O,O/0-1,1-2,1=3"         => :found([3, 1, 2])  // The acid group of acetic acid.
  "C,O/0-1", "C,C,O/0-1,1=2"                     => :absent  // A double bond isn't a single one.
  "C,C/0-1", "C,C/0:1"                           => :absent  // Nor is an aromatic one.
  "C,C,C/0-1,1-2", "C,C/0-1"                     => :absent  // No atom is used twice.
  "C,C,C/0-1,1-2", "C,C,C/0-1,1-2,0-2"           => :found([1, 0, 2])  // A chain is found in a ring.
  "C,C,C/0-1,1-2,0-2", "C,C,C,C/0-1,1-2,2-3,0-3" => :absent  // A ring has to close.
  "O,N", "N,C,O/0-1,1-2"                         => :found([2, 0])  // A fragment may be in pieces.
}

test "a list matches any of its elements, and a star any but hydrogen" {
  expect compare("C,N|O|S/0-1", "P,C,S/0-1,1-2") == :found([1, 2])
  expect compare("C,N|O/0-1", "P,C,S,N/0-1,1-2") == :absent
  expect compare("*", "H,Og") == :found([1])
  expect compare("O,*/0-1", "O,H/0-1") == :absent
  expect compare("N|O,N", "N,O") == :found([1, 0])  // The list leaves the nitrogen to its neighbor.
}

test "a tilde matches a bond of any kind, but there has to be one" {
  expect compare("C,N/0~1", "N,C/0{each("-", "=", "#", ":")}1") == :found([1, 0])
  expect compare("C,N/0~1", "C,N") == :absent
  expect compare("C,C,C/0~1,1~2,0~2", "C,C,C,C/0-1,1=2,2-3,0:3") == :absent
}

test "a tilde counts as single to decide a ring, and still matches any bond along it" {
  benzene = "C,C,C,C,C,C/0:1,0:5,1:2,2:3,3:4,4:5"
  expect compare("C,C,C,C,C,C/0=1,5~0,1-2,2=3,3-4,4=5", benzene) is :found(_)
  expect compare("C,C,C,C,C,C/0~1,0-5,1-2,2=3,3-4,4=5", benzene) == :absent

  // This ring scores 5, so it counts as it's drawn. The fragment's scores 6.
  expect compare("O,C,C,C,C/0~1,0~4,1:2,2~3,3:4", "O,C,C,C,C/0=1,0#4,1:2,2-3,3:4") is :found(_)
}

test "a closed atom has only the bonds that are drawn, and bonds to hydrogen" {
  expect compare("C,O!/0-1", each("C,O/0-1", "C,O,H/0-1,1-2")) == :found([0, 1])
  expect compare("C,O!/0-1", "C,O,C/0-1,1-2") == :absent
  expect compare("C,O!/0-1", "C,O,C,O/0-1,1-2,2-3") == :found([2, 3])  // One place is enough.
  expect compare("C!,C,C/0-1,1-2", "C,C,C/0-1,1-2,0-2") == :absent  // A matched atom is too many.
  expect compare("O!,C", "C,O/0-1") == :absent
  expect compare("H!", "O,H,H,H/0-1,2-3") == :found([2])
}

test "a hydrogen that's drawn at a closed atom has to be there, and makes room for nothing else" {
  expect compare("C,O!,H/0-1,1-2", "C,O/0-1") == :absent
  expect compare("N!,H/0-1", "N,H,H,H/0-1,0-2,0-3") == :found([0, 1])
  expect compare("N!,H/0-1", "N,H,C/0-1,0-2") == :absent
}

test "a hard case is undecided at the limit" {
  expect compare(carbon_ring(21), carbon_grid(6)) == :undecided
  expect compare(carbon_ring(5), carbon_grid(6)) == :absent
}

test "a comparison agrees with trying every map, however often it's interrupted" (seed: u32) {
  var rng = random.new(seed)
  for _ in 0..10 {
    fragment = samples.random_graph(edit rng, 5)
    compound = samples.random_graph(edit rng, 6)
    var whole = comparison_of(samples.unmarked(fragment), compound), in_pieces = copy whole
    answer = whole.run_until(1_000_000)
    match answer {
      :found(atoms) => expect samples.is_right_map(counted(fragment), counted(compound), atoms)
      :absent => expect not samples.contains(counted(compound), counted(fragment))
      :undecided => panic("graphs this small are easy")
    }

    var progress = Progress.undecided
    while progress is :undecided {
      progress = in_pieces.run_until(in_pieces.steps + 1 + rng.below(3))
    }

    expect progress == answer and in_pieces.steps == whole.steps
  }
}
