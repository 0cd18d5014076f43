import random
import ./notation
import ./ring_model

// Returns the symbol that each bond counts as, in the order of their atoms.
fn symbols(graph: Str) -> Text {
  counted_kinds(notation.parse(graph)).map(kind => kind.symbol).join("")
}

test symbols {
  "C,C,C,C,C,C/0=1,0-5,1-2,2=3,3-4,4=5"       => "::::::"  // Benzene.
  "C,C,C,C,C,C/0#1,0-5,1-2,2=3,3-4,4=5"       => "#--=-="  // A triple bond gives carbon no score.
  "C,C,C,C,C,P/0=1,0-5,1-2,2=3,3-4,4=5"       => "=--=-="  // Phosphorus doesn't take part.
  "C,C,C,C,S/0=1,0-4,1-2,2=3,3-4"             => ":::::"  // Thiophene.
  "C,C,C,C,N,H/0=1,0-4,1-2,2=3,3-4,4-5"       => ":::::-"  // Pyrrole's hydrogen is a third bond.
  "C,C,C,C,N,H,H/0=1,0-4,1-2,2=3,3-4,4-5,4-6" => "=--=---"  // A fourth is too many.
  "C,C,C,C,N/0:1,0:4,1:2,2:3,3:4"             => ":::::"  // This scores 5, but counts as it's drawn.
  "C,C,C/0:1,1=2"                             => ":="  // So does a chain.
  "C,C,N,N/0=1,0-3,1-2,2-3"                   => "=---"  // This scores 6, but the ring is too small.
  "S"                                         => ""
}

test "a ring of eight is too large, though it scores 6" {
  expect symbols("C,C,C,C,C,C,C,C,O,O/0=1,0-7,1-2,2=3,3-4,4=5,5-6,6-7,6=8,7=9") == "=--=-=--=="
}

test "a double bond out of the ring scores 1, unless it's to an oxygen with no other bond" {
  ring = "0=1,0-5,1-2,2=3,3-4,4-5"
  expect symbols("C,C,C,C,C,O,O/{ring},4=6") == "::::::="
  expect symbols("C,C,C,C,C,O,O,C/{ring},4=6,6-7") == "=--=--=-"
  expect symbols("C,C,C,C,C,O,S/{ring},4=6") == "=--=--="
}

test "azulene's rings are aromatic only as a pair, so they aren't recognized" {
  azulene = "C,C,C,C,C,C,C,C,C,C/0=1,0-9,1-2,2=3,3-4,3-9,4=5,5-6,6=7,7-8,8=9"
  expect symbols(azulene) == "=--=--=-=-="
}

// Once the six-ring is aromatic, its nitrogen would score 1, and the five-ring 6 in place of 7.
test "scores go by the bonds as they're drawn, and not by what another ring makes of them" {
  graph = "N,C,C,C,C,C,O,O,C,C/0-1,0-5,0-9,1-2,1=6,2=3,3-4,4=5,5-7,7-8,8=9"
  expect symbols(graph) == "::-:=:::--="
}

test "each bond counts as the plain model says" (seed: u32) {
  var rng = random.new(seed)
  for _ in 0..10 {
    graph = ring_model.random_ring_system(edit rng)
    expect counted_kinds(graph) == ring_model.counted(graph).bonds.map(bond => bond.kind)
  }
}
