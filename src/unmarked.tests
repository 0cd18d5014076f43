// Holds fragments without marks to the lines that they got before there were marks.
import crc
import random
import ./notation
import ./protocol
import ./query { Query, WorkLimit }
import ./ring_model
import ./samples
import ./session { Session }

fn random_drawing(edit rng: random.Rng) -> Text {
  notation.write(match rng.below(4) {
    0 => ring_model.random_ring_system(edit rng)
    1 => ring_model.random_piece(edit rng, ring_model.random_ring_system(edit rng))
    2 => samples.random_graph(edit rng, 5)
    else => samples.random_graph(edit rng, 10)
  })
}

// Searches the same 100 compounds for each of them in turn, and returns the number of hits, the
// number of unchecked compounds and a checksum of every line.
fn summary(work_limit: WorkLimit) -> (Int, Int, u32) {
  var rng = random.new(1)
  drawings = List.filled_by(100, i => ("{i}", random_drawing(edit rng)))
  compounds = samples.collection_of(drawings)

  var output = ""
  for (_, drawing) in drawings {
    :search(tag, credit, fragment) = protocol.parse("SEARCH s 100 {drawing}") else {
      panic("that's a search")
    }

    var session = Session()
    session.open(tag, Query(compounds, fragment, work_limit), credit)
    while session.has_work() { output.add(protocol.write(session.take_turns())) }
  }

  (output.count("HIT"), output.count("UNCHECKED"), crc.crc32(0, output))
}

// These were recorded from the last release that had no marks.
test summary {
  1         => (276, 1_756, 4_019_315_955)
  2         => (730, 1_302, 2_897_339_285)
  5         => (1_441, 591, 83_172_307)
  12        => (1_843, 183, 3_251_859_860)
  30        => (1_979, 33, 1_330_650_406)
  100       => (1_990, 10, 1_620_726_887)
  1_000     => (1_992, 0, 2_951_355_006)
  1_000_000 => (1_992, 0, 2_951_355_006)
}
