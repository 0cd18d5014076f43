import random
import ./ring_model

test "a structure gives back what was drawn, and is saved as that" (seed: u32) {
  var rng = random.new(seed)
  drawing = ring_model.random_aromatic_system(edit rng)
  structure = Structure(drawing)
  expect structure.drawing() == drawing and structure.counted == ring_model.counted(drawing)
  expect structure.stand_in() == drawing
  expect Structure.from_stand_in(drawing) is some(loaded)
    and loaded.drawing() == drawing
    and loaded.counted == structure.counted
}
