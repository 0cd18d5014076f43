import ./notation

test "a full collection refuses a compound until one is removed" {
  water = Frozen.of(Structure(notation.parse("O")))
  var collection = Collection()
  for name in ["a", "b", "c"] { collection.add(name, water, capacity: 3) }

  expect collection.add("d", water, capacity: 3) fails Refusal.collection_full
  expect collection.add("a", water, capacity: 3) fails Refusal.name_taken
  expect collection.get("d") fails Refusal.no_such_compound

  collection.remove("b")
  expect collection.add("d", water, capacity: 3) succeeds
  expect collection.add("b", water, capacity: 3) fails Refusal.collection_full
}
