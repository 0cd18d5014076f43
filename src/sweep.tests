import ./samples

fn names_in(take sweep: Sweep) -> Text {
  compounds = samples.collection_of([("a", "C"), ("b", "C"), ("bb", "C"), ("c", "C"), ("é", "C")])
  var names = List<Text>()
  while sweep.next(compounds) is some((name, _)) { names.push(name) }

  names.join(" ")
}

expect names_in(Sweep(none)) == "a b bb c é"
expect names_in(Sweep("a")) == "b bb c é"
expect names_in(Sweep("bb")) == "c é b a"
expect names_in(Sweep("é")) == "c bb b a"

test "a sweep needn't go back" {
  var sweep = Sweep("bb")
  sweep.skip_going_back()
  expect names_in(sweep) == "c é"
}
