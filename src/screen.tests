import random
import ./notation
import ./samples

fn admits(fragment: Str, compound: Str) -> Bool {
  Screen(Frozen.of(notation.parse_fragment(fragment))).admits(notation.parse(compound))
}

test admits {
  "C,O/0=1", "O,C,C/0=1,1-2"           => true
  "O,C/0=1", "C,C,O/0-1,1=2"           => true
  "N", "C,C,O/0-1,1=2"                 => false  // There's no nitrogen.
  "O,O", "C,C,O/0-1,1=2"               => false  // There's only one oxygen.
  "C,O/0-1", "C,C,O/0-1,1=2"           => false  // The single bond joins other elements.
  "C,C,C/0-1,1-2,0-2", "C,C,C/0-1,1-2" => false  // There's a bond too few.
  "C,C,C/0-1,1-2", "C,C,C,C/0-1,2-3"   => true   // Counts can't tell that it's missing.
  "N|O", "C,O"                         => true
  "N|O,S|P", "C,O,N"                   => false  // One list has no element there.
  "C|N,C", "C,N"                       => true   // A list doesn't count as its first element.
  "*,O/0-1", "N,O/0-1"                 => true   // Nor does a star count as carbon.
  "C,O/0~1", "C,O/0=1"                 => true   // A tilde doesn't count as single.
  "C,O,O/0~1,0=2", "C,O,O/0-1,0-2"     => false
  "O!,O", "C,O"                        => false  // A closed atom still counts.
  "C!,O!/0=1", "C,O/0-1"               => false
  "*,*,C|O", "C,O"                     => false  // There are too few atoms in all.
  "*,O,O", "C,N,O"                     => false
  "*,C,O/0-1,1=2", "C,C,O/0-1,1-2"     => false
}

test "the screen admits every compound in which trying every map finds the fragment" (seed: u32) {
  var rng = random.new(seed)
  fragment = samples.random_graph(edit rng, 4)
  compound = samples.random_graph(edit rng, 6)
  if samples.contains(compound, fragment) {
    expect Screen(Frozen.of(samples.unmarked(fragment))).admits(compound)
  }
}
