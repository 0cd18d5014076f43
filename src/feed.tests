import ./notation
import ./samples

// With a work limit of two steps, "b" is unchecked, and the other three are hits.
fn feed_of_four(credit: Credit) -> Feed {
  compounds =
    samples.collection_of([("a", "O"), ("b", "C,C,O"), ("c", "O"), ("d", "O"), ("e", "C")])
  Feed(Query(compounds, notation.parse_fragment("O"), 2), credit)
}

fn names_sent(edit feed: Feed) -> Text {
  var names = ""
  while not feed.is_done() and not feed.is_waiting_for_credit() {
    if feed.take_turn() is some(finding) { names.add(finding.name) }
  }

  names
}

test "hits and unchecked compounds both use credit, and the end needs none" {
  var feed = feed_of_four(2)
  expect names_sent(edit feed) == "ac" and not feed.is_done()
  feed.grant(2)
  expect names_sent(edit feed) == "db" and feed.is_done()
  expect feed.hits_sent == 3 and feed.unchecked_sent == 1
}

type SmallGrant = Int where 0 <= it <= 2

test "as many findings are sent as there's credit for" (grants: List<(SmallGrant, Bool)>) {
  var feed = feed_of_four(0), total = 0, names = ""
  for (credit, is_granted_again_at_once) in grants {
    feed.grant(credit)
    total += credit
    if is_granted_again_at_once { continue }

    names.add(names_sent(edit feed))
    expect names == "acdb".first_bytes(total)
    expect feed.take_turn() is none
    expect feed.is_done() == (total >= 4)
  }
}
