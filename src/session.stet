// The searches that one connection has open, and the lines that they send.
import ./feed { Credit, Feed }
import ./query { Finding }

const max_open_searches = 16

// The client's name for a search.
pub type Tag = Text where 1 <= it.size <= 64 and it.bytes.all(byte => byte is '!'..='~')

pub type Session { feeds: Map<Tag, Feed> = Map() }

pub type SearchRefusal = tag_in_use | too_many_searches | no_such_search

pub fn Session.new() -> Session { Session {} }

pub fn Session.open(edit self, tag: Tag, take feed: Feed) {
  if @feeds.has(tag) { fail SearchRefusal.tag_in_use }
  if @feeds.size >= max_open_searches { fail SearchRefusal.too_many_searches }
  @feeds[tag] = feed
}

pub fn Session.grant(edit self, tag: Tag, credit: Credit) {
  edit feed = @feeds.get(tag) else fail SearchRefusal.no_such_search
  feed.grant(credit)
}

pub fn Session.cancel(edit self, tag: Tag) {
  if @feeds.swap_remove(tag) is none { fail SearchRefusal.no_such_search }
}

pub fn Session.has_work(self) -> Bool { @feeds.any((_, feed) => not feed.is_waiting_for_credit()) }

// Gives each search a turn, and adds the lines that they have for the client to `output`.
pub fn Session.take_turns(edit self, edit output: Text) {
  for tag, edit feed in @feeds {
    if feed.take_turn() is some(finding) { output.add(line_for(tag, finding)) }
    if feed.is_done() {
      output.add("DONE {tag} {feed.hits_sent} {feed.unchecked_sent}\n")
    }
  }

  @feeds.retain((_, feed) => not feed.is_done())
}

fn line_for(tag: Tag, finding: Finding) -> Text {
  match finding.verdict {
    :hit(atoms) => "HIT {tag} {atoms.map(atom => "{atom}").join(",")} {finding.name}\n"
    :unchecked => "UNCHECKED {tag} {finding.name}\n"
  }
}
