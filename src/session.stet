// The searches that one connection has open, and the notices that they send.
import ./effort { costliest_turn }
import ./feed { Credit, Feed }
import ./query { Query, steps_per_turn }
import ./transcript { Account, Event, Notice, Tag, account_of, after_event, as_sent, is_lawful }

const max_open_searches = 16

pub type Session {
  pub readonly feeds: Map<Tag, Feed> = Map(),
  pub readonly events: ProofOnly<List<Event>> = proof_only([]),
}
  claim is_lawful(@events)
  claim every tag: Tag { agrees(@feeds.get(tag), account_of(@events, tag)) }

// Whether the server and the client have the same idea of a search, or both know that there's none.
spec fn agrees(open: Feed?, known: Account?) -> Bool {
  feed = open else return known is none
  known is some(account)
    and identical(account.query, feed.search.query)
    and account.credit_left == feed.granted - feed.sent.size
    and account.listed == feed.sent
    and account.hits == feed.hits_sent
}

pub type SearchRefusal = tag_in_use | too_many_searches | no_such_search

pub fn Session.new() -> Session {
  claim result.events.size == 0

  Session {}
}

pub spec fn Session.is_after(self, before: Session, events: [Event]) -> Bool {
  identical(@events, before.events + events)
}

pub fn Session.open(edit self, tag: Tag, take query: Query, credit: Credit) {
  claim succeeds == (not (old @feeds).has(tag) and old @feeds.size < 16)
  claim if succeeds {
    @is_after(old self, [:opened(tag, old query, credit)])
  } else {
    identical(self, old self)
  }

  if @feeds.has(tag) { fail SearchRefusal.tag_in_use }
  if @feeds.size >= max_open_searches { fail SearchRefusal.too_many_searches }
  @events = proof_only(@events + [Event.opened(tag, query, credit)])
  @feeds[tag] = Feed(query, credit)
}

pub fn Session.grant(edit self, tag: Tag, credit: Credit) {
  claim succeeds == (old @feeds).has(tag)
  claim if succeeds {
    @is_after(old self, [:granted(tag, credit)])
  } else {
    identical(self, old self)
  }

  edit feed = @feeds.get(tag) else fail SearchRefusal.no_such_search
  feed.grant(credit)
  @events = proof_only(@events + [Event.granted(tag, credit)])
}

pub fn Session.cancel(edit self, tag: Tag) {
  claim succeeds == (old @feeds).has(tag)
  claim if succeeds { @is_after(old self, [:canceled(tag)]) } else { identical(self, old self) }

  if @feeds.swap_remove(tag) is none { fail SearchRefusal.no_such_search }
  @events = proof_only(@events + [Event.canceled(tag)])
}

pub fn Session.has_work(self) -> Bool {
  // The searches rest only when each has a finding that there's no credit for.
  claim result or every _, feed in @feeds { feed.is_waiting_for_credit() }

  @feeds.any((_, feed) => not feed.is_waiting_for_credit())
}

// Runs one round, in which each search takes its share of turns. Returns what they have for the
// client.
pub fn Session.take_turns(edit self) -> List<Notice> {
  claim @is_after(old self, as_sent(result))

  // Every search that has credit comes nearer its end, whatever the others do.
  claim terminates
  claim every tag, feed in @feeds {
    (old @feeds).get(tag) is some(before)
      and (before.is_waiting_for_credit() or feed.turns_left() < before.turns_left())
  }

  // No search is held up by what the others' turns cost. Each gets about as much work done as any
  // other, unless it runs out of credit or ends.
  claim every tag, feed in @feeds {
    (old @feeds).get(tag) is some(before) and has_had_share(feed, before)
  }

  var notices = List<Notice>()
  for at in 0..@feeds.size {
    invariant is_lawful(@events) and identical(@events, old @events + as_sent(notices))
    invariant every tag: Tag { (old @feeds).has(tag) or account_of(@events, tag) is none }
    invariant every i in at..@feeds.size {
      identical(@feeds.value_at(i), (old @feeds).value_at(i))
        and agrees(@feeds.value_at(i), account_of(@events, @feeds.key_at(i)))
    }

    invariant every i in 0..at {
      has_gained(@feeds.value_at(i), (old @feeds).value_at(i))
        and has_had_share(@feeds.value_at(i), (old @feeds).value_at(i))
        and agrees_after_turn(@feeds.value_at(i), account_of(@events, @feeds.key_at(i)))
    }

    take_share(@feeds.key_at(at), edit @feeds.value_at(at), edit notices, edit @events)
  }

  @feeds.retain((_, feed) => not feed.is_done())
  notices
}

spec fn has_had_share(feed: Feed, before: Feed) -> Bool {
  spent = feed.search.effort - before.search.effort
  (spent >= 5_000 or feed.is_waiting_for_credit() or feed.is_done())
    and spent < 5_000 + costliest_turn
}

spec fn agrees_after_turn(feed: Feed, known: Account?) -> Bool {
  if feed.is_done() { known is none } else { agrees(feed, known) }
}

spec fn has_gained(feed: Feed, before: Feed) -> Bool {
  feed.is_done() or before.is_waiting_for_credit() or feed.turns_left() < before.turns_left()
}

// A stubborn comparison uses up a search's share in one turn, and easy compounds take dozens.
fn take_share(
  tag: Tag,
  edit feed: Feed,
  edit notices: List<Notice>,
  edit events: ProofOnly<List<Event>>,
) {
  proved require is_lawful(events) and agrees(feed, account_of(events, tag))
  claim is_lawful(events) and agrees_after_turn(feed, account_of(events, tag))
  claim every other: Tag {
    other == tag or identical(account_of(events, other), account_of(old events, other))
  }

  claim (old notices).is_prefix_of(notices)
    and identical(events, old events + as_sent(notices[old notices.size..]))
  claim has_gained(feed, old feed) and has_had_share(feed, old feed)

  share_end = feed.search.effort + steps_per_turn
  while feed.search.effort < share_end and not feed.is_done() and not feed.is_waiting_for_credit() {
    invariant is_lawful(events) and agrees(feed, account_of(events, tag))
    invariant identical(feed, old feed) or has_gained(feed, old feed)
    invariant feed.search.effort < share_end + costliest_turn
    decreases if feed.is_done() { 0 } else { feed.turns_left() + 1 }

    if feed.take_turn() is some(finding) { post(:finding(tag, finding), edit notices, edit events) }
  }

  if feed.is_done() {
    post(:done(tag, feed.hits_sent, feed.unchecked_sent), edit notices, edit events)
  }
}

fn post(take notice: Notice, edit notices: List<Notice>, edit events: ProofOnly<List<Event>>) {
  proof after_event(events, :sent(notice))
  events = proof_only(events + [Event.sent(notice)])
  notices.push(notice)
}
